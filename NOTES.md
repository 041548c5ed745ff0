# Notes

## Open questions
- Should a HOME that doesn't begin with `/` count as not set too? For now it's used as it's given, so it gives each working folder its own save.

## Rules that must always hold
1. A fold puts every cell exactly where real paper would: the flap lands mirrored, other side up, on top and in reverse order, and nothing else moves.
2. Unfolding puts every cell back as it was before that fold.
3. A punch pierces every cell stacked where the traveler stands, and no other.
4. The traveler is never covered, and no stack is ever thicker than the paper takes. A fold at an open crease is refused for those two reasons alone.
5. She never climbs more than two layers at once, and never stands on water, forest, mountain or wall.
6. The moon can be reached on every map, and only from a tall enough stack right below it.
7. Folded paper never lies outside the flat sheet's outline, since only that much is drawn.
8. No move changes the sheet or its limit of layers, and only a punch makes a hole or spends a punch.
9. No way to the moon on map 6 or map 8 gets around its walls. Every way pierces at least two on map 6, and four on map 8, with its one punch, and has her stand in at least one, wall side up.
10. A moon is earned exactly when she reaches it by an attempt whose every move was the player's own, and it's never taken away.
11. While the map can't be shown, nothing changes her, the paper, the map or what can be undone or redone.
12. Leaving a map or the game, and coming back, changes nothing about any attempt, what can be undone or redone, a moon or a best.
13. A best is the length of an attempt that was wholly the player's own, and it never gets worse.
14. Being killed at any moment leaves a whole save, and a game that refuses to start leaves the save untouched.
15. Undoing any number of moves and restarts, and redoing as many, puts her, the paper, the punches and the count back exactly as they were.
16. Redo makes only what was undone, and only on the map on the desk.
17. A game never writes over a save that it finds isn't its own, and says so whenever it couldn't save.
18. With no option, a relative XDG_STATE_HOME never decides where the save is.
19. Caps Lock, and the code that Backspace sends, never change what a key does.

## Other rules
- Each map gives the most layers that its paper takes. A fold is too thick if any stack would have more.
- A hole removes what was printed on both sides of its cell, so it opens a wall. She can also go through it to the other side of the paper.
- If she is on a flap when it's unfolded, she goes with it. Whenever that or a hole would leave her face down, the whole paper is turned over, so she is always on top.
- One marked crease is enough for a fold, and all the layers that lie across it fold with it.
- Only the last fold can be unfolded.
- A pierced cell still counts as a layer, and she can walk over it on either side.
- Each map gives a number of punches. A punch that would pierce nothing new is refused, and isn't spent.
- The paper turns over like a page, about the middle of the flat sheet. The moon stays where it is, and can be reached from either side.
- Once she is at the moon she stays there, until an undo, a restart, a redone restart or another map.
- Every map is open from the start, and each keeps its attempt and all that can be undone or redone. Undo and restart touch only the map on the desk.
- Each step, fold, unfold, punch or passage through a hole counts as one move, shown or not. A refusal or a look counts nothing. A restart begins at 0, and undo brings back the earlier count. A redone move or restart counts, and moves the paper, as it first did.
- A new move or restart forgets all that could be redone on its map, and so does watching the way. A refusal, a look, or a move's key that does nothing at the moon forgets nothing.
- A look at the other side, a refusal's message, a motion and the rest of a way being shown aren't kept when a map or the game is left.
- A folder that the player may not write in isn't usable, so the game doesn't start on it.
- A save is told by its bytes, so an exact copy of a game's own save is its own, and an earlier one of its saves isn't. A save that can't be read isn't replaced.
- A folder that goes missing during play isn't made again. If another takes its name, the game runs on that one from the first time that it may save there, and until then keeps no other game out of it.
- A sitting that changes nothing writes nothing, so it can't fail to save.
- If the last try at saving fails after Ctrl-C or a signal, the game says so, and still ends as interrupted.
- Watching the way restarts the map. Undo goes back through it, and through a restart.
- An attempt earns nothing while it includes a move that was shown. It's the player's own again after a restart, or once every shown move is undone. Undoing a restart brings back the earlier attempt as it was, shown or the player's own. A redone move is shown or the player's own, as it first was.
- If a map is redrawn so that the player's own kept moves now reach its moon, that moon is earned, and those moves count for its best. Moves that were undone earn nothing until they're redone.
- At a moon that hasn't been earned, the screen says that the way was shown, and how to earn it.
- Below 80 by 24, `q` is the only one of the game's keys that acts. A way that's being shown waits, as does a motion of the paper, and goes on when the map is back.
- While the other side is shown, a move only turns the paper back. Undo and redo turn it back and act at once.
- While the way is being shown, any key stops it, with Shift, Ctrl or Alt too, and does nothing else, but `q` and Ctrl-C also quit, and Ctrl-Z also suspends. A paste isn't a key, and nor is a code that the terminal library doesn't know, such as the keypad's 5 without Num Lock.
- The moon's mark never hides her, even while the paper moves. When she stands below the moon, in view and with the paper at rest, none of it shows.
- With 16, 256 or full colors, every ground's pattern shows on both sides of the paper at any height, and no words are dark blue on black. With 16, a mark that would have its paper's color is black, or bright green if it's a tree.
- With 16 colors, every layer count is black or bright white, whichever has more contrast with its ground in xterm's colors.
- With 16, 256 or full colors, the board's trees are green, and on each little sheet her dot, holes, water, forest, mountain, wall and open ground all differ in color. With 16, her dot is red and a wall's is magenta.
