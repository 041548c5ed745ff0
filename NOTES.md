# Notes

## Rules that must always hold
1. A fold puts every cell exactly where real paper would: the flap lands mirrored, other side up, on top and in reverse order, and nothing else moves. Unfolding puts every cell back as it was before that fold.
2. A punch pierces every cell stacked where the traveler stands, and no other. No other move makes a hole or spends a punch, and none changes the sheet or its limit of layers.
3. The traveler is never covered, and no stack is ever thicker than the paper takes. A fold at an open crease is refused for those two reasons alone.
4. She never climbs more than two layers at once, and never stands on water, forest, mountain or wall.
5. Folded paper never lies outside the flat sheet's outline, since only that much is drawn.
6. The moon can be reached on every map, and only from a tall enough stack right below it.
7. No way to the moon on map 6 or map 8 gets around its walls. Every way pierces at least two on map 6, and four on map 8, with its one punch, and has her stand in at least one, wall side up.
8. A moon is earned exactly when she reaches it by an attempt whose every move was the player's own, and a best is the length of such an attempt. A moon is never taken away, and a best never gets worse.
9. Redo makes only what was undone, and only on the map being played. Undoing any number of moves and restarts, and redoing as many, puts her, the paper, the punches and the count back exactly as they were.
10. While the map can't be shown, nothing changes her, the paper, the map or what can be undone or redone.
11. Leaving a map or the game, and coming back, changes nothing about any attempt, what can be undone or redone, a moon or a best.
12. Being killed at any moment leaves a whole save. A game never writes over a save that it finds isn't its own, leaves the save untouched if it refuses to start, and says so whenever it couldn't save.
13. With no option, a relative XDG_STATE_HOME never decides where the save is.
14. Caps Lock, and the code that Backspace sends, never change what a key does.

## Other rules

### The paper
- One marked crease is enough for a fold, and all the layers that lie across it fold with it.
- A hole removes what was printed on both sides of its cell, so it opens a wall, and she can walk over it on either side. It still counts as a layer.
- Whenever a hole or an unfolding would leave her face down, the whole paper turns over like a page, about the middle of the flat sheet. The moon stays where it is.

### Playing
- Every map is open from the start.
- Each step, fold, unfold, punch or passage through a hole counts as one move. A refusal or a look at the other side counts nothing.
- While the other side is shown, undo and redo turn the paper back and act at once. A redone move has the motion that it first had.
- While the way is being shown, a key stops it with Shift, Ctrl or Alt too, and does nothing else, but `q` and Ctrl-C also quit, and Ctrl-Z also suspends. A paste isn't a key, and nor is a code that the terminal library doesn't know, such as the keypad's 5 without Num Lock.
- Below 80 by 24, `q` is the only one of the game's keys that acts. A way that's being shown waits, as does a motion of the paper, and goes on when the map is back.
- A look at the other side, a refusal's message, a motion and the rest of a way being shown aren't kept when a map or the game is left.

### The screen
- At a moon that hasn't been earned, the screen says that the way was shown, and how to earn it.
- The moon's mark never hides her, even while the paper moves. When she stands below the moon, in view and with the paper at rest, none of it shows.
- With 16 colors, a mark that would have its paper's color is black, or bright green if it's a tree. On the little sheets her dot is red, and a wall's is magenta.

### The save
- HOME is used as it's given, even if it's relative.
- A folder that the player may not write in isn't usable.
- A save is told by its bytes, so an exact copy of a game's own save is its own, and an earlier one of its saves isn't. A save that can't be read isn't replaced.
- A folder that goes missing during play isn't made again. If another takes its name, the game runs on that one from the first time that it may save there, and until then keeps no other game out of it.
- A sitting that changes nothing writes nothing, so it can't fail to save.
- If the last try at saving fails after Ctrl-C or a signal, the game still ends as interrupted.
- If a map is redrawn so that the player's own kept moves now reach its moon, that moon is earned, and those moves count for its best.
