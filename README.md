# Fold and Walk

Fold and Walk is a puzzle game for the terminal. A traveler drawn on a paper map wants to reach the moon that hangs over the desk. You fold the map to bring far places together and show the country on its back, punch holes through the layers, and stack them into stairs. There are ten maps.

## Build it and win the first map
The game is written in Stet, so you need the `stet` command to build it. It needs a terminal of at least 80 columns by 24 rows. Run these two commands in the project's folder:

    stet build
    tmp/main --no-save

The first map, "The Moon over the Lake", fills the screen. The traveler is the red figure, and `(☾2)` marks the place below the moon, where she has to stand on two layers of paper or more. Type these keys, without Enter:

1. Type `wwdd` to walk two squares up and two to the right.
2. Type `1` to fold the map at crease 1. The flap covers part of the lake.
3. Type `dds` to climb onto the flap and stand below the moon.

The screen now shows "Moves 8  Best 8" and "She reaches up, and the moon is paper too." Press Enter for the next map, or `q` to quit. Leave out `--no-save` when you want the game to keep your progress.

## How to play
| Key | What it does |
|-|-|
| arrows, or w a s d | She walks one square. She can climb two layers in a step, and jump down any number. |
| 1 to 4 | She folds the paper at that crease, and the far part comes over toward her. |
| u | She unfolds the last fold. If she is on its flap, she goes with it. |
| p | She punches through all the layers beneath her, if she has a punch left. |
| Space | She goes through the hole that she stands at, to the other side. |
| Tab | You look at the other side of the paper. |
| z, or Backspace | You undo the last move or restart. |
| y | You redo the last move or restart that was undone. A new move or restart forgets all that could be redone on that map. |
| r | You restart the map. |
| n, b | You turn to the next map or the previous one. Each keeps its attempt, and all that can be undone or redone. |
| Enter | You go on to the next map, once she is at the moon. |
| ? | The map restarts, and you watch a way to the moon until any key stops it. |
| q | You quit. |

A capital does what its small letter does, and Backspace may send either of its codes.

The front of the paper is cream and its back is lilac. A digit in a cell's corner counts the layers there. Each map says how many layers its paper takes, and how many punches she has. The panel on the right shows her row from the side, what each fold would do, and both sides of the flat sheet. The game looks best with 256 colors or more. With no color the board can still be played, but the side view and the little sheets can't be read.

An attempt is the moves that you've made since the map last restarted, and "Moves", below the paper, is its length. Reaching the moon earns it, unless the attempt includes a move that `?` showed. To make such an attempt your own again, restart or undo every shown move. Once the moon is earned, "Best" is the fewest moves in which you've reached it with none shown.

## The save
The game starts where it stopped, with every map's attempt, moon and best, and all that can be undone or redone. Each change is saved within a second, and on leaving. The save is `$XDG_STATE_HOME/fold-and-walk/save`, or `$HOME/.local/state/fold-and-walk/save` if XDG_STATE_HOME isn't set or doesn't begin with `/`.

You can give one of two options. `--save DIR` keeps the save in the folder DIR, which may be relative, and is made if it's missing. `--no-save` plays a new game, and reads and writes no file.

- **To begin again,** quit and delete the file `save`, or give `--save` a new folder.
- **If a map has been redrawn,** its kept moves are made again on the new drawing. If they can't all be made, that map alone starts afresh, with nothing to undo or redo, and keeps its moon and best. If only undone moves can't be made, it keeps its attempt and has nothing to redo.
- **Adding, removing or reordering maps spoils old saves.** One with another number of maps is refused, and after a reordering its moons and bests go to the wrong maps.
- **`save` can't be a link out of its folder,** though the folder itself can be a link.
- **The last moves may be unsaved** while the game is suspended, as by Ctrl-Z, or after a signal on a very slow disk.
- **The game doesn't start** if the save is damaged or can't be read, if there's no usable folder, or if another game is running on it. It says which, exits with 1, and leaves the save as it was.
- **If saving fails,** play goes on, and the screen shows "Not saved" until a save succeeds. The game tries again after each change and on leaving. If that last try fails, it says so, and `q` exits with 1.
- **A game replaces only its own save,** which is the one that it last read or wrote, or tried to write. If it finds any other, even a damaged one, or another game is now running on the folder, it writes nothing, and that's a failed save. Otherwise a missing save is written again, if its folder is there. A save that's replaced in the very instant of a write may go unnoticed, so **quit before you restore a backup.**

## What's proved
The code states the rules below as claims, and `stet prove` shows that no sequence of moves can break them. Those about the paper and the traveler hold for any sheet. The file src/rules.stet says exactly when each move is allowed, and what it does.

**The paper**
- A fold mirrors the flap across the crease, and turns each of its cells over. The flap lands on top, with its layers in reverse order. No other cell moves, none is lost, no two share a layer in one place, and the paper never tears.
- The paper bends where the chosen crease lies now, wherever earlier folds have carried it. A fold at an open crease is refused exactly when it would cover her or make a stack thicker than the paper takes.
- The last fold can always be unfolded, and that puts every cell back as it was before that fold, whatever she did in between. Holes stay. If she was on the flap, the whole paper is then turned over.
- A punch pierces every cell stacked where she stands, and no other. It's allowed exactly when she has one left and it would pierce something new. No other move changes a hole or spends a punch.
- No stack is ever thicker than the map allows, and folded paper never lies outside the flat sheet's outline. No move changes the sheet or its limit of layers.

**The traveler**
- A step is allowed exactly when the next square shows open ground or a hole, at most two layers up. She can go through a hole exactly when every layer there is pierced. No move lifts her more than two layers.
- She is never covered, and never stands on water, forest, mountain or wall.
- A refused move changes neither her nor the paper, and the reason for refusing it is a true one.
- The player's moves follow these rules, except at two times. At the moon, a move does nothing. While the other side is shown, it only turns the paper back.

**Moons and bests**
- She reaches the moon exactly when she stands right below it on at least the layers that it asks for, whichever side is up.
- An attempt's length is the number of moves made since its restart, and not undone. Moves shown by `?` count too.
- In play, a moon is earned exactly when a move, new or redone, reaches it in an attempt with no shown move. That attempt's length becomes the best, unless the best is fewer already.
- Nothing else in play changes a best, and no move, undo or restart takes a moon away. A new game has no moons.

**Undo, redo and restart**
- At the beginning and after a restart, she is at the map's starting place, on flat paper with no holes, and has all of its punches.
- Undo takes back the last move or restart. It puts her, the paper and the count back as they were.
- Redo makes again the last move or restart that was undone on that map, and it can be undone again. It acts while the other side is shown too. It's refused exactly when there's nothing to redo, and then changes no map.
- Through any undo or redo, a shown move stays shown, and the player's own stays the player's own.
- Undoing any number of moves and restarts, and redoing as many, leaves every map exactly as it was: her, the paper, the punches, the count and the best.
- A new move or restart leaves nothing to redo on its map. So does watching the way, which begins with a restart. A refused move forgets nothing.
- No move, undo, redo or restart touches a map other than the one being played.
- Looking at the other side, an animation, or changing maps changes no attempt, moon or best, nor what can be undone or redone.
- In a window smaller than 80 by 24, no key or timer changes anything in the game.

**The save**
- The bytes that a game saves can always be read back. They bring back the map that was being played, and every map's attempt, moon and best, with all that can be undone or redone.
- However a map is redrawn, its moon stays earned and its best gets no worse. It keeps either all of its moves or none. It can redo either all that was undone or nothing, and never a move that the new drawing refuses.

**Where the proofs stop.** They begin with a sheet that has been read and a move that has been chosen, and they end with the game's state. They don't cover the keys, what's drawn, or the disk, so it isn't proved that the save's file is written, or that another game leaves it alone. They rule out a crash only in the moves themselves, and leave out a fold's arithmetic, which would overflow with 40 folds closed at once. No map has more than four creases.

## What's only tested
`stet test --scripts` runs the tests. They try many cases of each of these, but not every case unless the line says so.

- Each map's drawing is read rightly, and she plays on that map's sheet.
- When several reasons for a refusal are true, the game gives the expected one. Each map's way to the moon and long random games are compared, move by move, with a plain model of piled paper.
- The board from both sides, the side view, the little sheets and the panel's words agree with that model too, and so do the drawings' colors.
- With 16, 256 or full colors, every pattern differs in color from its ground, on both sides and at any height, and no words are dark blue on black. The trees are green, and on each little sheet her dot, holes, water, forest, mountain, wall and open ground all differ. With 16, each layer count is black or bright white, whichever stands out more in xterm's colors.
- Each map's moon can be reached, and a map that gives a punch can't be won without it.
- Every way to the moon pierces at least two walls on map 6, and four on map 8, and has her stand in one. A test searches every position of both.
- The keys do what the table says, and the game follows the window's size. Tests also check the messages, the animations, the score on the screen, which map comes next and watching the way.
- The options work, the folder is found and locked, and the save is written in time. For these the whole program runs on a simulated machine, with kills, power cuts and a failing disk.
- A game saves exactly when no other has the folder and the save is its own or missing, and otherwise says so. Random runs of several games, with saves and folders replaced under them, are compared with a plain model.
- A save that's cut short, or has a changed byte, is refused. Every such cut and change of one save is tried.
- A redrawn map starts afresh, or forgets what could be redone, only when it has to. Its kept moves earn a moon that they now reach, and its undone moves earn nothing until they're redone.
- Saves from earlier builds still open, including one from before the game had redo.
- With 10,000 moves on every map, made or undone, the game starts within a second and keys don't lag. `stet test` doesn't time that, but test/long_save.stet says how to.

## What's checked at run time
The game checks that a map is well drawn, takes at least one layer, and starts her on open ground. It also checks the indexes and arithmetic that the compiler can't prove safe.
