# Fold and Walk

A puzzle game for the terminal. A traveler drawn on a paper map wants to reach the moon that hangs over the desk. Fold the map to bring far places together and show the country on its back, punch holes through the layers, and stack them into stairs. There are ten maps.

    stet build
    tmp/main

It needs a terminal of at least 80 by 24, and looks best in color. It saves nothing.

| Key | |
|-|-|
| arrows, or w a s d | Walk. She can climb two layers in a step, and jump down any number. |
| 1 to 4 | Fold at that crease. The far part comes over toward her. |
| u | Unfold the last fold. If she is on its flap, she goes with it. |
| p | Punch through all the layers beneath her. |
| Space | Go through the hole that she stands at, to the other side. |
| Tab | Look at the other side. |
| z, r | Undo, restart. |
| n, b | Next map, previous map. |
| ? | Watch a way to the moon. |
| q | Quit. |

The front of the paper is cream and its back is lilac. A digit in a cell's corner counts the layers there. `(☾4)` marks the place below the moon: stand there on four layers. The panel shows her row from the side, what each fold would do, and both sides of the flat sheet.

## What's proved
- A fold mirrors the flap across its line, turns each of its cells over, and lays them on the rest in reverse order. No other cell moves, none is lost, and no two share a layer in one place.
- Unfolding puts every cell back as it was before the last fold, whatever she did in between. Folding and unfolding change no hole.
- A punch pierces every cell stacked where she stands, and no other.
- She is never covered, and the cell that she stands on always shows open ground or a hole.
- A fold along a line is refused exactly when it would cover her or make a stack thicker than the paper takes. Finding that line from a marked crease is only tested.
- A step goes to the next square and at most two layers up. She can go through a hole exactly when every layer there is pierced.
- A refused move changes neither her nor the paper.

## What's only tested
- Following creases through folds, turning the paper over, and that every fair step is allowed. Long random games are compared with a plain model of piled paper.
- Each map's moon can be reached, and only from high enough and right below it. A map that gives a punch can't be won without it.
- The screen, the keys, undo and the animations.

Indexes and arithmetic that the compiler can't prove safe are checked at run time.
