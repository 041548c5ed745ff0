# Reviews

## 2027-01-08: the game with redo (9fae38d)
One bug, in the save. None in folding, walking, punching, undo, redo or the score.

### What was tried
All of it was on the built program, in a terminal.
- About 50,000 keys on the ten maps, with routes, detours, long runs of `z` and `y`, restarts, Tab, and quitting and coming back. After each of about 2,000 bursts, the board, her place, the height, the punches, the count, the best and the moons agreed with a separate model of piled paper.
- Undoing and redoing a shown way, `y` during one, at the moon and from the other side, and `y` in a window that's too small.
- 10,000 folds and unfolds made, undone, redone and reopened. That took 2 to 4 ms a key.
- Saves cut short, emptied, doubled, changed, reached through links, and replaced while in use. Odd folder names, and two games at once.
- SIGHUP, SIGINT, SIGQUIT, SIGTERM, Ctrl-C, Ctrl-Z, a closed terminal, SIGKILL with a key held, pipes, stray escape codes and no color.

Not tried: a folder that the player may not write in, and a power cut.

### Bugs
**1. If the save's folder is moved or deleted during a game, a second game starts on it, and the first then erases the second's moons without a word.** This is rare, since it takes a game that's been left open, as in another window.

Input:
1. Start game A with `--save DIR`, on a new folder. Press `ww`, wait a second, and leave it open.
2. Run `mv DIR DIR.old`. `rm -r DIR` does the same harm.
3. Start game B with `--save DIR`. Press `wwdd1dds`, which shows "Best 8", and `q`. It exits with 0, and a new start shows that moon.
4. In A, press `d` and then `q`.
5. Start again with `--save DIR`.

The right answer: either B is refused, or B's moon is kept and A says that it can't save. README.md says that the game doesn't start "if another game is running on" the folder, and NOTES.md's rules 10 and 12 say that a moon is never taken away, and that leaving and coming back changes no moon or best.

What it did: step 5 shows "Moves 3", no best and no moons. Neither game warned of it, and both exited with 0. The same happens if B is still open at step 4, so that both are saving to one file.

### For the owner to decide
These aren't counted as bugs, but each could cost a player something.
- **`?` or `r`, pressed by mistake, loses the redo for good.** On map 1, `wwdd1ddzzzz`, `?`, any key and `z` bring back nothing to redo. So does `r` at "Moves 0", where it changes nothing else, and `r` is near `w` and `d`. The ticket asks this of a restart, and NOTES.md extends it to `?`. Should undoing such a restart bring the redo back?
- **A redrawn map can lose a good attempt because of an abandoned one.** A save of `dwrwwdd1dd` was edited so that the second step, before the restart, is refused. It opens at "Moves 0" with nothing to undo, and no message, though the seven moves since the restart can all be made. README.md says that the map starts afresh. Should it keep the attempt, or say why it's gone?
- **A save that's put in place during a game is overwritten.** Copy a backup with a moon over `save` while a game is open, and press a move's key: the moon is gone, with no warning. README.md says to quit first only for deleting the save.
- **A deleted folder isn't made again.** The game shows "Not saved", and `q` exits with 1, so that sitting's progress is lost.
- **Ctrl-Z doesn't save first.** After a quick `wwd` and Ctrl-Z, the save still had "Moves 1" two seconds later, though README.md promises a save within a second. `fg` or closing the terminal loses nothing, so only a kill or a power cut while it's stopped would lose those last moves.
- **A `save` that's a symbolic link is refused with "access is denied",** though its target can be read and written. Nothing is lost, and a link to the folder works, but the words don't tell the player what to change.
