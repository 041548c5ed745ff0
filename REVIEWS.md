# Reviews

## 2027-01-08: the game with redo (9fae38d)
One bug, in the save. None in folding, walking, punching, undo, redo or the score.

### What was tried
All of it was on the built program, in a terminal.
- About 50,000 keys on the ten maps, with routes, detours, long runs of `z` and `y`, restarts, Tab, and quitting and coming back. After each of about 2,000 bursts, the board, her place, the height, the punches, the count, the best and the moons agreed with a separate model of piled paper.
- Undoing and redoing a shown way, `y` during one, at the moon and from the other side, and `y` in a window that's too small.
- 10,000 folds and unfolds made, undone, redone and reopened. That took 2 to 4 ms a key.
- Saves cut short, emptied, doubled, changed, reached through links, and replaced while in use. Odd folder names, and two games at once.
- SIGHUP, SIGINT, SIGQUIT, SIGTERM, Ctrl-C, Ctrl-Z, a closed terminal, SIGKILL with a key held, pipes, stray escape codes and no color.

Not tried: a folder that the player may not write in, and a power cut.

### Bugs
**1. If the save's folder is moved or deleted during a game, a second game starts on it, and the first then erases the second's moons without a word.** This is rare, since it takes a game that's been left open, as in another window.

Input:
1. Start game A with `--save DIR`, on a new folder. Press `ww`, wait a second, and leave it open.
2. Run `mv DIR DIR.old`. `rm -r DIR` does the same harm.
3. Start game B with `--save DIR`. Press `wwdd1dds`, which shows "Best 8", and `q`. It exits with 0, and a new start shows that moon.
4. In A, press `d` and then `q`.
5. Start again with `--save DIR`.

The right answer: either B is refused, or B's moon is kept and A says that it can't save. README.md says that the game doesn't start "if another game is running on" the folder, and NOTES.md's rules 10 and 12 say that a moon is never taken away, and that leaving and coming back changes no moon or best.

What it did: step 5 shows "Moves 3", no best and no moons. Neither game warned of it, and both exited with 0. The same happens if B is still open at step 4, so that both are saving to one file.

### For the owner to decide
These aren't counted as bugs, but each could cost a player something.
- **`?` or `r`, pressed by mistake, loses the redo for good.** On map 1, `wwdd1ddzzzz`, `?`, any key and `z` bring back nothing to redo. So does `r` at "Moves 0", where it changes nothing else, and `r` is near `w` and `d`. The ticket asks this of a restart, and NOTES.md extends it to `?`. Should undoing such a restart bring the redo back?
- **A redrawn map can lose a good attempt because of an abandoned one.** A save of `dwrwwdd1dd` was edited so that the second step, before the restart, is refused. It opens at "Moves 0" with nothing to undo, and no message, though the seven moves since the restart can all be made. README.md says that the map starts afresh. Should it keep the attempt, or say why it's gone?
- **A save that's put in place during a game is overwritten.** Copy a backup with a moon over `save` while a game is open, and press a move's key: the moon is gone, with no warning. README.md says to quit first only for deleting the save.
- **A deleted folder isn't made again.** The game shows "Not saved", and `q` exits with 1, so that sitting's progress is lost.
- **Ctrl-Z doesn't save first.** After a quick `wwd` and Ctrl-Z, the save still had "Moves 1" two seconds later, though README.md promises a save within a second. `fg` or closing the terminal loses nothing, so only a kill or a power cut while it's stopped would lose those last moves.
- **A `save` that's a symbolic link is refused with "access is denied",** though its target can be read and written. Nothing is lost, and a link to the folder works, but the words don't tell the player what to change.

## 2027-01-08: a second look at the same code (5e880c5)
One more bug, a small one in the keys, which loses nothing. The code hasn't changed, so the bug above is still open.

### What was tried
This went where the first review didn't. It was on the built program, in a terminal, unless a line says otherwise.
- A separate model searched every position of all ten maps. Each map's shortest way was then played, and earned its moon with the right best: 8, 21, 15, 12, 21, 22, 13, 22, 20 and 14.
- Every way that she can get the paper folded, with and without a hole, was played and looked at from both sides. On all 3,930 screens, the board's characters, the creases' keys, the height, the punches and what each fold would do agreed with that model.
- Other codes for Backspace, Enter and the arrows, keys with Shift, Ctrl or Alt, capitals and a paste. Eight settings of TERM, 16 and 256 colors, and windows from 1 by 1 to 1,000 by 500.
- About 50 ways of choosing the save's folder, by HOME, XDG_STATE_HOME and the options.
- A terminal that stops taking output, a write that fails partway, and kills during a write, which left no stray file after the next save. Ctrl-Z followed by a second game, `bg`, a resize or `kill`.
- 10,000 moves typed on every map, with wins and restarts. That took about 2 ms a key and 100 MB, and reopened in 0.14 s.
- On the simulated machine, in tests that aren't committed: a read-only save, and leaving in four ways while each sync takes from 0.4 to 12 s.

Not tried: a real power cut or unwritable folder. The frames of a motion weren't compared with the model.

### Bugs
**1. Backspace doesn't undo on a terminal whose Backspace key sends Ctrl-H (byte 8).** Most terminals send 127, which works, and so does `z`.

Input: with `TERM=vt220`, whose terminfo gives Backspace as `^H`, and with the terminal's erase character set to `^H`, start with `--no-save`. Press `ww` and then Backspace. `TERM=xterm-256color` does the same.

The right answer: "Moves 1". README.md gives "z, or Backspace" for undo, and asks only that the terminal be large enough.

What it did: nothing. The screen stays at "Moves 2", with no message. After `?`, that key doesn't stop the way being shown either, though the screen says "Press any key to take over."

### For the owner to decide
- **Adding a map would lock every player out of their save, and reordering maps would move their moons.** A well-formed save made with nine maps, all won, is refused as "from another version of the game". One with map 1's win in second place opens with map 2's moon earned and "Best 8", which can never be matched, since map 2 takes 21 moves. README.md covers only a redrawn map. This matters before the list of maps next changes.
- **A relative XDG_STATE_HOME gives each working folder its own save.** With `XDG_STATE_HOME="~/.local/state"`, where the quotes keep the `~`, the game makes a folder named `~` where it's started. Earn a moon, start from another folder, and it shows a new game. The XDG convention is to ignore a relative path.
- **On a very slow disk, SIGTERM or SIGHUP loses the last moves without a word.** On the simulated machine, with each sync taking 6 s, the screen showed "Moves 8" and "Best 8" before the signal, and the next start had "Moves 6" and no moon. At 3 s nothing was lost, nor with `q` or Ctrl-C at 12 s.
- **With Caps Lock on, the letter keys do nothing, even `q`,** and nothing says why. Shift-Up, Shift-Tab, Ctrl-A and Alt-A don't count as "any key" while the way is shown.
- **With 16 colors, the little sheets lose things.** Her dot has the same red as the walls on maps 6 and 8, and on the back, water and mountain are one blue. The board itself is readable. README.md warns of this only with no color.
- **Maps 6 and 8 can be won in about half the shown moves, with no walk through a row of pierced walls.** With `_` for Space, `aa1aaaassssdp_u2_dsddd` and `wdd21dddsssp_u_u3_aaaa` take 22 each, against 46 and 42. She stays at her hole, and goes through it between folds. Both keep NOTES.md's rule 9, but she is in a wall, wall side up, for just one move. Is that a fair shortcut?
