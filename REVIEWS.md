# Reviews

## 2027-01-07, after redo was added
Two small bugs. Neither loses a save, and none was found in redo or in the rules of play.

### Bugs
**1. Spiral Staircase's hint can be followed into a dead end.**
- Input: in a new game, press Enter, `p` and `h`. The hint says "Push the bench into the top left, one cell short of the corner." Type `wwaaaww`, twenty-two `d`, and `saa`. That pushes the bench straight left, so its end is against the left wall, one cell below the corner.
- Right answer: NOTES.md says "A hint works when it's followed". Two places are one cell short of that corner, and only the one along the top wall works, so the hint has to say which.
- What it did: on turn 32 the bench shuts her off from the trolley, and no moves lead out, so she has to undo or restart. Setting the camera first, with `assgddsTgwwwwwaaaaww`, twenty-two `d` and `saa`, is a dead end too. A model of the rules searched every move from both.

**2. It starts a new game on a save that's a link into a missing folder, and gives the wrong reason.**
- Input: `ln -s usb/progress link`, with no folder `usb`, as when a drive isn't mounted. Run with `--save link`, and press Enter and `w`. A link at `floorscreen/progress` does the same.
- Right answer: README.md says that it won't start "with no folder to save in", and says why, with status 1. `--save usb/progress` does that, with "its folder is missing".
- What it did: it showed "Press Enter to play." and turn 0 with no warning, and after `w`, "Not saved: access is denied." When the folder came back with her save in it, that became "something else has changed the file". The old save was kept, and the new moves couldn't be saved.

### For the owner to decide
- **Moves that could only be redone are dropped without a question,** as NOTES.md's open question says. With `--no-save`, or with "Not saved" showing, `wawwdwuuuuuu` shows "i redo 6", and `q` then quits at once. With `--no-save` it prints nothing either. Rule 7 says that `q` never loses a move without asking.
- **Removing the save's whole folder during play** gives "Not saved: its folder is missing", even for the default folder, which the game makes as it starts. Once the folder is put back, saving works, but the lock is gone, so a second game can start on the same save. When two games share a save without a lock, the later one to save says "Not saved", and overwrites nothing.

### What was tried, on the built game
- 36,000 random keys against a separate model, in all ten rooms, with 387 stops by `q`, Ctrl-C, SIGTERM and SIGHUP. Turns, marks, bests, forecasts and counts of redos all matched. Undo and redo brought back the same boards, and starting again the same screen, colors included.
- Every room to the ending. A search of the model found that no par can be beaten.
- Saves that were cut short, doubled, altered, emptied, removed or replaced in play, or too large to write. Links, odd names, odd values of `HOME` and `XDG_STATE_HOME`, and two games at once.
- Closing the terminal, a kill, Ctrl-Z with `fg` and `kill`, pipes, pastes, function keys, bad UTF-8, and sizes from 1 by 1 to 200 by 50.
- 30,000 turns in the last room, and 11,000 undos. A key then takes about 3 ms, the game uses 36 MB, and the save opens in under half a second.
- Not tried: a folder or file that the player may not write, since the review ran as root, and a real power cut.

## 2027-01-07, a second look
Three small bugs, each of which needs an unusual setting. None damages a save, and none is in redo or the rules of play. The code hasn't changed since the review above, so its two bugs stand.

### Bugs
**1. A signal ends the game without saving, if the terminal has stopped taking output.**
- Input: start with `--save FILE` on a pseudo-terminal, press Enter, and wait half a second. Type `w`, `a` and `w` about 30 ms apart, so that turn 3 shows. At once stop the terminal's output with `tcflow(fd, TCOOFF)`, and send SIGTERM or SIGHUP. Let the output go on after 7 seconds.
- Right answer: the next start is on turn 3. NOTES.md says "Ctrl-C and signals save and end the game", and nothing was wrong with the disk.
- What it did: it printed "stopped: the grace period after a signal ran out", with no "not saved" line, and the next start was on turn 1. An escape made just before the signal was lost in the same way, with its ★. Only the moves of the last fifth of a second or so are at risk, and a stall of 4 seconds lost nothing.

**2. A changed room's progress can be dropped without the title page ever saying so.**
- Input: build a release whose room 2 has a shorter bench, as slow/releases.py does. In it, press Enter and type `naaaaagwq`. Open that save with this release in an 80 by 23 terminal, which says "Please enlarge the terminal to 80 by 24, or press q to quit." Press `q`, and start again at 80 by 24.
- Right answer: "Room 2 starts afresh, since it has changed." README.md says "that room alone starts afresh, and the title page says so", and this is the first title page that she sees.
- What it did: it said only "Press Enter to carry on in room 2, Tracking Shot.", and her turn 7 had become turn 0. The other release no longer found her moves either. With the two releases the other way round, a ★ went as silently.

**3. In a small terminal, the question about quitting leaves out "Not saved".**
- Input: start with `--save FILE`, press Enter and `w`, and wait a second. Write `hello` over the file, press `q`, and shrink the terminal to 80 by 23. Shrinking it to 79 by 24 before `q` does the same.
- Right answer: NOTES.md says that "Not saved" stays up with the question, as it does at 80 by 24. The reason tells her what to mend before she answers.
- What it did: it showed the question's two lines alone. The reason was printed only after `y` had given up her progress.

### For the owner to decide
- **A signal gives a slow disk only five seconds,** which neither README.md nor NOTES.md says. With each sync slowed to 3 seconds, `waw` and SIGTERM a second and a half later left turn 1, with no "Not saved". `q` and Ctrl-C waited out a 6-second save.
- **Just opening a save in another release drops a changed room's progress for good,** even with `q` straight from the title page, which doesn't ask. NOTES.md allows it ("dropped at the next save"), but she can't read the notice and then go back to the earlier release.
- **An arrow key that arrives in two parts walks the wrong way,** as it might on a bad link. After `ddwwwdu` the forecast has "← safe". Send `ESC [`, and `D` 100 ms later: that's taken as a capital D, so she walks right and falls, and what she could redo is ended. ↑ walks left. A gap of 40 ms is fine.
- **Self-Portrait's hint doesn't name the row to cross in.** `wwgwwdd` sets the view as it says, and eleven more `d`, without stopping, end at the far wall, where every move is a fall or blocked. That may be meant as the rest of the puzzle, but NOTES.md says "A hint works when it's followed".

### What was tried, on the built game
- File permissions, with root's power to override them dropped: a save, lock, folder or home that can't be written, read or listed, and some mended during play. Each saved, said "Not saved", or refused to start, as the notes say.
- Failing syncs, renames, writes and locks, and slow syncs, injected with strace. The save always opened afterward, and `q` asked whenever the last save had failed.
- 150 kills during play, which left no broken save and no stray file. A backup put back during play, hard links, linked folders, the longest names, devices, and odd things in the lock's place.
- Saves passed to and from the real release before redo, and a release with its rooms in another order.
- A terminal that stalls, or closes under `nohup` or with no controlling terminal. SIGINT and SIGQUIT during a stall, and Ctrl-Z with a resize and `bg`.
- Arrows with Shift, Ctrl and Alt, keypad, mouse and focus codes, and 6,000 arrows at once. Seven values of `TERM`, `NO_COLOR`, and sizes from 0 by 0 to 1,000 by 1,000. A paste that never ends swallows every later key, even Ctrl-C, but SIGTERM still ends the game.
- The other nine hints, read against their rooms. 18,000 waits, undos and redos, during which neither memory nor the time for a key grew.
- Not tried: a real power cut, a real network drive, and how the glyphs look in real fonts.
