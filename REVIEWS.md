# Reviews

## 2027-01-07, after redo was added
Two small bugs. Neither loses a save, and none was found in redo or in the rules of play.

### Bugs
**1. Spiral Staircase's hint can be followed into a dead end.**
- Input: in a new game, press Enter, `p` and `h`. The hint says "Push the bench into the top left, one cell short of the corner." Type `wwaaaww`, twenty-two `d`, and `saa`. That pushes the bench straight left, so its end is against the left wall, one cell below the corner.
- Right answer: NOTES.md says "A hint works when it's followed". Two places are one cell short of that corner, and only the one along the top wall works, so the hint has to say which.
- What it did: on turn 32 the bench shuts her off from the trolley, and no moves lead out, so she has to undo or restart. Setting the camera first, with `assgddsTgwwwwwaaaaww`, twenty-two `d` and `saa`, is a dead end too. A model of the rules searched every move from both.

**2. It starts a new game on a save that's a link into a missing folder, and gives the wrong reason.**
- Input: `ln -s usb/progress link`, with no folder `usb`, as when a drive isn't mounted. Run with `--save link`, and press Enter and `w`. A link at `floorscreen/progress` does the same.
- Right answer: README.md says that it won't start "with no folder to save in", and says why, with status 1. `--save usb/progress` does that, with "its folder is missing".
- What it did: it showed "Press Enter to play." and turn 0 with no warning, and after `w`, "Not saved: access is denied." When the folder came back with her save in it, that became "something else has changed the file". The old save was kept, and the new moves couldn't be saved.

### For the owner to decide
- **Moves that could only be redone are dropped without a question,** as NOTES.md's open question says. With `--no-save`, or with "Not saved" showing, `wawwdwuuuuuu` shows "i redo 6", and `q` then quits at once. With `--no-save` it prints nothing either. Rule 7 says that `q` never loses a move without asking.
- **Removing the save's whole folder during play** gives "Not saved: its folder is missing", even for the default folder, which the game makes as it starts. Once the folder is put back, saving works, but the lock is gone, so a second game can start on the same save. When two games share a save without a lock, the later one to save says "Not saved", and overwrites nothing.

### What was tried, on the built game
- 36,000 random keys against a separate model, in all ten rooms, with 387 stops by `q`, Ctrl-C, SIGTERM and SIGHUP. Turns, marks, bests, forecasts and counts of redos all matched. Undo and redo brought back the same boards, and starting again the same screen, colors included.
- Every room to the ending. A search of the model found that no par can be beaten.
- Saves that were cut short, doubled, altered, emptied, removed or replaced in play, or too large to write. Links, odd names, odd values of `HOME` and `XDG_STATE_HOME`, and two games at once.
- Closing the terminal, a kill, Ctrl-Z with `fg` and `kill`, pipes, pastes, function keys, bad UTF-8, and sizes from 1 by 1 to 200 by 50.
- 30,000 turns in the last room, and 11,000 undos. A key then takes about 3 ms, the game uses 36 MB, and the save opens in under half a second.
- Not tried: a folder or file that the player may not write, since the review ran as root, and a real power cut.
