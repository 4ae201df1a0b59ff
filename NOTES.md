# Notes

## Rules that must always hold
1. **The copy is exact.** Each display cell shows just what its source cell held the turn before, so no copy outlasts its source by more than a turn.
2. **The preview never lies.** The picture that's previewed is the one that comes, whatever I do. A move that's marked safe never drops me.
3. **I fall only through a dark display,** and a dark display never holds me.
4. **Solid things stay solid.** I'm never inside a wall or a bench, benches stay whole, apart and on the floor, and the trolley stays on its rail.
5. **Every room can be escaped,** and never by just walking to the door.
6. **No mistake is final.** Undo has no limit, and puts back exactly what was there, even after a fall or a restart.
7. **Redo takes back undo.** Undoing and then redoing, as many times each, puts back exactly what was there, with its turn and colors. A `u` that had nothing to undo doesn't count.
8. **Redo invents nothing.** It only ever brings back a scene that I really had, in that room.
9. **One slip never loses everything.** I have something to lose when any room has a ✓, a ★, or a move or restart that could be undone or redone. `q` then tries to save it, even if the last try failed. If that fails, or with `--no-save`, it says that my progress will be lost and asks whether to quit, on every page. No key but Ctrl-C then ends the game, except `y` or `Y` straight after the question. Otherwise `q` quits at once.
10. **Being asked, and not quitting, changes nothing.** Every room, mark and undo is as it was.
11. **Stopping and starting again changes nothing.** Once I'm past the title page, every key does just what it would have done had I never stopped, undo and redo included. Only a hint that was showing is put away.
12. **The save is safe.** The game never destroys progress that it couldn't read, and never leaves a save that it can't open. It never overwrites a file that something else has changed, and a copy of a save that it has since replaced counts as changed.
13. **Saving resumes.** Once the save is missing from a folder that's there, or is back as the game left it, my progress is saved at the next change, or as the game ends or is suspended. A save that comes back untouched is saved to again, even if the game has saved a new file in its place meanwhile.
14. **A changed room's progress is never dropped before I've been told.** When a room has changed, or is new, nothing is saved until I'm past the title page that says so, by Enter, space, Escape or `?`. That holds however the game ends or is suspended, and meanwhile `q` quits at once, without looking at the file. Afterwards the room's old progress is dropped at the next save.

## Other rules

### Playing
- The camera sees benches, the caretaker and the display, and her copy is as solid as a bench's. She hides whatever she stands on. Bare floor, walls and doors film as darkness.
- The last room's camera has a fixed wide lens, which films every second cell and halves each copy.
- Walking, waiting, taking hold, letting go and turning the view each take a turn. A move that's blocked takes none, and `r` on turn 0 does nothing.
- She and the picture move together, so she can step onto a cell just as it lights up.
- She pushes one bench at a time, by one cell, and can't pull. A bench never goes onto the display, lit or not, or into the exit.
- The trolley and its rail are overhead, so they block nothing and aren't filmed. Dragging the trolley moves the whole view just as far, and walking off the rail lets go of it. Some cameras have no rail, and some don't swivel.
- The view turns about a cell. If the display has no middle cell, it's the one that's copied to just above or left of the middle.
- A fall isn't prevented. A fall or an escape stops the room until she undoes it or restarts.
- Redo brings back a move, a fall, an escape or a restart. It adds no turn, changes no mark or best, and can be undone again.
- Each room has its own moves to redo. A new move ends them even if it's the one that was undone. A blocked move doesn't, nor does a hint, the help or a visit to another room.
- Every room is open from the start, and keeps its state while she's in another.
- A hint works when it's followed, so it says where to wait, which way to turn, which wall a bench lies along, or which row to cross in, if that matters. A room may have other ways out.

### The screen
- A copy's color says how many times it's been copied on the way to its cell, and has no effect on play. There are five colors, which repeat, so a frozen picture keeps changing color.
- In the room, she and the trolley hide the cells that they're on. The next picture shows the display under the trolley, but it doesn't reach a bench that's further off, so that can look a cell shorter than it is.
- After a fall, the next picture shows her as fallen, even if her cell was about to light up.
- The view isn't marked in the blank space outside the walls, on the exit, or on a cell that's lit or about to be. On a bench or under the rail, only color marks it.
- The count of redos shows whether she's standing, fallen or out, and hides and moves nothing else.
- The help names `▓▓`, `·░`, `><` and the rail, and says that over the display, the right half of a rail's cell tells whether it will hold her. The legend under the room always names `()`.
- The title page names the room to carry on in if there's something to lose, or she's in any room but the first. The help that `?` brings back doesn't name it, or the rooms that start afresh.
- In a terminal that's too small for the preview, the game takes no key but quit and the answer to its question.

### Quitting and saving
- At the question, `y` quits with status 0, and Ctrl-C and signals end the game as usual. Any other key only takes the question away, even `q` or Ctrl-Z, and so does a paste. A change of size leaves it up, and so does a key that the terminal library can't name, such as the keypad's middle one.
- "Not saved" shows with the question on any page, but not on the help alone.
- If the save that's made as the game ends fails, it prints a line that says so, and its status is the same. One that a signal's five seconds cut off has no such line.
- The game doesn't write a save that's already in the file, so a full disk alone doesn't make `q` ask.
- A saved room is known by its drawing and its camera, so a new title or a new place in the gallery loses nothing. A save with more rooms than the gallery has is refused.
- A save from before there was redo opens with nothing to redo. The next save rewrites it, even if nothing has changed, and earlier releases then refuse it.
- A save that's a link is treated as the file that it leads to, so "its folder" is that file's, at the start and during play.
- The game starts on a save that it can read in a folder that it can't write, and says "Not saved".
- An empty `XDG_STATE_HOME` or `HOME` counts as not set.
