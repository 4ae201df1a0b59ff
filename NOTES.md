# Notes

## Open questions about the spec
- Should saving resume with no key pressed, once the save is back? It waits for the next change, or for the game to end or be suspended, as after any failed save. "Not saved" shows until then.
- Is a save "back as the game left it" if the game has saved a new file in its place meanwhile, as in the empty folder that a drive was mounted on? It's taken to be, since otherwise plugging that drive in again would stop saving. So the same goes for a save that's moved aside during play and then put back.

## Rules that must always hold
1. **The copy is exact.** Each display cell shows just what its source cell held the turn before, so no copy outlasts its source by more than a turn.
2. **The preview never lies.** The picture that's previewed is the one that comes, whatever I do. A move that's marked safe never drops me.
3. **I fall only through a dark display,** and a dark display never holds me.
4. **Solid things stay solid.** I'm never inside a wall or a bench, benches stay whole, apart and on the floor, and the trolley stays on its rail.
5. **Every room can be escaped,** and never by just walking to the door.
6. **No mistake is final.** Undo puts back exactly what was there, even after a fall or a restart.
7. **One slip never loses everything.** `q` never loses a mark or a move without asking first, whether it could be undone or redone. While one isn't saved, no key but Ctrl-C ends the game, except `y` or `Y` straight after the question.
8. **Being asked, and not quitting, changes nothing.** Every room, mark and undo is as it was.
9. **Stopping and starting again changes nothing.** Once I'm past the title page, every key does just what it would have done had I never stopped, undo and redo included. Only a hint that was showing is put away.
10. **The save is safe.** The game never destroys progress that it couldn't read, and never leaves a save that it can't open.
11. **Redo takes back undo.** Undoing and then redoing, as many times each, puts back exactly what was there, with its turn and colors. A `u` that had nothing to undo doesn't count.
12. **Redo invents nothing.** It only ever brings back a scene that I really had, in that room.
13. **Saving resumes.** Once the save is back as the game left it, my progress is saved again. One that something else has changed is never overwritten.
14. **A changed room's progress is never dropped before I've been told.** Until I'm past the title page that says so, the save stays just as it is.

## Other rules
- Bare floor, walls and doors film as darkness.
- The camera sees the caretaker, and her copy is as solid as a bench's.
- The last room's camera has a fixed wide lens, which films every second cell and halves each copy. Each display cell still copies exactly one source cell.
- Walking, waiting, taking hold, letting go and turning the view each take a turn. A move that's blocked takes none.
- She and the picture move together, so she can step onto a cell just as it lights up.
- She hides whatever she stands on from the camera.
- She pushes one bench at a time, and can't pull. A bench never goes onto the display, lit or not, or into the exit.
- The trolley and its rail are overhead, so they block nothing and aren't filmed. Walking off the rail lets go of the trolley.
- Some cameras have no rail, and some don't swivel.
- A fall stops the room until she undoes it or restarts. It isn't prevented, and undo has no limit.
- Redo brings back a move, a fall, an escape or a restart. It adds no turn, changes no mark or best, and can be undone again.
- Each room has its own moves to redo. A new move there ends them, even if it's the one that was undone, and so does a restart. A blocked move doesn't, nor does `r` on turn 0, a hint, the help or a visit to another room.
- While there's something to redo, the room's page says how many times, as in "i redo 3", whether she's standing, fallen or out. That hides and moves nothing else.
- Every room is open from the start, and keeps its state while she's in another.
- An escape earns ✓, or ★ if it's within par. Undo doesn't take that away.
- A room's top line shows her best escape with `--no-save` too.
- A hint works when it's followed, so it says where to wait, which way to turn, which wall a bench lies along, or which row to cross in, if that matters.
- A room may have other ways out than its hint's, as Pinwheel has. Par is the shortest known route, and needs no search in the tests.
- A copy's color says how many times it's been copied on the way to its cell, and has no effect on play. There are five colors, which repeat, so a frozen picture keeps changing color.
- In the room, she and the trolley hide the cells that they're on. The next picture shows the display under the trolley, but it doesn't reach a bench that's further off, so that can look a cell shorter than it is.
- After a fall, the next picture shows her as fallen, even if her cell was about to light up.
- The view is marked only on cells that would be drawn anyway, so the blank space outside the walls stays blank.
- The view isn't marked on the exit, or on a cell that's lit or about to be. On a bench or under the rail, only color marks it.
- The help fits 80 by 24. It names `▓▓`, `·░`, `><` and the rail, and says that over the display, the right half of a rail's cell tells whether it will hold her.
- The legend under the room always names `()`.
- The view turns about a cell. If the display has no middle cell, it's the one that's copied to just above or left of the middle.
- There's something to lose when any room has a ✓, a ★, or a move or restart that could be undone or redone. Then `q` saves it first, except on a title page that names a changed room. If that save fails, or with `--no-save`, it asks whether to quit, on every page, and says that progress will be lost and that `y` quits. Otherwise it quits at once.
- At the question, `y` quits with status 0. Any other key only takes the question away, even `q` or Ctrl-Z, and so does a paste. A change of size leaves it up, and so does a key that the terminal library can't name, such as the keypad's middle one.
- `y` does nothing at other times. Ctrl-C and signals try to save, and end the game, asked or not. A signal allows that only five seconds, as README.md's limits say.
- In a terminal that's too small for the preview, the game takes no key but quit and the answer to its question.
- The title page names the room to carry on in if there's something to lose, or she's in any room but the first. The help that `?` brings back doesn't name it, or the rooms that start afresh.
- A saved room is known by its drawing and its camera, so a new title or a new place in the gallery loses nothing. A save with more rooms than the gallery has is refused.
- When a room has changed, or is new, nothing is saved until she's past the title page that says so, by Enter, space, Escape or `?`. Until then `q` quits at once, without looking at the file, and neither Ctrl-C, Ctrl-Z nor a signal saves. Afterwards the room's old progress is dropped at the next save.
- A save that's a link is treated as the file that it leads to, so "its folder" is that file's, at the start and during play.
- The game starts on a save that it can read in a folder that it can't write, and says "Not saved".
- A save from before there was redo opens with nothing to redo. The next save rewrites it, even if nothing has changed, and earlier releases then refuse it.
- `q` tries to save even if the last try failed. It doesn't write a save that's already in the file, so a full disk alone doesn't make it ask.
- Ctrl-Z tries to save before it suspends the game.
- "Not saved" stays up with the question, unless the terminal is too small. If the save that's made as the game ends fails, it prints a line that says so, and its status is the same. One that a signal's five seconds cut off has no such line.
- If something else rewrites the save during play, the game leaves it alone, and says "Not saved". If just the file is removed during play, the next save brings it back, but not if its folder is gone too.
- A copy of a save that the game has since replaced counts as rewritten, if it's put back during play.
- An empty `XDG_STATE_HOME` or `HOME` counts as not set.
