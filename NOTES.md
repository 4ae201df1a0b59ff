# Notes

## Open questions about the spec
- **Is a picture of bare floor solid?** The spec says that whatever the camera sees is solid enough to stand on. If that took in the floor, nearly every picture would be a bridge, and there'd be no puzzle. So bare floor films as darkness, and so do walls and doors, whose tops a ceiling camera can't see.
- **Does the camera see the caretaker?** It does, and her copy is as solid as a bench's.
- **How does a spiral grow?** Shifts and quarter turns alone can only make a ring of four copies. So the last room's camera has a fixed wide lens, which films every second cell and halves each copy. Each display cell still copies exactly one source cell.

## Rules that must always hold
1. **The copy is exact.** Each display cell shows just what its source cell held the turn before, so no copy outlasts its source by more than a turn.
2. **The preview never lies.** The picture that's previewed is the one that comes, whatever I do. A move that's marked safe never drops me.
3. **I fall only through a dark display,** and a dark display never holds me.
4. **Solid things stay solid.** I'm never inside a wall or a bench, benches stay whole, apart and on the floor, and the trolley stays on its rail.
5. **Every room can be escaped,** and never by just walking to the door.
6. **No mistake is final.** Undo puts back exactly what was there, even after a fall or a restart.
