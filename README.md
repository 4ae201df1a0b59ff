# The Floor Is a Screen

A terminal puzzle in ten rooms. You're the caretaker, locked in a video art gallery whose floor has a great display set into it. Whatever the ceiling camera sees appears on the display one turn later, solid enough to stand on. Push benches, drag the camera's trolley and turn its view. When the view overlaps the display, one bench becomes a marching bridge or a spiral staircase.

    stet build
    tmp/main

It needs a UTF-8 terminal of at least 80 by 24. It's best in 256 colors, but can be played in none.

## Playing
The room is on the left, and the next picture is on the right. In the room, `++` is about to light up and `--` is about to go dark. In the next picture, you're `@@` if you'd be held where you stand, and `><` if you'd fall. The line below them says what each move would do.

| Key | What it does |
|-|-|
| Arrows, or `w` `a` `s` `d` | Walk, push a bench, or drag the trolley if you're holding it |
| Space | Wait a turn |
| `g` | Take hold of the trolley that you're under, or let go |
| `t`, `T` | Turn its view a quarter clockwise, or counterclockwise |
| `u` or Backspace, `r` | Undo, or restart the room |
| `n`, `p` | Go to the next or the previous room |
| Enter | Go on, after an escape |
| `h`, `?`, `q` | Show a hint, show the help, or quit |

To try it, press Enter and type `waww` and a space. The bench is now in the view, and its copy bridges the display. Then `dwdddddddddd` takes you round the bench and out.

## What's proved
These hold for any room, and any move that finishes without a panic.
- Each display cell shows exactly what was in its source cell the turn before, and nothing else is ever lit. No two cells have the same source.
- The next picture is the same whatever you do. A move is forecast as a fall exactly when it is one, and a move that's forecast as safe ends on the floor or on a cell of that picture.
- You've fallen exactly when you're on a dark cell of the display. Until you fall or escape, you can always wait, or step onto a cell with no wall or bench.
- You're never in a wall or a bench. Benches stay whole, apart and on the floor, and the trolley stays on its rail.
- Undo brings back exactly the scene before the last move or restart.

## What's only tested
- Every room can be escaped in its par, and none by just walking and waiting.
- When a push succeeds, and how dragging and turning move the view. Random play in every room is compared with a separate, plain model of the rules.
- The keys and all of the drawing, including that the preview on the screen is the picture that comes.
- Starting, quitting, and putting the terminal back.

The rooms are drawings in src/gallery.stet. Each is checked at run time, as the game starts.
