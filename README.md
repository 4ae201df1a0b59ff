# The Floor Is a Screen

This is a puzzle game in ten rooms, which you play in a terminal. You're the caretaker, locked in a video art gallery whose floor has a great display set into it. Whatever the ceiling camera sees appears on the display one turn later, solid enough to stand on. To reach each room's exit, you push benches, drag the camera's trolley and turn its view. When the view overlaps the display, one bench becomes a marching bridge or a spiral staircase.

## Trying it
You need the Stet toolchain to build the game, and a UTF-8 terminal of at least 80 by 24 to play it. It looks best in 256 colors, but can be played in 16 or in none. Run these commands in this folder:

    stet build
    tmp/main --no-save

Press Enter, and type `waww` and a space. The bench is now in the camera's view, and its copy bridges the display. Type `dwdddddddddd` to walk round the bench and out. Then press `q` and `y` to quit.

With `--no-save` the game always starts afresh, and leaves nothing behind. Run `tmp/main` by itself to keep your progress.

## Playing
The room is on the left, and the next picture is on the right. In the room, `++` is about to light up and `--` is about to go dark. In the next picture, you're `@@` if you'd be held where you stand, and `><` if you'd fall. The line below them says what each move would do.

| Key | What it does |
|-|-|
| Arrows, or `w` `a` `s` `d` | Walk, push a bench, or drag the trolley if you're holding it |
| Space | Wait a turn |
| `g` | Take hold of the trolley that you're under, or let go |
| `t`, `T` | Turn its view a quarter clockwise, or counterclockwise |
| `u` or Backspace, `r` | Undo, or restart the room |
| `i` | Redo what you undid. The page counts what's left, as in "i redo 3", until a new move or a restart in that room ends it |
| `n`, `p` | Go to the next or the previous room |
| Enter | Go on, after an escape |
| `h`, `?`, `q` | Show a hint, show the help, or quit |
| `y` | Quit, once `q` has asked. It asks only if you have a mark, or a move to undo or redo, that can't be saved, and any other key plays on |

Every capital but `T` does what its small letter does, so Caps Lock can be on.

An escape earns ✓, or ★ if it's within the room's par, which is the shortest known way out. The top line shows those marks and your fewest turns, and undo doesn't take them away.

## Saving
The game saves as you play, and as it ends or is suspended, within the [limits](#limits) below. It keeps the room that you're in, and each room's scene, turn, undos, redos and best escape.

The save is the file `floorscreen/progress`, under `XDG_STATE_HOME` if that's set, and else under `~/.local/state`. **Remove that file to start over.** An empty `progress.lock` beside it keeps a second game out for as long as it's there, and needn't be removed.

| Option | What it does |
|-|-|
| `--save FILE` | Uses that file instead, with `FILE.lock` beside it. Its folder must exist |
| `--no-save` | Reads and writes nothing |

If a save fails, the room's page says "Not saved" and why, and the game tries again at each change and as it ends. So saving resumes once a folder or a drive that was away is back, but never over a file that something else has changed.

The game won't start on a save that it can't read, or that another game is using, or with no folder to save in, as when the save is a link into a missing folder. It then says why, exits with status 1, and leaves the file as it was.

If a release changes a room's layout or camera, that room alone starts afresh, and the title page says so. The save stays just as it is until you go past that page, so you can still quit and go back to the other release.

## Limits
- A signal gives the game five seconds to end, so a slow disk or a stalled terminal can lose the last moves.
- In a terminal that's too small, the question about quitting shows without "Not saved".
- A save's folder that's removed during play isn't made again, and its lock goes with it, so a second game can then start on the same save.
- An arrow key that arrives in two parts, as it may over a slow link, can be taken for a letter, and so walk the wrong way.

## What's proved
`stet prove` shows that these hold in any room, for any move that finishes without a panic.

- Each display cell shows exactly what its source cell held the turn before, and you fall exactly when you're on a dark one.
- The preview is true. The next picture is the same whatever you do, and a move is forecast as a fall exactly when it is one.
- You're never in a wall or a bench. Benches stay whole, apart and on the floor, and the trolley stays on its rail.
- Undo brings back exactly the scene before your last move or restart. Redo takes back undo, and only brings back a scene that you had in that room.
- Every escape earns ✓ or ★, and no key takes one away.
- While you have something to lose, the game quits only once it's told that your progress is saved, or you answer its question with `y`. The exceptions are Ctrl-C, signals, and a title page that names a changed room.
- The bytes that are made for a save read back as the same progress, and in the same release they bring back every room as you left it.
- The game replaces a save only if that matches what it remembers reading or writing. It asks for no save while it has yet to tell you of a changed room.

## What's only tested
`stet test --scripts` checks the rest, on chosen and random cases.

- The screen shows all of this in the right places and colors, and each key does its job. The tests type into the game, and compare the screen with a separate, plain model of the rules.
- Each room is built as it's drawn, and can be escaped in its par, but not by just walking. Nothing checks that a par can't be beaten.
- Following a hint leads out, as far as the tests' reading of its words goes.
- Your progress gets from the game to the file and back. These tests run the whole program on a simulated machine, with kills, power cuts, a failing disk, links and two games at once.
- The game reads and remembers its save correctly, so that saving resumes when the file comes back, and one that something else has changed is left alone.
- A damaged save is refused. That guards against accidents, and not against forgery.
- Only a room that has changed starts afresh, and the title page says so first.
- The game can be read with or without color, copes with small and large terminals, and puts the terminal back as it ends.
- The built game opens a save of 10,000 turns within two seconds.

A few things are checked only as the game runs. It stops if a room's drawing is malformed, or if a number overflows.
