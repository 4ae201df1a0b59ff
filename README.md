# The Floor Is a Screen

A terminal puzzle in ten rooms. You're the caretaker, locked in a video art gallery whose floor has a great display set into it. Whatever the ceiling camera sees appears on the display one turn later, solid enough to stand on. Push benches, drag the camera's trolley and turn its view. When the view overlaps the display, one bench becomes a marching bridge or a spiral staircase.

    stet build
    tmp/main

It needs a UTF-8 terminal of at least 80 by 24. It's best in 256 colors, but can be played in 16 or in none.

## Playing
The room is on the left, and the next picture is on the right. In the room, `++` is about to light up and `--` is about to go dark. In the next picture, you're `@@` if you'd be held where you stand, and `><` if you'd fall. The line below them says what each move would do.

| Key | What it does |
|-|-|
| Arrows, or `w` `a` `s` `d` | Walk, push a bench, or drag the trolley if you're holding it |
| Space | Wait a turn |
| `g` | Take hold of the trolley that you're under, or let go |
| `t`, `T` | Turn its view a quarter clockwise, or counterclockwise |
| `u` or Backspace, `r` | Undo, or restart the room |
| `i` | Redo what you undid. The page counts what's left, as in "i redo 3", until a new move or a restart in that room ends it |
| `n`, `p` | Go to the next or the previous room |
| Enter | Go on, after an escape |
| `h`, `?`, `q` | Show a hint, show the help, or quit |
| `y` | Quit, once `q` has asked. It asks only if you have a mark, or a move to undo or redo, that can't be saved, and any other key plays on |

Every capital but `T` does what its small letter does, so Caps Lock can be on.

An escape earns ✓, or ★ if it's within the room's par, which is the shortest known way out. The top line shows those marks and your fewest turns, and undo doesn't take them away.

To try it, press Enter and type `waww` and a space. The bench is now in the view, and its copy bridges the display. Then `dwdddddddddd` takes you round the bench and out.

## Saving
The game saves as you play, and as it ends, within the [limits](#limits) below. It keeps the room that you're in, and each room's scene, turn, undos, redos and best escape.

The save is the file `floorscreen/progress`, under `XDG_STATE_HOME` if that's set, and else under `~/.local/state`. **Remove that file to start over.** An empty `progress.lock` beside it keeps a second game out for as long as it's there, and needn't be removed.

| Option | What it does |
|-|-|
| `--save FILE` | Uses that file instead, with `FILE.lock` beside it. Its folder must exist |
| `--no-save` | Reads and writes nothing |

If a save fails, the room's page says "Not saved" and why, and the game tries again at each change and as it ends. So saving resumes once a folder or a drive that was away is back, but never over a file that something else has changed.

The game won't start on a save that it can't read, or that another game is using, or with no folder to save in, as when the save is a link into a missing folder. It then says why, exits with status 1, and leaves the file as it was.

If a release changes a room's layout or camera, that room alone starts afresh, and the title page says so. The save stays just as it is until you go past that page, so you can still quit and go back to the other release.

## Limits
- A signal gives the game five seconds to end, so a slow disk or a stalled terminal can lose the last moves.
- In a terminal that's too small, the question about quitting shows without "Not saved".
- A save's folder that's removed during play isn't made again, and its lock goes with it, so a second game can then start on the same save.
- An arrow key that arrives in two parts, as it may over a slow link, can be taken for a letter, and so walk the wrong way.

## What's proved
These hold for any room, and any move that finishes without a panic.

**The rules**
- Each display cell shows exactly what was in its source cell the turn before, and nothing else is ever lit. No two cells have the same source.
- The next picture is the same whatever you do. A move is forecast as a fall exactly when it is one, and a move that's forecast as safe ends on the floor or on a cell of that picture.
- You've fallen exactly when you're on a dark cell of the display. Until you fall or escape, you can always wait, or step onto a cell with no wall or bench. After that, no move is taken.
- A step takes you one cell. Waiting and working the camera leave you where you are.
- You're never in a wall or a bench. Benches stay whole, apart and on the floor, and the trolley stays on its rail.
- A push succeeds exactly when every cell that the bench would cover is floor with no other bench. Only the bench that you walk into moves, by one cell, the way you walk.
- You can take hold of the trolley exactly when you're under it and it has a rail, and turn it exactly when you're under it and it swivels. You hold it until you let go or leave the rail.
- Only dragging and turning change the camera. A drag moves the whole view just as far as the trolley, and a turn swings it a quarter of the way round its middle.

**Your progress**
- A move leads to just the scene that was forecast, and one that's blocked changes nothing.
- Undo brings back exactly the scene before the last move or restart, and a restart brings back the room's opening. On turn 0, a restart changes nothing.
- Undoing any number of moves and restarts, and then redoing as many, puts back exactly what was there, with its turn and its copies' colors.
- Redo only brings back a scene that you had in that room, and changes no mark or best. Each undo adds one to what can be redone, each redo takes one away, and a new move or a restart leaves none. With none left, redo changes nothing.
- Every escape earns ✓, or ★ if it's within par, and nothing else earns either. No key takes one away, or turns a ★ into a ✓.
- A room doesn't change while you're in another.
- While any room has a mark or anything to undo or redo, the game quits only after it's told that this very progress is saved, or after you answer its question with `y` or `Y`. The one exception is before you're past a title page that names a changed room, when no key can change your progress. With no mark and nothing to undo or redo, every room is just as a new game has it. Ctrl-C and signals never ask.
- Being asked, and answering, changes no room, mark, undo or redo, nor the page that you're on.

**Saving**
- The bytes that are made for a save read back as the same progress.
- In the same release, that progress is never refused, and brings back the room that you were in, and exactly each room's scene, best escape and every scene that undo or redo could reach.
- A game opens with a changed room to tell you of exactly when one of its rooms isn't in the save. While it has yet to tell you, it never asks for a save, however it ends. That the title page really shows the notice before a key can put it away is only tested.
- Opening a save only reads, apart from making its default folder and taking its lock.
- The game writes the file only after finding that it's missing, or still holds what the game remembers reading or writing, which for a file that went away is its SHA-256. A save succeeds only if the new bytes were written and synced to the disk, or were in the file already.

**The screen**
- The forecast line has each label followed by the word for that move's own outcome.
- In the room, a cell's glyph ends in `+` exactly when it's about to light up, in `-` when it's about to go dark, and in `:` or `)` when it stays lit. That covers cells under the rail, but not the ones that you and the trolley hide.
- The next picture has `::` and `()` exactly where those copies will be, apart from your own cell. Your cell shows `><` exactly when waiting would drop you. Both hold until you fall or escape, and after a fall your cell always shows `><`.

**Where the proofs stop.** These parts aren't proved:
- Where the words and glyphs go on the page, and their colors.
- Which key does what, apart from the answer to `q`. The terminal library hands each key to the game, and ends it on Ctrl-C or a signal.
- That your progress gets from the game to the file and back. The proofs leave out the background task that saves it and says whether that worked, finding, reading and locking the file, remembering what was in it, and handing its progress to a new game.
- That each room is built as it's drawn, and a few one-line definitions, such as a place's tile and the cells that a bench covers.

## What's only tested
- That the screen shows all of this, in the right places. The tests type into the game and compare the screen with a separate, plain model of the rules: the forecast, every cell of the room and of the next picture with its colors, the dotted view and the camera's keys. They do that after every key of each room's way out, and of random detours from it.
- What each key does, and its capital. Random undos, redos, restarts, escapes, hints and changes of room are compared with a model too, along with the marks, the counts of turns and redos, and the ending.
- That "i redo" hides nothing else on the page, and that a save from before there was redo still opens.
- That a copy's color counts the times that it was copied.
- That each room is built as it's drawn and can be escaped in its par, and none by just walking and waiting. Nothing checks that a par can't be beaten.
- That each hint leads out. The tests have the moves that it describes written out, and add a wait at each place that it allows. For all but Freeze Frame and Follow Spot, they also try every place for the bench and the camera that fits its words, as src/hints.tests reads them.
- That every character and wall can be seen, in 256 colors, in 16 and in none.
- That with `--no-save`, `q` asks on every page, or quits at once if there's nothing to lose, and that any other answer than `y` takes the question away, and leaves the screen as it was.
- That the help and the legend name the glyphs, and fit on the page.
- That the game is saved within a second, and by `q`, Ctrl-C, Ctrl-Z, SIGTERM and a hang-up, given a disk and a terminal that keep up, and opens after a kill or a power cut. These tests run the whole program on a simulated machine, whose disk fills, fails and slows down. They also cover "Not saved", the options, where the file is, and two games at once.
- That saving resumes when the save comes back untouched, and that one that was changed is left alone, after any mix of failed saves, unplugging and moving the file. Also that a link is opened or refused as the place that it leads to would be.
- That a save that's cut short, or has any one byte changed, is refused. A checksum guards against accidents, and not against forgery.
- That the screen is the same after stopping and starting as it would have been without, and what the title page says.
- That only a changed room starts afresh, and that the file stays as it is until you're past the notice, however the game stops. `slow/releases.py` also builds two other releases, one with a shorter bench and one with a lower par, and opens a save in each.
- That the built game opens 10,000 turns within two seconds, with or without 1,000 of them to redo. No test uses a player's own save.
- Small and large terminals, starting, quitting, and putting the terminal back.

## What's checked at run time
The rooms are drawings in src/gallery.stet. As the game starts, it stops if one has rows of different lengths, an unknown mark, no display, a bench that isn't a rectangle, or not exactly one caretaker and one trolley. Arithmetic that isn't proved to fit is checked as it runs.
