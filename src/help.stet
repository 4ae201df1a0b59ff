// Draws the title page, which is also the help. title_page.stet says when each is up.
import extra/tui { Frame, Run }
import ./app { App }
import ./grid { Direction }
import ./looks { Look, Tone }
import ./page

const story = """
  You're the caretaker, locked in a video art gallery for the night. In each
  room a great display is set into the floor, between you and the door.
  Whatever the ceiling camera sees appears on the display one turn later,
  solid enough to stand on. It sees benches, and you, and the display itself.
  Where the picture is dark, you fall. The next one is always previewed.
  """

const legend: List<(Look, Text)> = [
  (looks.caretaker, "you"),
  (looks.fallen, "you, fallen or about to fall"),
  (looks.bench, "a bench, which you can push"),
  (looks.trolley(:up), "the camera's trolley"),
  (looks.floor.under_rail(leads_across), "the trolley's rail, overhead"),
  (looks.filmed_floor, "floor in the camera's view"),
  (looks.filmed_wall, "a wall in the view"),
  (looks.filmed_display, "dark display in the view"),
  (looks.dark_display, "dark display"),
  (looks.copy_of(:bench, 0), "a copy of a bench"),
  (looks.copy_of(:caretaker, 1), "a copy of you"),
  (looks.arriving, "lit next turn, so safe"),
  (looks.fading, "dark next turn, so not safe"),
  (looks.exit, "the exit"),
]

const keys: List<(Text, Text)> = [
  ("←↑↓→ wasd", "walk, push or drag"),
  ("space", "wait a turn"),
  ("g", "take hold of the trolley"),
  ("t T", "turn the view, or back"),
  ("u i", "undo, or redo"),
  ("r", "restart the room"),
  ("n p", "next or previous room"),
  ("h", "a hint"),
  ("?", "this page"),
  ("q", "quit"),
]

const rail_note = """
  Over the display, the right half of a
  rail's cell tells if it will hold you:
  """

const margin = 3
const keys_column = 40
const key_width = 11
const story_row = 2
const lists_row = 8
const rail_note_row = 19
const changes_row = 22

pub fn draw(app: App) -> Frame {
  var frame = page.blank(page.columns, page.rows)
  page.put_centered(edit frame, 0, [Tone.strong.run("T H E   F L O O R   I S   A   S C R E E N")])
  for at, line in story.lines() { frame.put(margin, story_row + at, line, Tone.plain.style()) }
  for at, (look, meaning) in legend {
    frame.put_row(margin, lists_row + at, [look.run(), Tone.quiet.run(" {meaning}")])
  }

  for at, (key, use) in keys {
    frame.put(keys_column, lists_row + at, key, Tone.strong.style())
    frame.put(keys_column + key_width, lists_row + at, use, Tone.quiet.style())
  }

  for at, line in rail_note.lines() {
    frame.put(keys_column, rail_note_row + at, line, Tone.quiet.style())
  }

  frame.put_row(keys_column, rail_note_row + rail_note.lines().size, rail_examples())
  if app.has_untold_changes() {
    page.put_centered(edit frame, changes_row, [Tone.bad.run(changes(app.untold_changes()))])
  }

  page.put_centered(edit frame, page.rows - 1, [Tone.good.run(invitation(app))])
  frame
}

fn invitation(app: App) -> Text {
  has_progress = app.showing is :title(greeting) and greeting.has_progress
  if not has_progress { return "Press Enter to play." }
  "Press Enter to carry on in room {app.room + 1}, {app.exhibit().title}."
}

fn changes(rooms: [Size]) -> Text {
  numbers = rooms.map(room => "{room + 1}")
  (others, last) = (numbers[..numbers.size - 1], numbers[numbers.size - 1])
  if others.is_empty() { return "Room {last} starts afresh, since it has changed." }
  "Rooms {others.join(", ")} and {last} start afresh, since they've changed."
}

fn leads_across(direction: Direction) -> Bool { direction is :left | :right }

// Each way that a cell of the display can look under the rail.
fn rail_examples() -> List<Run> {
  holding = [looks.arriving, looks.copy_of(:bench, 0), looks.copy_of(:caretaker, 1)].map(
    look => look.under_rail(leads_across)
  )
  dropping = [
    looks.fading.under_rail(leads_across),
    looks.dark_display.under_rail(leads_across),
    looks.dark_display.under_rail(direction => not leads_across(direction)),
  ]

  spaced(holding) + [Tone.quiet.run("will, and ")] + spaced(dropping) + [Tone.quiet.run("won't.")]
}

fn spaced(cells: [Look]) -> List<Run> { cells.flat_map(look => [look.run(), Tone.quiet.run(" ")]) }
