// The title page, which is also the help.
import extra/tui { Frame }
import ./looks { Look, Tone }
import ./page

const story = """
  You're the caretaker, locked in a video art gallery for the night. In each
  room a great display is set into the floor, between you and the door.

  Whatever the ceiling camera sees appears on the display one turn later,
  solid enough to stand on. It sees benches, and you, and the display itself.
  Where the picture is dark, you fall. The next one is always previewed.
  """

const legend: List<(Look, Text)> = [
  (looks.caretaker, "you"),
  (looks.bench, "a bench, which you can push"),
  (looks.trolley(:up), "the camera's trolley"),
  (looks.filmed_floor, "in the camera's view"),
  (looks.dark_display, "dark display"),
  (looks.copy_of(:bench, 0), "a copy of a bench"),
  (looks.copy_of(:caretaker, 1), "a copy of you"),
  (looks.arriving, "lit next turn, so safe"),
  (looks.fading, "dark next turn, so not safe"),
  (looks.exit, "the exit"),
]

const keys: List<(Text, Text)> = [
  ("←↑↓→ wasd", "walk, push or drag"),
  ("space", "wait a turn"),
  ("g", "take hold of the trolley"),
  ("t T", "turn the view, or back"),
  ("u", "undo"),
  ("r", "restart the room"),
  ("n p", "next or previous room"),
  ("h", "a hint"),
  ("?", "this page"),
  ("q", "quit"),
]

const margin = 3
const keys_column = 40
const key_width = 11
const story_row = 3
const lists_row = 11

pub fn draw() -> Frame {
  var frame = page.blank(page.columns, page.rows)
  page.put_centered(edit frame, 1, [Tone.strong.run("T H E   F L O O R   I S   A   S C R E E N")])
  for at, line in story.lines() { frame.put(margin, story_row + at, line, Tone.plain.style()) }
  for at, (look, meaning) in legend {
    frame.put_row(margin, lists_row + at, [look.run(), Tone.quiet.run(" {meaning}")])
  }

  for at, (key, use) in keys {
    frame.put(keys_column, lists_row + at, key, Tone.strong.style())
    frame.put(keys_column + key_width, lists_row + at, use, Tone.quiet.style())
  }

  page.put_centered(edit frame, page.rows - 2, [Tone.good.run("Press Enter to play.")])
  frame
}
