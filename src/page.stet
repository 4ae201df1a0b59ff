// Lays out what's on the screen. A page has a fixed size, and is centered in a larger terminal.
import extra/tui { Frame, Run }
import ./board
import ./grid { Direction }
import ./looks { Look, Tone }
import ./preview { Outcome }
import ./scene { Scene }

pub const columns = 80
pub const rows = 24

// The two boards and their captions have the rows between the title and the outcomes.
const title_row = 0
const outcomes_row = 17
const legend_row = 21
const board_gap = 2

const legend: List<(Look, Text)> = [
  (looks.bench, "bench"),
  (looks.trolley(:up), "trolley"),
  (looks.filmed_floor, "view"),
  (looks.copy_of(:bench, 0), "copy"),
  (looks.arriving, "coming"),
  (looks.fading, "going"),
  (looks.dark_display, "dark"),
  (looks.exit, "exit"),
]

pub fn blank(width: Size, height: Size) -> Frame {
  var frame = Frame.new((width, height))
  for row in 0..height { frame.put(0, row, " ".repeat(width), Tone.plain.style()) }
  frame
}

pub fn of_room(scene: Scene) -> Frame {
  var page = blank(columns, rows)
  put_centered(edit page, title_row, [Tone.strong.run("Turn {scene.turn}")])
  put_boards(edit page, scene)
  if scene.status() is :standing { put_centered(edit page, outcomes_row, outcomes(scene)) }
  put_centered(edit page, legend_row, legend_runs())
  page
}

fn put_boards(edit page: Frame, scene: Scene) {
  (now, next) = (board.draw_now(scene), board.draw_next(scene))
  left = (columns - now.columns - board_gap - next.columns) / 2
  next_left = left + now.columns + board_gap
  top = title_row + 2 + (outcomes_row - title_row - 2 - now.rows) / 2
  page.put(left, top - 1, "NOW", Tone.quiet.style())
  page.put_frame(left, top, now)
  page.put(next_left, top - 1, "NEXT PICTURE", Tone.quiet.style())
  page.put_frame(next_left, top, next)
}

table wording(outcome: Outcome) -> (Str, Tone) {
  :blocked => ("blocked", :quiet)
  :safe    => ("safe", :good)
  :falls   => ("FALL", :bad)
  :escapes => ("EXIT", :strong)
}

// What each step, or staying put, would do to her.
fn outcomes(scene: Scene) -> List<Run> {
  var runs = List<Run>()
  for direction in [Direction.left, :up, :down, :right] {
    runs.append(labeled(direction.arrow, preview.outcome_of(scene, :walk(direction))))
  }

  // Working the camera leaves her where she is, so it has the same outcome as a wait.
  runs + labeled("stay", preview.outcome_of(scene, :wait))
}

// It's padded so that the row holds still as the outcomes change.
fn labeled(label: Str, outcome: Outcome) -> List<Run> {
  (word, tone) = wording(outcome)
  [Tone.plain.run("  {label} "), tone.run(word.pad_end(7))]
}

fn legend_runs() -> List<Run> {
  legend.flat_map(((look, name)) => [look.run(), Tone.quiet.run(" {name} ")])
}

fn put_centered(edit page: Frame, row: Size, runs: [Run]) {
  page.put_row((page.columns - tui.row_width(runs)) / 2, row, runs)
}
