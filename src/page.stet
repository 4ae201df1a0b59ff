// Draws a room's page, and the notices that layout.stet lays over a page. A page has a fixed size.
import extra/tui { Frame, Run, Style }
import ./app { App }
import ./board
import ./gallery { exhibits }
import ./grid { Direction }
import ./looks { Look, Tone }
import ./preview { Outcome }
import ./save_file { Problem }
import ./scene { Scene }

pub const columns = 80
pub const rows = 24

// The two boards and their captions have the rows between the title and the outcomes.
const title_row = 0
const outcomes_row = 17
const trolley_row = 18
const redo_row = 18
const message_row = 19
pub const notice_row = 21
const question_row = 21
pub const above_question_row = question_row - 1
const legend_row = 22
const keys_row = 23
const board_gap = 2

const legend: List<(Look, Text)> = [
  (looks.bench, "bench"),
  (looks.trolley(:up), "trolley"),
  (looks.filmed_floor, "view"),
  (looks.copy_of(:bench, 0), "copy"),
  (looks.copy_of(:caretaker, 1), "of you"),
  (looks.arriving, "coming"),
  (looks.fading, "going"),
  (looks.dark_display, "dark"),
  (looks.exit, "exit"),
]

const room_keys: List<(Text, Text)> = [
  ("←↑↓→", "walk"),
  ("space", "wait"),
  ("u", "undo"),
  ("r", "restart"),
  ("n/p", "room"),
  ("h", "hint"),
  ("?", "help"),
  ("q", "quit"),
]

pub const quit_question = """
  Quit? Your progress will be lost.
  Press y to quit, or any other key to play on.
  """

pub fn blank(width: Size, height: Size) -> Frame {
  var frame = Frame.new((width, height))
  for row in 0..height { frame.put(0, row, " ".repeat(width), Tone.plain.style()) }
  frame
}

pub fn of_room(app: App) -> Frame {
  scene = app.attempt().now
  var page = blank(columns, rows)
  put_centered(edit page, title_row, title(app))
  put_boards(edit page, scene)
  if scene.status() is :standing {
    put_centered(edit page, outcomes_row, outcomes(scene))
    put_centered(edit page, trolley_row, key_runs(trolley_keys(scene)))
  }

  put_redo_key(edit page, app.attempt().undone)
  (text, tone) = message(app)
  for at, line in text.lines() { put_centered(edit page, message_row + at, [tone.run(line)]) }
  put_centered(edit page, legend_row, legend_runs())
  put_centered(edit page, keys_row, key_runs(room_keys))
  page
}

// It covers the foot of any page, since the keys that are listed there don't work while it's up.
pub fn put_quit_question(edit page: Frame) {
  page.put_frame(0, message_row, blank(columns, rows - message_row))
  for at, line in quit_question.lines() {
    put_centered(edit page, question_row + at, [Tone.bad.run(line)])
  }
}

pub fn put_not_saved(edit page: Frame, row: Size, problem: Problem) {
  put_centered(edit page, row, [Tone.bad.run("Not saved: {problem}.")])
}

// The room's name, a mark for each room of the gallery, and the counts of turns.
fn title(app: App) -> List<Run> {
  var runs: List<Run> = [Tone.strong.run("{app.room + 1}. {app.exhibit().title}".pad_end(28))]
  for room, attempt in app.attempts {
    tone: Tone = if attempt.best is none { :quiet } else { :good }
    runs.push(Run {
      text: app.award(room).mark,
      style: Style { ..tone.style(), reverse: room == app.room },
    })

    runs.push(Tone.plain.run(" "))
  }

  var turns = "Turn {app.attempt().now.turn}, par {app.exhibit().par}"
  if app.attempt().best is some(best) { turns.add(", best {best}") }
  runs + [Tone.plain.run(turns.pad_start(28))]
}

fn message(app: App) -> (Text, Tone) {
  scene = app.attempt().now
  match scene.status() {
    :fallen =>
      ("The display is dark here, and you drop through it.\nPress u to take that back.", :bad)
    :escaped if app.is_finished() => (ending(app), :good)
    :escaped => ("You're out, in {scene.turn} turns.\nPress Enter to go on.", :good)
    :standing if app.shows_hint => (app.exhibit().hint, :strong)
    :standing => (app.exhibit().placard, :plain)
  }
}

fn ending(app: App) -> Text {
  stars = List.filled_by(exhibits.size, room => app.award(room)).count(award => award is :in_par)
  """
    The last door opens on the morning. You've escaped from the whole gallery!
    {stars} of its {exhibits.size} rooms were in par. Press n or p to look round again.
    """
}

// The keys that work the camera from where she stands.
fn trolley_keys(scene: Scene) -> List<(Text, Text)> {
  var keys = List<(Text, Text)>()
  if scene.can_grip() {
    keys.push(("g", if scene.is_holding { "let go" } else { "take hold" }))
  }

  if scene.can_turn() { keys.append([("t", "turn the view"), ("T", "turn it back")]) }
  if scene.is_at_trolley() and keys.is_empty() {
    keys.push(("", "This camera is bolted in place."))
  }

  keys
}

// The row of keys is full, so this goes at the right edge, clear of the camera's keys.
fn put_redo_key(edit page: Frame, times: Size) {
  if times == 0 { return }

  runs = key_runs([("i", "redo {times}")])
  page.put_row(columns - tui.row_width(runs), redo_row, runs)
}

fn key_runs(keys: [(Text, Text)]) -> List<Run> {
  keys.flat_map(((key, use)) => [Tone.strong.run(" {key}"), Tone.quiet.run(" {use} ")])
}

fn put_boards(edit page: Frame, scene: Scene) {
  (now, next) = (board.draw_now(scene), board.draw_next(scene))
  left = (columns - now.columns - board_gap - next.columns) / 2
  next_left = left + now.columns + board_gap
  top = title_row + 2 + (outcomes_row - title_row - 2 - now.rows) / 2
  page.put(left, top - 1, "NOW", Tone.quiet.style())
  page.put_frame(left, top, now)
  page.put(next_left, top - 1, "NEXT PICTURE", Tone.quiet.style())
  page.put_frame(next_left, top, next)
}

table wording(outcome: Outcome) -> (Str, Tone) {
  :blocked => ("blocked", :quiet)
  :safe    => ("safe", :good)
  :falls   => ("FALL", :bad)
  :escapes => ("EXIT", :strong)
}

// What each step, or staying put, would do to her.
fn outcomes(scene: Scene) -> List<Run> {
  // **The preview never lies.** Each label is followed by the word for its own move.
  claim result.size == 10
  claim result[0].text == "  ← " and says(result[1], preview.outcome_of(scene, :walk(:left)))
  claim result[2].text == "  ↑ " and says(result[3], preview.outcome_of(scene, :walk(:up)))
  claim result[4].text == "  ↓ " and says(result[5], preview.outcome_of(scene, :walk(:down)))
  claim result[6].text == "  → " and says(result[7], preview.outcome_of(scene, :walk(:right)))
  claim result[8].text == "  stay " and says(result[9], preview.outcome_of(scene, :wait))

  // Working the camera leaves her where she is, so it has the same outcome as a wait.
  step_forecast(scene, :left)
    + step_forecast(scene, :up)
    + step_forecast(scene, :down)
    + step_forecast(scene, :right)
    + labeled("stay", preview.outcome_of(scene, :wait))
}

spec fn says(run: Run, outcome: Outcome) -> Bool {
  match outcome {
    :blocked => run.text == "blocked"
    :safe => run.text == "safe   "
    :falls => run.text == "FALL   "
    :escapes => run.text == "EXIT   "
  }
}

fn step_forecast(scene: Scene, direction: Direction) -> List<Run> {
  labeled(direction.arrow, preview.outcome_of(scene, :walk(direction)))
}

// It's padded so that the row holds still as the outcomes change.
fn labeled(label: Str, outcome: Outcome) -> List<Run> {
  claim result.size == 2 and says(result[1], outcome)

  (word, tone) = wording(outcome)
  [Tone.plain.run("  {label} "), tone.run(word.pad_end(7))]
}

fn legend_runs() -> List<Run> {
  legend.flat_map(((look, name)) => [look.run(), Tone.quiet.run(" {name} ")])
}

pub fn put_centered(edit page: Frame, row: Size, runs: [Run]) {
  page.put_row((page.columns - tui.row_width(runs)) / 2, row, runs)
}
