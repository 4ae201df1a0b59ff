// A player has only the screen. These tests type into the view, and after every key they compare
// what it shows with what the plain model says will happen.
import extra/tui { Frame, Style }
import ./app { App }
import ./gallery { exhibits }
import ./helpers { escapes }
import ./legibility { expect_legible }
import ./looks { Look }
import ./model { Cell, Detour, Lit, Model, RoomNumber, detour_keys }
import ./player { Player, cells_of, redos_offered }
import ./preview { Outcome }
import ./progress { Progress }

table word_for(outcome: Outcome) -> Str {
  :blocked => "blocked"
  :safe    => "safe"
  :falls   => "FALL"
  :escapes => "EXIT"
}

fn expect_forecast(screen: Frame, model: Model) {
  text = screen.text()
  shown =
    text.lines().filter(line => line.contains("  stay ")).map(line => line.words().list().join(" "))
  if model.outcome() is not :safe {
    expect shown.is_empty()
    return
  }

  moves = [("←", 'a'), ("↑", 'w'), ("↓", 's'), ("→", 'd'), ("stay", ' ')]
  expect shown
    == [moves.map(((label, key)) => "{label} {word_for(model.outcome_of(key))}").join(" ")]
}

// The glyphs are written out here, since they're all that a player without color has.
fn drawn(glyph: Str, colors: Look) -> Look { Look { ..colors, glyph } }

fn copy_look(lit: Lit) -> Look {
  drawn(if lit.mark == '@' { "()" } else { "::" }, looks.copy_of(:bench, lit.hops))
}

fn bare_look(model: Model, cell: Cell, is_in_view: Bool) -> Look {
  (unmarked, marked) = if model.benches.has(cell) {
    (drawn("==", looks.bench), drawn("==", looks.filmed_bench))
  } else if model.is_on(cell, "E") {
    (drawn("[]", looks.exit), drawn("[]", looks.exit))
  } else if model.is_on(cell, "~=") {
    (drawn("░░", looks.dark_display), drawn("·░", looks.filmed_display))
  } else if not model.is_on(cell, "#") {
    (drawn("  ", looks.floor), drawn("· ", looks.filmed_floor))
  } else if [-1, 0, 1].all(x => [-1, 0, 1].all(y => model.is_on((cell.0 + x, cell.1 + y), "#"))) {
    (drawn("  ", looks.blank), drawn("  ", looks.blank))
  } else {
    (drawn("██", looks.wall), drawn("▓▓", looks.filmed_wall))
  }

  if is_in_view { marked } else { unmarked }
}

const rail_ink: u8 = 213

// The line of box drawing that has these arms: up counts 1, right 2, down 4 and left 8.
const joints: List<Char> = "││─╰││╭├─╯─┴╮┤┬┼".char_list()

fn rail_look(model: Model, cell: Cell, ground: Look) -> Look {
  arms = [(0, -1, 1), (1, 0, 2), (0, 1, 4), (-1, 0, 8)]
    .filter(((dx, dy, _)) => model.is_on((cell.0 + dx, cell.1 + dy), "C+="))
    .map(arm => arm.2)
  joint = joints[arms.sum()]
  match ground.glyph.char_list()[1] {
    ' ' => Look { ..ground, glyph: "{joint}{if arms.has(2) { "─" } else { " " }}", ink: rail_ink }
    '░' => Look { ..ground, glyph: "{joint}{if arms.has(2) { "╌" } else { "." }}", ink: rail_ink }
    half => drawn("{joint}{half}", ground)
  }
}

fn room_look(model: Model, next: Map<Cell, Lit>, cell: Cell, is_in_view: Bool) -> Look {
  if cell == model.her and model.outcome() is :falls { return drawn("><", looks.fallen) }

  if cell == model.trolley {
    arrow = ["↑", "→", "↓", "←"][model.clockwise_turns % 4]
    if cell != model.her { return drawn("C{arrow}", looks.trolley(:up)) }
    return drawn("@{arrow}", if model.is_holding { looks.trolley(:up) } else { looks.caretaker })
  }

  if cell == model.her { return drawn("@@", looks.caretaker) }

  ground = match (model.picture.get(cell), next.has(cell)) {
    (some(lit), true) => copy_look(lit)
    (some(_), false) => drawn("--", looks.fading)
    (none, true) => drawn("++", looks.arriving)
    (none, false) => bare_look(model, cell, is_in_view)
  }

  if model.is_on(cell, "C+=") { rail_look(model, cell, ground) } else { ground }
}

fn next_look(model: Model, next: Map<Cell, Lit>, cell: Cell) -> Look {
  if cell == model.her {
    is_held = not model.is_on(cell, "~=") or (model.picture.has(cell) and next.has(cell))
    return if is_held { drawn("@@", looks.caretaker) } else { drawn("><", looks.fallen) }
  }

  if next.get(cell) is some(lit) { copy_look(lit) } else { bare_look(model, cell, false) }
}

// What's on the screen below a caption and to its right, as a board's cells.
pub data Board { rows: List<List<(Char, Style)>>, left: Int }

pub fn Board.under(screen: Frame, caption: Str) -> Board {
  lines = screen.text().lines().map(line => copy line)
  row = lines.find_where(line => line.contains(caption)) else panic("{caption} isn't shown")
  Board {
    rows: screen.runs()[row + 1..].map(runs => cells_of(runs)),
    left: lines[row].cut_text(caption).0.char_count(),
  }
}

fn Board.expect_at(self, cell: Cell, look: Look) {
  halves = @rows[cell.1][@left + cell.0 * 2..][..2]
  expect (cell, "{halves[0].0}{halves[1].0}") == (cell, look.glyph)

  style = Style { color: :numbered(look.ink), background: :numbered(look.paper) }
  expect (cell, halves[0].1, halves[1].1) == (cell, style, style)
  expect look.ink != look.paper or look.glyph == "  " or look.glyph == "██"
}

fn expect_boards(screen: Frame, model: Model) {
  (next, in_view) = (model.next_picture(), Set.of(model.sources.values()))
  room = Board.under(screen, "NOW")
  for cell, _ in model.marks {
    room.expect_at(cell, room_look(model, next, cell, in_view.has(cell)))
  }

  // The next picture has a border of one cell, and its rows line up with the room's.
  beside = Board.under(screen, "NEXT PICTURE")
  columns = model.sources.keys().map(cell => cell.0).sorted()
  rows = model.sources.keys().map(cell => cell.1).sorted()
  for y in rows[0] - 1..=rows[rows.size - 1] + 1 {
    for x in columns[0] - 1..=columns[columns.size - 1] + 1 {
      beside.expect_at((x - columns[0] + 1, y), next_look(model, next, (x, y)))
    }
  }
}

// A key for the camera is offered just when it would work.
fn expect_camera_keys(screen: Frame, model: Model) {
  (text, can_grip) = (screen.text(), model.after('g') is not none)
  expect text.contains("g take hold") == (can_grip and not model.is_holding)
  expect text.contains("g let go") == (can_grip and model.is_holding)
  expect text.contains("t turn the view") == (model.after('t') is not none)
}

fn expect_shows(screen: Frame, model: Model) {
  expect_camera_keys(screen, model)
  expect_forecast(screen, model)
  expect_boards(screen, model)
}

// She takes back each fall, so that the rest of the keys still do something.
fn watch(room: Size, keys: Str) {
  var player = Player.new(), model = Model(exhibits[room].plan)
  expect_shows(player.press("\r" + "n".repeat(room)), model)
  for key in keys.chars {
    next = model.after(key) else copy model
    expect_shows(player.press("{key}"), next)
    if next.outcome() is :falls { expect_shows(player.press("u"), model) } else { model = next }
  }
}

test "the screen is true on the way out of every room" {
  room = each(0..exhibits.size)
  watch(room, escapes[room])
}

test "the screen is true on any detour" (room: RoomNumber, from: u8, detour: Detour) {
  watch(room, detour_keys(room, from, detour))
}

// A plain model of a whole evening in the gallery. Each room has its scenes so far, with the
// present one last, the scenes that were undone, with the latest undo last, and the turns that each
// escape took.
type Evening {
  histories: List<List<Model>>,
  undone: List<List<Model>>,
  escapes: List<List<Int>>,
  room: Size = 0,
  shows_help: Bool = true,
  shows_hint: Bool = false,
}

fn Evening.new() -> Evening {
  Evening {
    histories: exhibits.map(exhibit => List.filled(1, Model(exhibit.plan))),
    undone: List.filled(exhibits.size, List<Model>()),
    escapes: List.filled(exhibits.size, List<Int>()),
  }
}

fn Evening.now(self) -> read Model { @histories[@room][@histories[@room].size - 1] }

fn Evening.press(edit self, key: Char) {
  if @shows_help {
    @shows_help = key is not '?' | '\r' | ' '
    return
  }

  (now, was_in) = (copy @now(), @room)
  match key {
    '?' => @shows_help = true
    'h' => @shows_hint = not @shows_hint
    'n' => @room = (@room + 1) % 10
    'p' => @room = (@room + 9) % 10
    'u' => if @histories[@room].size > 1 {
      _ = @histories[@room].pop()
      @undone[@room].push(now)
    }
    'i' => if @undone[@room].pop() is some(scene) { @histories[@room].push(scene) }
    'r' => if now.turns_taken > 0 {
      @histories[@room].push(Model(exhibits[@room].plan))
      @undone[@room].clear()
    }
    '\r' => if now.outcome() is :escapes {
      ahead = List.filled_by(10, count => (was_in + count) % 10)
      @room = ahead.first_where(room => @escapes[room].is_empty()) else was_in
    }
    else => if now.after(key) is some(next) {
      if next.outcome() is :escapes { @escapes[@room].push(next.turns_taken) }
      @histories[@room].push(next)
      @undone[@room].clear()
    }
  }

  if @room != was_in { @shows_hint = false }
}

fn Evening.marks(self) -> List<Text> {
  List.filled_by(10, room => {
    is_in_par = @escapes[room].any(turns => turns <= exhibits[room].par)
    if is_in_par { "★" } else if @escapes[room].is_empty() { "·" } else { "✓" }
  })
}

fn Evening.message(self) -> Text {
  exhibit = exhibits[@room]
  match @now().outcome() {
    :falls => "you drop through it"
    :escapes if not @marks().has("·") =>
      "{@marks().count(mark => mark == "★")} of its 10 rooms were in par."
    :escapes => "You're out, in {@now().turns_taken} turns."
    :safe | :blocked => (if @shows_hint { exhibit.hint } else { exhibit.placard }).lines()[0]
  }
}

fn expect_evening(screen: Frame, evening: Evening) {
  text = screen.text()
  expect text.contains("Press Enter to play.") == evening.shows_help
  if evening.shows_help { return }

  (exhibit, now) = (exhibits[evening.room], evening.now())
  marks = evening.marks().join(" ")
  best = if evening.escapes[evening.room].min() is some(turns) { ", best {turns}" } else { "" }
  counts = "Turn {now.turns_taken}, par {exhibit.par}{best}"
  expect text.lines()[0].words().list().join(" ")
    == "{evening.room + 1}. {exhibit.title} {marks} {counts}"
  expect text.contains(evening.message())

  redos = evening.undone[evening.room].size
  expect redos_offered(screen) == if redos == 0 { none } else { redos }

  // Her own room's mark is the highlighted one.
  title = cells_of(screen.runs()[0]).filter(cell => cell.0 is '·' | '✓' | '★')
  expect title.map(cell => cell.1.reverse) == List.filled_by(10, room => room == evening.room)
  expect_shows(screen, now)
}

// The screen is read at the end of each burst of keys.
fn spend_evening(bursts: [Text]) {
  var player = Player.new(), evening = Evening.new()
  for keys in bursts {
    for key in keys.chars { evening.press(key) }
    expect_evening(player.press(keys), evening)
  }
}

const evening_keys = "uuuiirrnp\r\rh?wasd gtT"

type Visit = press(u8) | escape_in_par | escape_late | go_back(u8) | go_forward(u8)
type Visits = List<Visit> where it.size <= 16

fn bursts_for(room: RoomNumber, visits: Visits) -> List<Text> {
  var bursts: List<Text> = ["\r" + "n".repeat(room)], evening = Evening.new()
  for visit in visits {
    for key in bursts[bursts.size - 1].chars { evening.press(key) }
    bursts.push(match visit {
      :press(number) => "{Char(evening_keys[Int(number) % evening_keys.size])}"
      :escape_in_par => "r{escapes[evening.room]}"
      :escape_late => "r {escapes[evening.room]}"
      :go_back(times) => "u".repeat(Int(times) % 20)
      :go_forward(times) => "i".repeat(Int(times) % 20)
    })
  }

  bursts
}

test "undo, redo, restarts, other rooms and the help lose nothing, in any order" (
  room: RoomNumber,
  visits: Visits,
) {
  set_time_limit(120s)
  spend_evening(bursts_for(room, visits))
}

test "a tick becomes a star, and a star outlasts undo, a restart and a slower escape" {
  way = escapes[0]
  spend_evening(["\r", " {way}", "u", "r", way, "u", "r", " {way}", "\r", "p", "uuu", "?", "?"])
}

test "the gallery ends only once every room has been escaped, whichever is left to last" {
  last = each(0, 4, 9)
  var bursts: List<Text> = ["\r"]
  for room, way in escapes {
    bursts.push(if room == last { "n" } else { "{way}n" })
  }

  spend_evening(bursts + ["n".repeat((last + 1) % 10), "\r", " {escapes[last]}", "\r", "u", "n"])
}

test "Enter skips a room that she has escaped from, even if she has restarted it since" {
  spend_evening(["\rn", escapes[1], "r", "p", escapes[0], "\r"])
}

fn Evening.has_something_to_lose(self) -> Bool {
  @marks().any(mark => mark != "·")
    or @histories.any(history => history.size > 1)
    or @undone.any(scenes => not scenes.is_empty())
}

fn asks_to_quit(screen: Frame) -> Bool {
  text = screen.text().words().list().join(" ")
  text.contains("Quit? Your progress will be lost. Press y to quit")
}

// Each key of one byte but Ctrl-C, and then an arrow, Ctrl-arrow, F1, Delete, Shift-Tab, a letter
// that isn't ASCII, and a paste.
const all_keys: List<Text> = List
    .filled_by(128, byte => "{Char(u8(byte))}")
    .filter(key => key != "\x03")
  + ["\x1b[A", "\x1b[1;5C", "\x1bOP", "\x1b[3~", "\x1b[Z", "ý", "\x1b[200~y\x1b[201~"]

// Plays `keys`, and then tries q with each of these answers, in a terminal of this size.
fn expect_careful_quit(keys: Str, size: (Int, Int), answers: [Text]) {
  var player = Player.new(), evening = Evening.new()
  for key in keys.chars { evening.press(key) }
  _ = player.press(keys)
  (screen, app) = (player.resize(size), copy player.app)
  expect not asks_to_quit(screen)
  if not evening.has_something_to_lose() {
    _ = player.press("q")
    expect player.has_quit()
    return
  }

  for answer in answers {
    if answer is "y" | "Y" { continue }

    expect asks_to_quit(player.press("q")) and not player.has_quit()
    expect (answer, player.press(answer).runs()) == (answer, screen.runs())
    expect player.press("y").runs() == screen.runs()
    expect player.app == app and not player.has_quit()
  }

  _ = player.press("qy")
  expect player.has_quit()
}

test "q asks just when there's something to lose, and only y then quits" (
  room: RoomNumber,
  visits: Visits,
  is_too_small: Bool,
  answer: u8,
) {
  set_time_limit(120s)
  size = if is_too_small { (60, 20) } else { (80, 24) }
  expect_careful_quit(bursts_for(room, visits).join(""), size, [
    all_keys[Int(answer) % all_keys.size],
  ])
}

test "on every page, any other key only takes the question away" {
  // She's standing, fallen, out, at the ending, reading a hint, or reading the help, or she could
  // redo.
  keys = each("w", "wwu", "wu", "wwwddd", escapes[0], escapes.join("\r"), "wh", "w?")
  expect_careful_quit("\r{keys}", each((80, 24), (60, 20)), all_keys)
}

test "with something to lose, no single key ends the game" {
  var player = Player.new()
  _ = player.press(each("\rw", "\rw?") + each(all_keys))
  expect not player.has_quit()
}

test "every capital but T does what its small letter does" {
  // She's at the title, at the start, standing, able to redo, fallen, out, under a trolley, reading
  // the help, or being asked whether to quit.
  before = each("", "\r", "\rww", "\rwwu", "\rwwwddd", "\r{escapes[0]}", "\rppppss", "\rw?", "\rwq")
  letter = each("abcdefghijklmnopqrsuvwxyz".char_list())
  var small = Player.new(), capital = Player.new()
  expect capital.press("{before}{letter.upper_ascii()}").runs()
    == small.press("{before}{letter}").runs()
  expect capital.app == small.app and capital.has_quit() == small.has_quit()
}

// The game is stopped, and started again from the bytes of its save.
fn Player.restarted(self) -> Player {
  Player.new(App.resumed(Progress.decode(@app.progress().encode())))
}

test "stopping and starting again changes nothing, however often it's done" (
  room: RoomNumber,
  visits: Visits,
) {
  set_time_limit(120s)
  var steady = Player.new(), stopping = Player.new()
  for keys in bursts_for(room, visits) {
    screen = steady.press(keys).runs()
    expect stopping.press(keys).runs() == screen

    // The game opens on the title page with no hint, so she stops only where Enter leads back.
    if steady.app.shows_help or steady.app.shows_hint { continue }
    stopping = stopping.restarted()
    expect stopping.press("\r").runs() == screen
    expect stopping.app == steady.app
  }
}

test "the game starts again on the title page, with no hint and no question" {
  var player = Player.new()
  screen = player.press("\rnw")
  _ = player.press(each("h", "h?", "hq"))
  player = player.restarted()
  title = player.press("")
  expect title.text().contains("Press Enter to carry on in room 2, Tracking Shot.")
  expect_legible(title)
  expect player.press("\r").runs() == screen.runs()
}
