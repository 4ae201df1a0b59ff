// A player has only the screen. These tests type into the view, and after every key they compare
// what it shows with what the plain model says will happen.
import extra/tui { Frame, Style }
import ./gallery { exhibits }
import ./helpers { escapes }
import ./looks { Look }
import ./model { Cell, Detour, Lit, Model, RoomNumber, detour_keys }
import ./player { Player, cells_of }
import ./preview { Outcome }

table word_for(outcome: Outcome) -> Str {
  :blocked => "blocked"
  :safe    => "safe"
  :falls   => "FALL"
  :escapes => "EXIT"
}

fn expect_forecast(screen: Frame, model: Model) {
  text = screen.text()
  shown =
    text.lines().filter(line => line.contains("  stay ")).map(line => line.words().list().join(" "))
  if model.outcome() is not :safe {
    expect shown.is_empty()
    return
  }

  moves = [("←", 'a'), ("↑", 'w'), ("↓", 's'), ("→", 'd'), ("stay", ' ')]
  expect shown
    == [moves.map(((label, key)) => "{label} {word_for(model.outcome_of(key))}").join(" ")]
}

// The glyphs are written out here, since they're all that a player without color has.
fn drawn(glyph: Str, colors: Look) -> Look { Look { ..colors, glyph } }

fn copy_look(lit: Lit) -> Look {
  drawn(if lit.mark == '@' { "()" } else { "::" }, looks.copy_of(:bench, lit.hops))
}

fn bare_look(model: Model, cell: Cell, is_in_view: Bool) -> Look {
  (unmarked, marked) = if model.benches.has(cell) {
    (drawn("==", looks.bench), drawn("==", looks.filmed_bench))
  } else if model.is_on(cell, "E") {
    (drawn("[]", looks.exit), drawn("[]", looks.exit))
  } else if model.is_on(cell, "~=") {
    (drawn("░░", looks.dark_display), drawn("·░", looks.filmed_display))
  } else if not model.is_on(cell, "#") {
    (drawn("  ", looks.floor), drawn("· ", looks.filmed_floor))
  } else if [-1, 0, 1].all(x => [-1, 0, 1].all(y => model.is_on((cell.0 + x, cell.1 + y), "#"))) {
    (drawn("  ", looks.blank), drawn("  ", looks.blank))
  } else {
    (drawn("██", looks.wall), drawn("▓▓", looks.filmed_wall))
  }

  if is_in_view { marked } else { unmarked }
}

const rail_ink: u8 = 213

// The line of box drawing that has these arms: up counts 1, right 2, down 4 and left 8.
const joints: List<Char> = "││─╰││╭├─╯─┴╮┤┬┼".char_list()

fn rail_look(model: Model, cell: Cell, ground: Look) -> Look {
  arms = [(0, -1, 1), (1, 0, 2), (0, 1, 4), (-1, 0, 8)]
    .filter(((dx, dy, _)) => model.is_on((cell.0 + dx, cell.1 + dy), "C+="))
    .map(arm => arm.2)
  joint = joints[arms.sum()]
  match ground.glyph.char_list()[1] {
    ' ' => Look { ..ground, glyph: "{joint}{if arms.has(2) { "─" } else { " " }}", ink: rail_ink }
    '░' => Look { ..ground, glyph: "{joint}{if arms.has(2) { "╌" } else { "." }}", ink: rail_ink }
    half => drawn("{joint}{half}", ground)
  }
}

fn room_look(model: Model, next: Map<Cell, Lit>, cell: Cell, is_in_view: Bool) -> Look {
  if cell == model.her and model.outcome() is :falls { return drawn("><", looks.fallen) }

  if cell == model.trolley {
    arrow = ["↑", "→", "↓", "←"][model.clockwise_turns % 4]
    if cell != model.her { return drawn("C{arrow}", looks.trolley(:up)) }
    return drawn("@{arrow}", if model.is_holding { looks.trolley(:up) } else { looks.caretaker })
  }

  if cell == model.her { return drawn("@@", looks.caretaker) }

  ground = match (model.picture.get(cell), next.has(cell)) {
    (some(lit), true) => copy_look(lit)
    (some(_), false) => drawn("--", looks.fading)
    (none, true) => drawn("++", looks.arriving)
    (none, false) => bare_look(model, cell, is_in_view)
  }

  if model.is_on(cell, "C+=") { rail_look(model, cell, ground) } else { ground }
}

fn next_look(model: Model, next: Map<Cell, Lit>, cell: Cell) -> Look {
  if cell == model.her {
    is_held = not model.is_on(cell, "~=") or (model.picture.has(cell) and next.has(cell))
    return if is_held { drawn("@@", looks.caretaker) } else { drawn("><", looks.fallen) }
  }

  if next.get(cell) is some(lit) { copy_look(lit) } else { bare_look(model, cell, false) }
}

// What's on the screen below a caption and to its right, as a board's cells.
pub data Board { rows: List<List<(Char, Style)>>, left: Int }

pub fn Board.under(screen: Frame, caption: Str) -> Board {
  lines = screen.text().lines().map(line => copy line)
  row = lines.find_where(line => line.contains(caption)) else panic("{caption} isn't shown")
  Board {
    rows: screen.runs()[row + 1..].map(runs => cells_of(runs)),
    left: lines[row].cut_text(caption).0.char_count(),
  }
}

fn Board.expect_at(self, cell: Cell, look: Look) {
  halves = @rows[cell.1][@left + cell.0 * 2..][..2]
  expect (cell, "{halves[0].0}{halves[1].0}") == (cell, look.glyph)

  style = Style { color: :numbered(look.ink), background: :numbered(look.paper) }
  expect (cell, halves[0].1, halves[1].1) == (cell, style, style)
  expect look.ink != look.paper or look.glyph == "  " or look.glyph == "██"
}

fn expect_boards(screen: Frame, model: Model) {
  (next, in_view) = (model.next_picture(), Set.of(model.sources.values()))
  room = Board.under(screen, "NOW")
  for cell, _ in model.marks {
    room.expect_at(cell, room_look(model, next, cell, in_view.has(cell)))
  }

  // The next picture has a border of one cell, and its rows line up with the room's.
  beside = Board.under(screen, "NEXT PICTURE")
  columns = model.sources.keys().map(cell => cell.0).sorted()
  rows = model.sources.keys().map(cell => cell.1).sorted()
  for y in rows[0] - 1..=rows[rows.size - 1] + 1 {
    for x in columns[0] - 1..=columns[columns.size - 1] + 1 {
      beside.expect_at((x - columns[0] + 1, y), next_look(model, next, (x, y)))
    }
  }
}

// A key for the camera is offered just when it would work.
fn expect_camera_keys(screen: Frame, model: Model) {
  (text, can_grip) = (screen.text(), model.after('g') is not none)
  expect text.contains("g take hold") == (can_grip and not model.is_holding)
  expect text.contains("g let go") == (can_grip and model.is_holding)
  expect text.contains("t turn the view") == (model.after('t') is not none)
}

pub fn expect_shows(screen: Frame, model: Model) {
  expect_camera_keys(screen, model)
  expect_forecast(screen, model)
  expect_boards(screen, model)
}

// She takes back each fall, so that the rest of the keys still do something.
fn watch(room: Size, keys: Str) {
  var player = Player.new(), model = Model(exhibits[room].plan)
  expect_shows(player.press("\r" + "n".repeat(room)), model)
  for key in keys.chars {
    next = model.after(key) else copy model
    expect_shows(player.press("{key}"), next)
    if next.outcome() is :falls { expect_shows(player.press("u"), model) } else { model = next }
  }
}

test "the screen is true on the way out of every room" {
  room = each(0..exhibits.size)
  watch(room, escapes[room])
}

test "the screen is true on any detour" (room: RoomNumber, from: u8, detour: Detour) {
  watch(room, detour_keys(room, from, detour))
}
