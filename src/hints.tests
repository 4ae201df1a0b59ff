// Follows each hint as a player might who has only its words. One test varies where she puts the
// bench and the camera, another where she waits, and a third reads the hint on the screen.
import ./camera { Camera }
import ./furniture { Bench }
import ./gallery { exhibits }
import ./grid { Direction, Point }
import ./helpers { action_of, can_stroll_out, played }
import ./player { Player }
import ./scene { Scene }

// Something that a hint can ask for. A hint that doesn't have the words leaves it open.
table Phrase     | words: Str {
  bench_in_view  | "wholly in the view"
  copy_in_line   | "the copy lines up with the two doorways"
  let_go         | "let go"
  view_turned    | "the view has turned"
  column_in_line | "the column that lines up with the doorways"
  bench_at_edge  | "against the display's edge, in the exit's row"
  far_corner     | "the far corner of its rail"
  overhanging    | "just above the display's top left corner, half overhanging it"
  view_one_left  | "one cell to the left of the display"
  crossing       | "don't stop"
  in_exit_row    | "Cross in the exit's row"
  rail_end       | "the trolley to the end of its rail"
  once_clockwise | "once, clockwise"
  wait_near_end  | "wait a turn one cell before the rail's end"
  bench_home     | "push the bench home"
  along_top_wall | "along the top wall"
  near_left_wall | "one cell from the left wall"
  on_spur        | "on the rail's spur"
  facing_left    | "face left"
}

fn phrases_in(hint: Str) -> List<Phrase> {
  one_line = hint.replace("\n", " ")
  Phrase.all.filter(phrase => one_line.contains(phrase.words))
}

// The place that a hint calls a rail's end, far corner or spur. Each of those rails is drawn so
// that this is the rightmost cell of its lowest row. One that isn't needs a rule of its own.
fn named_rail_cell(scene: Scene) -> Point {
  scene.room.rail.keys().max_by(cell => (cell.y, cell.x)) else panic("the trolley is on its rail")
}

fn exit_row(scene: Scene) -> Int {
  scene.room.tiles.keys().filter(place => scene.room.tile_at(place) is :exit)[0].y
}

fn fits(phrase: Phrase, scene: Scene, opening: Scene) -> Bool {
  (camera, her, display) = (scene.camera, scene.caretaker, scene.room.display_area())
  (row, cells) = (exit_row(scene), scene.room.display_cells())
  sources = cells.filter(cell => cell.y == row).map(cell => camera.source_of(cell))
  match phrase {
    :bench_in_view =>
      cells.count(cell => scene.benches[0].has(camera.source_of(cell))) == area(scene.benches[0])
    :copy_in_line => sources.all(source => scene.benches[0].has(source))
    :let_go => not scene.is_holding
    :view_turned => camera.facing is :left | :right
    // She has pushed it only sideways, as it takes to change its column.
    :column_in_line =>
      scene.benches[0].left == sources[0].x and scene.benches[0].top == opening.benches[0].top
    :bench_at_edge => scene.benches[0].right == display.left - 1 and scene.benches[0].top == row
    :far_corner | :rail_end | :on_spur => camera.trolley == named_rail_cell(scene)
    :overhanging =>
      scene.benches[0].right == display.left and scene.benches[0].bottom == display.top - 1
    :view_one_left => camera.aim == camera.middle.step(:left)
    :crossing => her.x == display.left - 1 and display.has(her.step(:right))
    :in_exit_row => her.y == row
    :once_clockwise => camera.facing is :right
    :wait_near_end =>
      scene.is_holding and Direction.all.any(way => her.step(way) == named_rail_cell(scene))
    :bench_home => scene.room.tile_at(Point { x: her.x, y: scene.benches[0].bottom + 1 }) is :wall
      and her.x == scene.benches[0].left
    :along_top_wall => scene.benches[0].top == 1
    :near_left_wall => scene.benches[0].left == 2
    :facing_left => camera.facing is :left
  }
}

fn area(bench: Bench) -> Int {
  (bench.right - bench.left + 1) * (bench.bottom - bench.top + 1)
}

// Each scene in which she has just done the last of what's asked, in any order and by any way over
// the floor, with the keys that lead to it.
fn setups(opening: Scene, phrases: [Phrase]) -> List<(Text, Scene)> {
  var seen = Set<(Point, List<Bench>, Camera, Bool)>(), found = List<(Text, Scene)>()
  var pending = Deque<(Text, Scene)>()
  pending.push_back(("", opening))
  while pending.pop_front() is some((keys, scene)) {
    for key in "wasdgtT".chars {
      next = scene.after(action_of(key)) else continue
      state = (next.caretaker, next.benches, next.camera, next.is_holding)
      if next.room.tile_at(next.caretaker) is not :floor or seen.has(state) { continue }

      seen.add(state)
      if phrases.all(phrase => fits(phrase, next, opening)) {
        found.push(("{keys}{key}", next))
      } else {
        pending.push_back(("{keys}{key}", next))
      }
    }
  }

  found
}

fn can_walk_straight_out(start: Scene) -> Bool {
  var scene = copy start
  while scene.after(:walk(:right)) is some(next) { scene = next }
  scene.status() is :escaped
}

// Freeze Frame's hint is about when to wait, and Follow Spot's leaves the bench's place for her to
// find. Their moves are written out below, with the other rooms'.
const not_about_places = ["Freeze Frame", "Follow Spot"]

test "wherever a hint's words let her put the bench and the camera, she can walk out" {
  exhibit = exhibits[each(0..exhibits.size)]
  if not_about_places.has(exhibit.title) { return }

  phrases = phrases_in(exhibit.hint)
  found = setups(exhibit.plan.opening_scene(), phrases)
  expect not found.is_empty()

  dead_ends = found.filter(((_, scene)) => {
    not if phrases.has(:crossing) { can_walk_straight_out(scene) } else { can_stroll_out(scene) }
  })

  expect (exhibit.title, dead_ends.first()?.0) == (exhibit.title, none)
}

// For each room, the moves that do what its hint says, and leave her only to walk out. There's more
// than one set if the hint leaves a choice of the bench's row, or of the way to turn.
const hinted_moves: List<List<Text>> = [
  ["waw", "waww", "wawww"],
  ["aaaaagwddwwdg"],
  ["aaawdsddwdddt", "aaawdddsddwdT"],
  ["wawdddwdss"],
  ["ssssgsddgwwwwwdwds"],
  ["wwgwwddd"],
  ["ssgsddtwwwwddds", "ssgsddTwwwwddds"],
  ["wwwwwgssss"],
  ["wwwaaaaaaasddddwwdddddgdtt", "wwwaaaaaaasddddwwdddddgdTT"],
  ["assgddsTdwwwwwwdddddddddddddddddwa", "assgddstttdwwwwwwdddddddddddddddddwa"],
]

// Those moves with one wait, at each place that the hint allows, and with none unless it asks for
// one. A hint that names no place to wait leaves her free to wait anywhere.
fn ways_to_follow(room: Size) -> List<Text> {
  (phrases, opening) = (phrases_in(exhibits[room].hint), exhibits[room].plan.opening_scene())
  may_wait_anywhere = not phrases.has(:wait_near_end)
  var ways = List<Text>()
  for moves in hinted_moves[room] {
    if phrases.has(:once_clockwise) and moves.has('T') { continue }

    if may_wait_anywhere { ways.push(moves) }
    for at in 0..=moves.size {
      if may_wait_anywhere or fits(:wait_near_end, played(opening, moves[..at]), opening) {
        ways.push("{moves[..at]} {moves[at..]}")
      }
    }
  }

  ways
}

test "each hint's written-out moves lead out, wherever its words let her wait" {
  room = each(0..exhibits.size)
  (ways, opening) = (ways_to_follow(room), exhibits[room].plan.opening_scene())
  expect not ways.is_empty()
  expect ways.filter(keys => not can_stroll_out(played(opening, keys))) == []
}

test "a hint that has to be exact shows its details, and following them earns a star" {
  (room, details, moves, turns): (Size, List<Text>, Text, Int) = each(
    (
      5,
      ["view one cell to the left of the display", "in the exit's row", "don't stop"],
      "wwgwwdddsssdddddddddddd",
      23,
    ),
    (7, ["one cell before the rail's end"], "wwwwwgss ss" + "d".repeat(14), 25),
    (
      9,
      [
        "along the top wall, one cell from the left wall",
        "trolley on the rail's spur",
        "face left",
      ],
      "assgddsTdwwwwwwdddddddddddddddddwasasssssssssssaaaaaawwwdd",
      58,
    ),
  )
  var player = Player.new()
  hint = player.press("\r" + "n".repeat(room) + "h").text()
  expect details.all(words => hint.contains(words))

  out = player.press(moves).text()
  expect out.contains("You're out, in {turns} turns.") and out.contains("· ".repeat(room) + "★")
}
