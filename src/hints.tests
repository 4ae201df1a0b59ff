// Follows each hint as a player might who has only its words. It finds every way of setting the
// room up that fits them, and each has to lead out.
import ./camera { Camera }
import ./furniture { Bench }
import ./gallery { exhibits }
import ./grid { Point }
import ./helpers { action_of, can_stroll_out }
import ./scene { Scene }

// Something that a hint can ask for. A hint that doesn't have the words leaves it open.
table Phrase     | words: Str {
  bench_in_view  | "wholly in the view"
  copy_in_line   | "the copy lines up with the two doorways"
  let_go         | "let go"
  view_turned    | "the view has turned"
  column_in_line | "the column that lines up with the doorways"
  bench_at_edge  | "against the display's edge, in the exit's row"
  far_corner     | "the far corner of its rail"
  overhanging    | "just above the display's top left corner, half overhanging it"
  view_one_left  | "one cell to the left of the display"
  crossing       | "don't stop"
  in_exit_row    | "Cross in the exit's row"
  rail_end       | "the trolley to the end of its rail"
  once_clockwise | "once, clockwise"
  bench_home     | "push the bench home"
  along_top_wall | "along the top wall"
  near_left_wall | "one cell from the left wall"
  on_spur        | "on the rail's spur"
  facing_left    | "face left"
}

fn exit_row(scene: Scene) -> Int {
  scene.room.tiles.keys().filter(place => scene.room.tile_at(place) is :exit)[0].y
}

fn fits(phrase: Phrase, scene: Scene, opening: Scene) -> Bool {
  (camera, her, display) = (scene.camera, scene.caretaker, scene.room.display_area())
  (row, cells) = (exit_row(scene), scene.room.display_cells())
  sources = cells.filter(cell => cell.y == row).map(cell => camera.source_of(cell))
  match phrase {
    :bench_in_view =>
      cells.count(cell => scene.benches[0].has(camera.source_of(cell))) == area(scene.benches[0])
    :copy_in_line => sources.all(source => scene.benches[0].has(source))
    :let_go => not scene.is_holding
    :view_turned => camera.facing is :left | :right
    // She has pushed it only sideways, as it takes to change its column.
    :column_in_line =>
      scene.benches[0].left == sources[0].x and scene.benches[0].top == opening.benches[0].top
    :bench_at_edge => scene.benches[0].right == display.left - 1 and scene.benches[0].top == row
    :far_corner | :rail_end | :on_spur => camera.trolley == scene.room.rail.keys().last()
    :overhanging =>
      scene.benches[0].right == display.left and scene.benches[0].bottom == display.top - 1
    :view_one_left => camera.aim == camera.middle.step(:left)
    :crossing => her.x == display.left - 1 and display.has(her.step(:right))
    :in_exit_row => her.y == row
    :once_clockwise => camera.facing is :right
    :bench_home => scene.room.tile_at(Point { x: her.x, y: scene.benches[0].bottom + 1 }) is :wall
      and her.x == scene.benches[0].left
    :along_top_wall => scene.benches[0].top == 1
    :near_left_wall => scene.benches[0].left == 2
    :facing_left => camera.facing is :left
  }
}

fn area(bench: Bench) -> Int {
  (bench.right - bench.left + 1) * (bench.bottom - bench.top + 1)
}

// Each scene in which she has just done the last of what's asked, in any order and by any way over
// the floor, with the keys that lead to it.
fn setups(opening: Scene, phrases: [Phrase]) -> List<(Text, Scene)> {
  var seen = Set<(Point, List<Bench>, Camera, Bool)>(), found = List<(Text, Scene)>()
  var pending = Deque<(Text, Scene)>()
  pending.push_back(("", opening))
  while pending.pop_front() is some((keys, scene)) {
    for key in "wasdgtT".chars {
      next = scene.after(action_of(key)) else continue
      state = (next.caretaker, next.benches, next.camera, next.is_holding)
      if next.room.tile_at(next.caretaker) is not :floor or seen.has(state) { continue }

      seen.add(state)
      if phrases.all(phrase => fits(phrase, next, opening)) {
        found.push(("{keys}{key}", next))
      } else {
        pending.push_back(("{keys}{key}", next))
      }
    }
  }

  found
}

fn can_walk_straight_out(start: Scene) -> Bool {
  var scene = copy start
  while scene.after(:walk(:right)) is some(next) { scene = next }
  scene.status() is :escaped
}

// Freeze Frame's hint is about when to wait, and Follow Spot's leaves the bench's place for her to
// find. gallery.tests follows those two.
const not_about_places = ["Freeze Frame", "Follow Spot"]

test "every way of setting a room up that fits its hint's words leads out" {
  exhibit = exhibits[each(0..exhibits.size)]
  if not_about_places.has(exhibit.title) { return }

  hint = exhibit.hint.replace("\n", " ")
  phrases = Phrase.all.filter(phrase => hint.contains(phrase.words))
  found = setups(exhibit.plan.opening_scene(), phrases)
  expect not found.is_empty()

  dead_ends = found.filter(((_, scene)) => {
    not if phrases.has(:crossing) { can_walk_straight_out(scene) } else { can_stroll_out(scene) }
  })

  expect (exhibit.title, dead_ends.first()?.0) == (exhibit.title, none)
}
