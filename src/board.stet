// Draws a scene from above, as it is now and as its display will be next turn. Each cell is two
// columns wide, so that it's about square.
import extra/tui { Frame }
import ./furniture { bench_at }
import ./grid { Area, Point }
import ./looks { Look }
import ./room { Room }
import ./scene { Picture, Scene }

const cell_columns = 2

// The whole room. It also marks the view, and the cells that are about to light up or go dark.
pub fn draw_now(scene: Scene) -> Frame {
  view = Set.of(scene.room.display_cells().map(cell => scene.camera.source_of(cell)))
  next = scene.next_picture()
  whole = Area { left: 0, top: 0, right: scene.room.width - 1, bottom: scene.room.height - 1 }
  draw_area(whole, place => look_now(scene, next, place, view.has(place)))
}

// The next picture, and the cells around the display. Its rows line up with those of `draw_now`.
pub fn draw_next(scene: Scene) -> Frame {
  display = scene.room.display_area()
  next = scene.next_picture()
  strip = Area {
    left: display.left - 1,
    top: 0,
    right: display.right + 1,
    bottom: display.bottom + 1,
  }

  draw_area(strip, place => {
    if place.y < display.top - 1 { looks.blank } else { look_next(scene, next, place) }
  })
}

fn draw_area(area: Area, look_at: fn(Point) -> Look) -> Frame {
  var frame = Frame.new(((area.right - area.left + 1) * cell_columns, area.bottom - area.top + 1))
  for y in area.top..=area.bottom {
    for x in area.left..=area.right {
      look = look_at(Point { x, y })
      frame.put((x - area.left) * cell_columns, y - area.top, look.glyph, look.style())
    }
  }

  frame
}

// A cell's right half says what will become of it, since the rail may cover its left.
spec fn ends_in(look: Look, mark: u8) -> Bool { look.glyph.bytes.last() == mark }

fn look_now(scene: Scene, next: Picture, place: Point, is_filmed: Bool) -> Look {
  proved require next == scene.next_picture()

  // **The preview never lies,** on any cell that she or the trolley doesn't hide.
  claim if place != scene.caretaker and place != scene.camera.trolley {
    (is_lit, will_be_lit) = (scene.picture.has(place), next.has(place))
    ends_in(result, '+') == (will_be_lit and not is_lit)
      and ends_in(result, '-') == (is_lit and not will_be_lit)
      and (ends_in(result, ':') or ends_in(result, ')')) == (is_lit and will_be_lit)
  }

  if place == scene.caretaker { return caretaker_look(scene) }

  if place == scene.camera.trolley { return looks.trolley(scene.camera.facing) }

  ground = ground_look(scene, next, place, is_filmed)
  if not scene.room.rail.has(place) { return ground }
  ground.under_rail(direction => scene.room.rail.has(place.step(direction)))
}

fn ground_look(scene: Scene, next: Picture, place: Point, is_filmed: Bool) -> Look {
  match (scene.picture.get(place), next.has(place)) {
    (some(pixel), true) => looks.copy_of(pixel.image, pixel.generation)
    (some(_), false) => looks.fading
    (none, true) => looks.arriving
    (none, false) => bare_look(scene, place, is_filmed)
  }
}

fn caretaker_look(scene: Scene) -> Look {
  if scene.status() is :fallen { return looks.fallen }
  if scene.is_at_trolley() {
    looks.at_trolley(scene.camera.facing, scene.is_holding)
  } else {
    looks.caretaker
  }
}

fn look_next(scene: Scene, next: Picture, place: Point) -> Look {
  proved require next == scene.next_picture()

  // It shows the picture that a wait would bring, and whether she'd still be standing.
  claim if scene.after(:wait) is some(later) {
    if place == scene.caretaker {
      result.glyph == if later.status() is :fallen { "><" } else { "@@" }
    } else {
      (result.glyph == "::") == (later.picture.get(place)?.image == :bench)
        and (result.glyph == "()") == (later.picture.get(place)?.image == :caretaker)
    }
  }

  claim if place == scene.caretaker and scene.status() is :fallen { result.glyph == "><" }

  if place == scene.caretaker {
    // A cell that lights up after she has dropped through it is too late to hold her.
    is_dropped =
      scene.status() is :fallen or (scene.room.tile_at(place) is :display and not next.has(place))
    return if is_dropped { looks.fallen } else { looks.caretaker }
  }

  pixel = next.get(place) else return bare_look(scene, place, false)
  looks.copy_of(pixel.image, pixel.generation)
}

// A cell without her or a picture on it.
fn bare_look(scene: Scene, place: Point, is_filmed: Bool) -> Look {
  if bench_at(scene.benches, place) is not none {
    return if is_filmed { looks.filmed_bench } else { looks.bench }
  }

  match scene.room.tile_at(place) {
    :wall if is_buried(scene.room, place) => looks.blank
    :wall => if is_filmed { looks.filmed_wall } else { looks.wall }
    :floor => if is_filmed { looks.filmed_floor } else { looks.floor }
    :display => if is_filmed { looks.filmed_display } else { looks.dark_display }
    :exit => looks.exit
  }
}

// Only the faces of the walls are drawn, and not the masonry behind them.
fn is_buried(room: Room, place: Point) -> Bool {
  [-1, 0, 1].all(dy => [-1, 0, 1].all(dx => {
    room.tile_at(Point { x: place.x + dx, y: place.y + dy }) is :wall
  }))
}
