// Draws a scene from above. Each cell is two columns wide, so that it's about square.
import extra/tui { Frame, Style }
import ./furniture { bench_at }
import ./grid { Point }
import ./room { Room }
import ./scene { Image, Scene }

pub const cell_columns = 2

// How a cell is drawn. The glyphs differ enough to play without color.
pub data Look { glyph: Text, ink: u8, paper: u8 }

pub const backdrop: u8 = 233

const blank = Look { glyph: "  ", ink: backdrop, paper: backdrop }
const wall = Look { glyph: "██", ink: 244, paper: 244 }
const floor = Look { glyph: "  ", ink: 180, paper: 238 }
const filmed_floor = Look { glyph: "· ", ink: 117, paper: 24 }
const filmed_display = Look { glyph: "·░", ink: 25, paper: 17 }
const dark_display = Look { glyph: "░░", ink: 236, paper: 16 }
const exit = Look { glyph: "[]", ink: 16, paper: 46 }
const bench = Look { glyph: "==", ink: 223, paper: 94 }
const caretaker = Look { glyph: "@@", ink: 16, paper: 226 }
const fallen_caretaker = Look { glyph: "><", ink: 231, paper: 160 }

// As in real video feedback, the color drifts each time that a picture is copied again.
const generation_colors: [u8] = [51, 213, 118, 215, 147]

pub fn Look.style(self) -> Style {
  Style { color: :numbered(@ink), background: :numbered(@paper), bold: true }
}

pub fn draw_room(scene: Scene) -> Frame {
  var frame = Frame.new((scene.room.width * cell_columns, scene.room.height))
  view = Set.of(scene.room.display_cells().map(cell => scene.camera.source_of(cell)))
  for place, _ in scene.room.tiles {
    look = look_at(scene, place, view.has(place))
    frame.put(place.x * cell_columns, place.y, look.glyph, look.style())
  }

  frame
}

fn look_at(scene: Scene, place: Point, is_filmed: Bool) -> Look {
  if place == scene.caretaker {
    return if scene.status() is :fallen { fallen_caretaker } else { caretaker }
  }

  if bench_at(scene.benches, place) is not none { return bench }
  if scene.picture.get(place) is some(image) { return copy_look(image, generation(scene, place)) }

  match scene.room.tile_at(place) {
    :wall => if is_buried(scene.room, place) { blank } else { wall }
    :floor => if is_filmed { filmed_floor } else { floor }
    :display => if is_filmed { filmed_display } else { dark_display }
    :exit => exit
  }
}

pub fn copy_look(image: Image, generation: Size) -> Look {
  glyph = match image {
    :bench => "::"
    :caretaker => "()"
  }

  Look { glyph, ink: 16, paper: generation_colors[generation % generation_colors.size] }
}

// How many other cells of the display a picture passes through on its way to this one. It's 0 where
// the picture goes round in a loop, and has no beginning.
fn generation(scene: Scene, cell: Point) -> Size {
  var source = scene.camera.source_of(cell)
  for count in 0..scene.room.tiles.size {
    if scene.room.tile_at(source) is not :display { return count }
    if source == cell { break }
    source = scene.camera.source_of(source)
  }

  0
}

// Only the faces of the walls are drawn, and not the masonry behind them.
fn is_buried(room: Room, place: Point) -> Bool {
  [-1, 0, 1].all(dy => [-1, 0, 1].all(dx => {
    room.tile_at(Point { x: place.x + dx, y: place.y + dy }) is :wall
  }))
}
