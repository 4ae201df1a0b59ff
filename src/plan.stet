// Builds a room's opening scene from a drawing of it, which has a character for each cell:
//
//     #  wall       .  floor      ~  display      E  exit      @  the caretaker
//     a, b or c  part of the bench with that letter, which is a rectangle
//     C  the trolley      +  its rail, over floor      =  its rail, over the display
//
// The drawings are part of the program, so a mistake in one is a bug, and panics.
import ./camera { Camera, Lens }
import ./grid { Area, Point }
import ./room { Room, Tile }
import ./scene { Scene }

pub data Plan {
  drawing: Text,
  // How far the view starts from the display, to the right and downward.
  shift: (Int, Int),
  has_swivel: Bool = false,
  lens: Lens = :normal,
}

pub fn Plan.opening_scene(self) -> Scene {
  rows = @drawing.lines()
  var marks = Map<Point, u8>(), tiles = Map<Point, Tile>()
  for y, row in rows {
    require_width(row, rows[0].size)
    for x, mark in row.bytes {
      marks[Point { x, y }] = mark
      tiles[Point { x, y }] = tile_under(mark)
    }
  }

  rail = Set.of("C+=".bytes.flat_map(mark => places_of(marks, mark)))
  room = Room { tiles, width: rows[0].size, height: rows.size, rail, has_swivel: @has_swivel }
  benches = "abc".bytes.filter_map(letter => bench_over(places_of(marks, letter)))
  middle = room.display_area().middle()
  aim = Point { x: middle.x + @shift.0, y: middle.y + @shift.1 }
  camera = Camera { middle, aim, trolley: only_place_of(marks, 'C'), lens: @lens }
  Scene.new(room, only_place_of(marks, '@'), benches, camera)
}

fn require_width(row: Str, width: Size) {
  if row.size != width { panic("a plan's rows differ in length") }
}

fn bench_over(places: [Point]) -> Area? {
  bench = try Area.around(places)
  cells = (bench.right - bench.left + 1) * (bench.bottom - bench.top + 1)
  if places.size != cells { panic("a plan has a bench that isn't a rectangle") }
  bench
}

fn tile_under(mark: u8) -> Tile {
  match mark {
    '#' => :wall
    '.' | '@' | 'a'..='c' | 'C' | '+' => :floor
    '~' | '=' => :display
    'E' => :exit
    else => panic("a plan has an unknown mark")
  }
}

fn places_of(marks: Map<Point, u8>, wanted: u8) -> List<Point> {
  marks.keys().filter(place => marks.get(place) == wanted)
}

fn only_place_of(marks: Map<Point, u8>, wanted: u8) -> Point {
  [place] = places_of(marks, wanted) else panic("a plan needs exactly one {Char(wanted)}")
  place
}
