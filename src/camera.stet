// Which cell of the room each cell of the display copies.
import ./grid { Direction, Point, Spin }

// The reach is how far apart the sources of two neighboring cells are.
pub table Lens | reach: Int {
  normal       | 1
  wide         | 2
}

pub data Camera {
  // The display's middle cell, and the cell in the middle of the view, which it copies.
  middle: Point,
  aim: Point,
  // The camera hangs from this place on the ceiling, and looks at a slant.
  trolley: Point,
  // The side of the view that comes out at the top of the picture.
  facing: Direction = :up,
  lens: Lens = :normal,
}

pub fn Camera.source_of(self, cell: Point) -> Point {
  // Going up the picture goes the way that the camera faces, and nothing is mirrored.
  claim result.x
    == @aim.x
      + @lens.reach * (@facing.dx * (@middle.y - cell.y) - @facing.dy * (cell.x - @middle.x))
  claim result.y
    == @aim.y
      + @lens.reach * (@facing.dy * (@middle.y - cell.y) + @facing.dx * (cell.x - @middle.x))

  (across, down) = (cell.x - @middle.x, cell.y - @middle.y)
  (dx, dy) = match @facing {
    :up => (across, down)
    :right => (-down, across)
    :down => (-across, -down)
    :left => (down, -across)
  }

  Point { x: @aim.x + dx * @lens.reach, y: @aim.y + dy * @lens.reach }
}

// The view goes wherever the trolley does.
pub fn Camera.dragged(self, direction: Direction) -> Camera {
  Camera { ..self, aim: @aim.step(direction), trolley: @trolley.step(direction) }
}

// The view turns about its middle.
pub fn Camera.turned(self, spin: Spin) -> Camera { Camera { ..self, facing: @facing.turned(spin) } }

// A picture is never smeared: no cell of the room is copied to two cells at once.
pub proof fn sources_differ(camera: Camera, one: Point, other: Point) {
  require one != other

  claim camera.source_of(one) != camera.source_of(other)
}
