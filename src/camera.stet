// Which cell of the room each cell of the display copies.
import ./grid { Point }

pub data Camera {
  // The display's middle cell, and the cell in the middle of the view, which it copies.
  middle: Point,
  aim: Point,
}

pub fn Camera.source_of(self, cell: Point) -> Point {
  Point { x: @aim.x + cell.x - @middle.x, y: @aim.y + cell.y - @middle.y }
}
