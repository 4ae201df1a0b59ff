// Places and directions on a floor plan, where x grows to the right and y grows downward.

pub data Point { x: Int, y: Int }

pub table Direction | dx: Int | dy: Int | arrow: Str {
  up                | 0       | -1      | "↑"
  right             | 1       | 0       | "→"
  down              | 0       | 1       | "↓"
  left              | -1      | 0       | "←"
}

pub fn Point.step(self, direction: Direction) -> Point {
  Point { x: @x + direction.dx, y: @y + direction.dy }
}
