// Places and directions on a floor plan, where x grows to the right and y grows downward.

pub data Point { x: Int, y: Int }

pub table Direction | dx: Int | dy: Int | arrow: Str {
  up                | 0       | -1      | "↑"
  right             | 1       | 0       | "→"
  down              | 0       | 1       | "↓"
  left              | -1      | 0       | "←"
}

pub type Spin = clockwise | counterclockwise

pub table Direction.turned(self, spin: Spin) -> Direction {
  :up    | :clockwise        => :right
  :right | :clockwise        => :down
  :down  | :clockwise        => :left
  :left  | :clockwise        => :up
  :up    | :counterclockwise => :left
  :right | :counterclockwise => :up
  :down  | :counterclockwise => :right
  :left  | :counterclockwise => :down
}

// With y growing downward, a quarter turn clockwise takes (x, y) to (-y, x).
claim every direction: Direction {
  direction.turned(:clockwise).dx == -direction.dy
    and direction.turned(:clockwise).dy == direction.dx
    and direction.turned(:clockwise).turned(:counterclockwise) == direction
}

pub fn Point.step(self, direction: Direction) -> Point {
  claim match direction {
    :up => result.x == @x and result.y == @y - 1
    :right => result.x == @x + 1 and result.y == @y
    :down => result.x == @x and result.y == @y + 1
    :left => result.x == @x - 1 and result.y == @y
  }

  Point { x: @x + direction.dx, y: @y + direction.dy }
}

// A rectangle of cells, which includes all four of its edges.
pub data Area { left: Int, top: Int, right: Int, bottom: Int } where left <= right and top <= bottom

// The smallest area that has all of these places.
pub fn Area.around(places: [Point]) -> Area? {
  xs = places.map(place => place.x)
  ys = places.map(place => place.y)
  Area { left: try xs.min(), top: try ys.min(), right: try xs.max(), bottom: try ys.max() }
}

pub fn Area.has(self, place: Point) -> Bool {
  @left <= place.x <= @right and @top <= place.y <= @bottom
}

pub fn Area.middle(self) -> Point { Point { x: (@left + @right) / 2, y: (@top + @bottom) / 2 } }

pub fn Area.overlaps(self, other: Area) -> Bool {
  claim every place: Point {
    if @has(place) and other.has(place) { result }
  }

  claim if result {
    corner = Point { x: max(@left, other.left), y: max(@top, other.top) }
    @has(corner) and other.has(corner)
  }

  @left <= other.right and other.left <= @right and @top <= other.bottom and other.top <= @bottom
}

pub fn Area.shifted(self, direction: Direction) -> Area {
  (dx, dy) = (direction.dx, direction.dy)
  Area { left: @left + dx, top: @top + dy, right: @right + dx, bottom: @bottom + dy }
}
