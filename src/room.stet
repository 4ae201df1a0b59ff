// The parts of a room that never move.
import ./grid { Area, Point }

pub type Tile = wall | floor | display | exit

pub data Room {
  tiles: Map<Point, Tile>,
  width: Size,
  height: Size,
  // The trolley's rail is on the ceiling, so it's in nobody's way, and the camera doesn't see it.
  rail: Set<Point>,
  // Whether the camera can be turned.
  has_swivel: Bool,
}

// Everything beyond the room's plan is wall.
pub fn Room.tile_at(self, place: Point) -> Tile { @tiles.get(place) else :wall }

pub fn Room.display_cells(self) -> List<Point> {
  @tiles.keys().filter(place => @tile_at(place) is :display)
}

// Walls and floor may break into this area.
pub fn Room.display_area(self) -> Area {
  Area.around(@display_cells()) else panic("every room has a display")
}
