// The parts of a room that never move.
import ./grid { Point }

pub type Tile = wall | floor | display | exit

pub data Room { tiles: Map<Point, Tile>, width: Size, height: Size }

// Everything beyond the room's plan is wall.
pub fn Room.tile_at(self, place: Point) -> Tile { @tiles.get(place) else :wall }
