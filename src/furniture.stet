// Benches, and where they can stand.
import ./grid { Area, Point }
import ./room { Room }

pub type Bench = Area

pub fn bench_at(benches: [Bench], place: Point) -> Size? {
  benches.find_where(bench => bench.has(place))
}

// Whether `bench` could be the one at `index`: it's all on the floor, and clear of the others.
pub fn fits(room: Room, benches: [Bench], index: Size, bench: Bench) -> Bool {
  is_on_floor(room, bench)
    and every other in 0..benches.size { other == index or not benches[other].overlaps(bench) }
}

fn is_on_floor(room: Room, bench: Bench) -> Bool {
  every y in bench.top..=bench.bottom {
    every x in bench.left..=bench.right { room.tile_at(Point { x, y }) is :floor }
  }
}
