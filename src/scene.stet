// One moment in a room, and the rules that lead from it to the next.
import ./camera { Camera }
import ./furniture { Bench, bench_at }
import ./grid { Direction, Point, Spin }
import ./room { Room }

// `grip` takes hold of the trolley, or lets go of it.
pub type Action = walk(Direction) | wait | grip | turn(Spin)

pub type Status = standing | fallen | escaped

// What the camera can see. Bare floor, walls and doors film as darkness.
pub type Image = bench | caretaker

// The generation is 0 for a copy of the real thing, 1 for a copy of that copy, and so on.
pub data Pixel { image: Image, generation: Size }

// The lit cells of the display.
pub type Picture = Map<Point, Pixel>

pub type Scene {
  pub readonly room: Frozen<Room>,
  pub readonly caretaker: Point,
  pub readonly benches: List<Bench>,
  pub readonly camera: Camera,
  pub readonly is_holding: Bool = false,
  pub readonly picture: Picture = Map(),
  pub readonly turn: Int = 0,
}
  // **Solid things stay solid.**
  claim @room.tile_at(@caretaker) is not :wall
  claim every bench in @benches { not bench.has(@caretaker) }
  claim every i in 0..@benches.size { furniture.fits(@room, @benches, i, @benches[i]) }
  claim @room.rail.has(@camera.trolley)
  claim not @is_holding or @caretaker == @camera.trolley
  // Nothing but the display is ever lit.
  claim every cell, _ in @picture { @room.tile_at(cell) is :display }

pub fn Scene.new(
  take room: Room,
  caretaker: Point,
  take benches: List<Bench>,
  camera: Camera,
) -> Scene {
  require room.tile_at(caretaker) is :floor and bench_at(benches, caretaker) is none
  require every i in 0..benches.size { furniture.fits(room, benches, i, benches[i]) }
  require room.rail.has(camera.trolley)

  claim result.turn == 0 and result.status() is :standing and result.picture.is_empty()

  Scene { room: Frozen.of(room), caretaker, benches, camera }
}

pub fn Scene.status(self) -> Status {
  // **I fall only through a dark display,** and a dark display never holds me.
  claim (result is :fallen)
    == (@room.tile_at(@caretaker) is :display and not @picture.has(@caretaker))
  claim (result is :escaped) == (@room.tile_at(@caretaker) is :exit)

  match @room.tile_at(@caretaker) {
    :exit => :escaped
    :display => if @picture.has(@caretaker) { :standing } else { :fallen }
    :floor | :wall => :standing
  }
}

// What's uppermost in a cell, as seen from the ceiling.
pub fn Scene.seen_at(self, place: Point) -> Image? {
  claim if place == @caretaker { result == :caretaker }
  claim if @benches.any(bench => bench.has(place)) { result == :bench }
  claim place == @caretaker
    or @benches.any(bench => bench.has(place))
    or result == @picture.get(place)?.image

  if place == @caretaker { return :caretaker }
  if bench_at(@benches, place) is not none { return :bench }
  @picture.get(place)?.image
}

// The generation of a copy of what's seen in this cell.
fn Scene.generation_from(self, place: Point) -> Size {
  if place != @caretaker and @picture.get(place) is some(pixel) { pixel.generation + 1 } else { 0 }
}

// What the camera is filming now, which the display shows next turn.
pub fn Scene.next_picture(self) -> Picture {
  // **The copy is exact.**
  claim every cell: Point {
    result.get(cell)?.image
      == if @room.tile_at(cell) is :display { @seen_at(@camera.source_of(cell)) } else { none }
  }

  var picture = Picture()
  for cell, tile in @room.tiles {
    if tile is not :display { continue }

    source = @camera.source_of(cell)
    if @seen_at(source) is some(image) {
      picture[cell] = Pixel { image, generation: @generation_from(source) }
    }
  }

  picture
}

pub fn Scene.is_at_trolley(self) -> Bool { @caretaker == @camera.trolley }

// A trolley with no rail to run on is bolted in place.
pub fn Scene.can_grip(self) -> Bool { @is_at_trolley() and @room.rail.size > 1 }

pub fn Scene.can_turn(self) -> Bool { @is_at_trolley() and @room.has_swivel }

// Returns the scene one turn later, or none if she can't do that, in which case no time passes.
pub fn Scene.after(self, action: Action) -> Scene? {
  claim if result is some(next) { next.picture == @next_picture() and next.turn == @turn + 1 }
  claim if result is some(next) { identical(next.room, @room) }

  // A fall or an escape stops the room.
  claim if @status() is not :standing { result is none }

  // While she's standing, she can always wait, and step onto any cell that has no wall or bench.
  claim if @status() is :standing and action is :wait { result is not none }
  claim if @status() is :standing
      and action is :walk(direction)
      and is_open(self, @caretaker.step(direction)) {
    result is some(next) and next.caretaker == @caretaker.step(direction)
  }

  // A step takes her just one cell, and nothing else moves her.
  claim if result is some(next) {
    next.caretaker
      == if action is :walk(direction) { @caretaker.step(direction) } else { @caretaker }
  }

  // She can work the camera just when she's under its trolley, and it has a rail or a swivel.
  claim if @status() is :standing and action is :grip {
    (result is not none) == (@caretaker == @camera.trolley and @room.rail.size > 1)
  }

  claim if @status() is :standing and action is :turn(_) {
    (result is not none) == (@caretaker == @camera.trolley and @room.has_swivel)
  }

  // She holds the trolley from when she takes it until she lets go, or leaves its rail.
  claim if result is some(next) {
    next.is_holding
      == if action is :grip {
        not @is_holding
      } else {
        @is_holding and @room.rail.has(next.caretaker)
      }
  }

  // Only dragging and turning change the camera.
  claim if result is some(next) {
    match action {
      :walk(direction) if next.is_holding => was_dragged(@camera, next.camera, direction)
      :turn(spin) => next.camera == Camera { ..@camera, facing: @camera.facing.turned(spin) }
      else => next.camera == @camera
    }
  }

  // No bench is lost or broken. One that she walks into slides whole the way that she walks, and
  // the others stay where they were.
  claim if result is some(next) {
    next.benches.size == @benches.size and every i in 0..@benches.size {
      if action is :walk(direction) and @benches[i].has(next.caretaker) {
        has_slid(@benches[i], next.benches[i], direction)
      } else {
        next.benches[i] == @benches[i]
      }
    }
  }

  // A push succeeds just when there's room for the bench.
  claim if @status() is :standing and action is :walk(direction) {
    every i in 0..@benches.size {
      if @benches[i].has(@caretaker.step(direction)) {
        (result is not none) == has_room(self, i, direction)
      }
    }
  }

  if @status() is not :standing { return none }

  var next = copy self
  match action {
    :walk(direction) => if not next.walk(direction) { return none }
    :wait => {}
    :grip => if @can_grip() { next.is_holding = not @is_holding } else { return none }
    :turn(spin) => if @can_turn() { next.camera = @camera.turned(spin) } else { return none }
  }

  next.picture = @next_picture()
  next.turn += 1
  next
}

fn Scene.walk(edit self, direction: Direction) -> Bool {
  target = @caretaker.step(direction)
  if @room.tile_at(target) is :wall { return false }

  if bench_at(@benches, target) is some(index) {
    pushed = @benches[index].shifted(direction)
    if not furniture.fits(@room, @benches, index, pushed) { return false }
    @benches[index] = pushed
  }

  // She lets go of the trolley when she walks off its rail.
  @is_holding = @is_holding and @room.rail.has(target)
  if @is_holding { @camera = @camera.dragged(direction) }
  @caretaker = target
  true
}

spec fn is_open(scene: Scene, place: Point) -> Bool {
  scene.room.tile_at(place) is not :wall and every bench in scene.benches { not bench.has(place) }
}

// Every cell that the bench would cover is floor, and has no other bench on it.
spec fn has_room(scene: Scene, index: Int, direction: Direction) -> Bool {
  0 <= index < scene.benches.size and every place: Point {
    bench = scene.benches[index]
    if bench.left <= place.x - direction.dx <= bench.right
        and bench.top <= place.y - direction.dy <= bench.bottom {
      scene.room.tile_at(place) is :floor and every other in 0..scene.benches.size {
        other == index or not scene.benches[other].has(place)
      }
    }
  }
}

spec fn was_dragged(from: Camera, to: Camera, direction: Direction) -> Bool {
  to.trolley.x - from.trolley.x == direction.dx == to.aim.x - from.aim.x
    and to.trolley.y - from.trolley.y == direction.dy == to.aim.y - from.aim.y
    and to == Camera { ..from, aim: to.aim, trolley: to.trolley }
}

spec fn has_slid(from: Bench, to: Bench, direction: Direction) -> Bool {
  to.left - from.left == direction.dx == to.right - from.right
    and to.top - from.top == direction.dy == to.bottom - from.bottom
}

// The harm that `furniture.fits` is there to prevent, stated without it.
pub proof fn benches_are_apart_and_on_the_floor(scene: Scene, place: Point, i: Size, j: Size) {
  require i < scene.benches.size, j < scene.benches.size, scene.benches[i].has(place)

  claim scene.room.tile_at(place) is :floor
  claim i == j or not scene.benches[j].has(place)
}

// What she sees of the camera's rules, cell by cell: the whole view moves just as far as the
// trolley does, unless she turns it. Then it swings a quarter of the way round its middle.
pub proof fn the_view_follows_the_trolley(scene: Scene, action: Action, cell: Point) {
  claim if scene.after(action) is some(next) {
    (was, now) = (scene.camera.source_of(cell), next.camera.source_of(cell))
    (aim, from, to) = (scene.camera.aim, scene.camera.trolley, next.camera.trolley)
    match action {
      :turn(:clockwise) => now.x - aim.x == aim.y - was.y and now.y - aim.y == was.x - aim.x
      :turn(:counterclockwise) => now.x - aim.x == was.y - aim.y and now.y - aim.y == aim.x - was.x
      else => now.x - was.x == to.x - from.x and now.y - was.y == to.y - from.y
    }
  }
}
