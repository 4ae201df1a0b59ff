// One moment in a room, and the rules that lead from it to the next.
import ./grid { Direction, Point }
import ./room { Room }

pub type Action = walk(Direction) | wait

pub type Status = standing | fallen | escaped

pub type Scene {
  pub readonly room: Frozen<Room>,
  pub readonly caretaker: Point,
  pub readonly turn: Int = 0,
}
  claim @room.tile_at(@caretaker) is not :wall

pub fn Scene.new(take room: Room, caretaker: Point) -> Scene {
  require room.tile_at(caretaker) is :floor

  Scene { room: Frozen.of(room), caretaker }
}

pub fn Scene.status(self) -> Status {
  match @room.tile_at(@caretaker) {
    :exit => :escaped
    :display => :fallen
    :floor | :wall => :standing
  }
}

// Returns the scene one turn later, or none if she can't do that, in which case no time passes.
pub fn Scene.after(self, action: Action) -> Scene? {
  if @status() is not :standing { return none }

  var next = copy self
  match action {
    :walk(direction) => if not next.walk(direction) { return none }
    :wait => {}
  }

  next.turn += 1
  next
}

fn Scene.walk(edit self, direction: Direction) -> Bool {
  target = @caretaker.step(direction)
  if @room.tile_at(target) is :wall { return false }

  @caretaker = target
  true
}
