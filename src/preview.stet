// What the player is told about the next turn.
import ./scene { Action, Scene }

pub type Outcome = blocked | safe | falls | escapes

pub fn outcome_of(scene: Scene, action: Action) -> Outcome {
  // **The preview never lies.**
  claim (result is :blocked) == (scene.after(action) is none)
  claim if scene.after(action) is some(next) {
    (result is :falls) == (next.status() is :fallen)
      and (result is :escapes) == (next.status() is :escaped)
  }

  // A move that's marked safe ends on the floor, or on a cell that the previewed picture lights.
  claim if result is :safe and scene.after(action) is some(next) {
    scene.room.tile_at(next.caretaker) is :floor or scene.next_picture().has(next.caretaker)
  }

  next = scene.after(action) else return :blocked
  match next.status() {
    :standing => :safe
    :fallen => :falls
    :escaped => :escapes
  }
}

// The screen shows one outcome for all the ways of staying put.
pub proof fn working_the_camera_is_like_waiting(scene: Scene, action: Action) {
  require action is not :walk(_)

  claim outcome_of(scene, action) is :blocked
    or outcome_of(scene, action) == outcome_of(scene, :wait)
}
