// The state of the interface, and what the player can do to it.
import ./plan { Plan }
import ./scene { Action, Scene }

const first_room = Plan {
  shift: (-7, 0),
  drawing: """
    #################
    #.......C########
    #........~~~~...#
    #........~~~~...E
    #........~~~~...#
    #.aaaa...########
    #........########
    #.....@..########
    #################
    """,
}

pub type App { pub readonly scene: Scene }

pub fn App.new() -> App { App { scene: first_room.opening_scene() } }

pub fn App.act(edit self, action: Action) {
  if @scene.after(action) is some(next) { @scene = next }
}
