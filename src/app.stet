// The state of the interface, and what the player can do to it.
import ./attempt { Attempt }
import ./plan { Plan }

const first_room = Plan {
  shift: (-7, 0),
  drawing: """
    #################
    #.......C########
    #........~~~~...#
    #........~~~~...E
    #........~~~~...#
    #.aaaa...########
    #........########
    #.....@..########
    #################
    """,
}

pub data App { attempt: Attempt }

pub fn App.new() -> App { App { attempt: Attempt.new(first_room.opening_scene()) } }
