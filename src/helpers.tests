// Plays scenes from a string of the keys that a player would press.
import ./scene { Action, Scene }

pub fn action_of(key: Char) -> Action {
  match key {
    'w' => :walk(:up)
    'a' => :walk(:left)
    's' => :walk(:down)
    'd' => :walk(:right)
    ' ' => :wait
    else => panic("no action has the key {key}")
  }
}

// Every one of the moves has to be possible.
pub fn played(start: Scene, keys: Str) -> Scene {
  var current = copy start
  for key in keys.chars {
    current = current.after(action_of(key)) else panic("{key} is refused on turn {current.turn}")
  }

  current
}
