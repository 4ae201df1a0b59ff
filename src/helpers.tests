// Builds small scenes, and plays them from a string of the keys that a player would press.
import ./grid { Point }
import ./plan { Plan }
import ./scene { Action, Scene }

// A way out of each room of the gallery.
pub const escapes: List<Text> = [
  "wawwdwdddddddddd",
  "aaaaagwddwwdgddddddddddddd",
  "aaawdsddwdddtwdddddddddd",
  "wawdddwdssdddsddddddddddddd",
  "ssssgsddgwwwwwdwdsddsssdsdsdsdsdsdss",
  "wwgwwdddsssdddddddddddd",
  "ssgsddtwwwwdddsdsddddsdsssssaaawww",
  "wwwwwgss ssdddddddddddddd",
  "wwwaaaaaaasddddwwdddddgdttddsssddwwwwdddssddd",
  "assgddsTdwwwwwwdddddddddddddddddwasasssssssssssaaaaaawwwdd",
]

// A room whose view can't be moved. Its trolley is out of the way, behind the east wall.
pub fn filmed(drawing: Str, shift: (Int, Int)) -> Scene {
  var rows = drawing.lines().map(row => "{row}##")
  rows[0] = "{drawing.lines()[0]}#C"
  Plan { drawing: rows.join("\n"), shift }.opening_scene()
}

pub fn action_of(key: Char) -> Action {
  match key {
    'w' => :walk(:up)
    'a' => :walk(:left)
    's' => :walk(:down)
    'd' => :walk(:right)
    ' ' => :wait
    'g' => :grip
    't' => :turn(:clockwise)
    'T' => :turn(:counterclockwise)
    else => panic("no action has the key {key}")
  }
}

// Every one of the moves has to be possible.
pub fn played(start: Scene, keys: Str) -> Scene {
  var current = copy start
  for key in keys.chars {
    current = current.after(action_of(key)) else panic("{key} is refused on turn {current.turn}")
  }

  current
}

// Tries every way of walking and waiting that leaves the benches and the camera alone.
pub fn can_stroll_out(start: Scene) -> Bool {
  var seen = Set<(Point, List<Point>)>(), pending: List<Scene> = [start]
  while pending.pop() is some(scene) {
    for key in "wasd ".chars {
      next = scene.after(action_of(key)) else continue
      if next.benches != start.benches { continue }
      if next.status() is :escaped { return true }

      state = (next.caretaker, next.picture.keys())
      if not seen.has(state) {
        seen.add(state)
        pending.push(next)
      }
    }
  }

  false
}
