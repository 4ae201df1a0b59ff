import ./grid { Point }
import ./helpers { action_of, escapes, played }
import ./scene { Scene }

test "every room can be escaped in par" {
  expect escapes.size == exhibits.size
  index = each(0..exhibits.size)
  end = played(exhibits[index].plan.opening_scene(), escapes[index])
  expect end.status() is :escaped and end.turn == exhibits[index].par
}

// Tries every way of walking and waiting that leaves the benches and the camera alone.
fn can_stroll_out(start: Scene) -> Bool {
  var seen = Set<(Point, List<Point>)>(), pending: List<Scene> = [start]
  while pending.pop() is some(scene) {
    for key in "wasd ".chars {
      next = scene.after(action_of(key)) else continue
      if next.benches != start.benches { continue }
      if next.status() is :escaped { return true }

      state = (next.caretaker, next.picture.keys())
      if not seen.has(state) {
        seen.add(state)
        pending.push(next)
      }
    }
  }

  false
}

test "no room can be left by just walking" {
  expect not can_stroll_out(exhibits[each(0..exhibits.size)].plan.opening_scene())

  // The search does find a way, once the first room's bench is in place.
  expect can_stroll_out(played(exhibits[0].plan.opening_scene(), "waw"))
}
