import ./grid { Direction }
import ./helpers { can_stroll_out, escapes, played }
import ./scene { Scene }

test "every room can be escaped in par" {
  expect escapes.size == exhibits.size
  index = each(0..exhibits.size)
  end = played(exhibits[index].plan.opening_scene(), escapes[index])
  expect end.status() is :escaped and end.turn == exhibits[index].par
}

test "no room can be left by just walking" {
  expect not can_stroll_out(exhibits[each(0..exhibits.size)].plan.opening_scene())

  // The search does find a way, once the first room's bench is in place.
  expect can_stroll_out(played(exhibits[0].plan.opening_scene(), "waw"))
}

// For each room, the moves that do what its hint says, and leave her only to walk out. There's more
// than one set if the hint leaves a choice of the bench's row, or of the way to turn.
const hinted_moves: List<List<Text>> = [
  ["waw", "waww", "wawww"],
  ["aaaaagwddwwdg"],
  ["aaawdsddwdddt", "aaawdddsddwdT"],
  ["wawdddwdss"],
  ["ssssgsddgwwwwwdwds"],
  ["wwgwwddd"],
  ["ssgsddtwwwwddds", "ssgsddTwwwwddds"],
  ["wwwwwgssss"],
  ["wwwaaaaaaasddddwwdddddgdtt", "wwwaaaaaaasddddwwdddddgdTT"],
  ["assgddsTdwwwwwwdddddddddddddddddwa", "assgddstttdwwwwwwdddddddddddddddddwa"],
]

// A hint that names no place to wait leaves her free to wait anywhere.
fn lets_her_wait(hint: Str, scene: Scene) -> Bool {
  if not hint.contains("one cell before the rail's end") { return true }

  end = scene.room.rail.keys().last()
  scene.is_holding and Direction.all.any(direction => scene.caretaker.step(direction) == end)
}

// Every way of making those moves that the hint's words allow, with one wait or none.
fn ways_to_follow(room: Size) -> List<Text> {
  (hint, opening) = (exhibits[room].hint.lower_ascii(), exhibits[room].plan.opening_scene())
  var ways = List<Text>()
  for moves in hinted_moves[room] {
    if hint.contains(" clockwise") and moves.has('T') { continue }

    if not hint.contains("wait") { ways.push(moves) }
    for at in 0..=moves.size {
      if lets_her_wait(hint, played(opening, moves[..at])) {
        ways.push("{moves[..at]} {moves[at..]}")
      }
    }
  }

  ways
}

test "every hint leads out, however its words are followed" {
  room = each(0..exhibits.size)
  (ways, opening) = (ways_to_follow(room), exhibits[room].plan.opening_scene())
  expect not ways.is_empty()
  expect ways.filter(keys => not can_stroll_out(played(opening, keys))) == []
}
