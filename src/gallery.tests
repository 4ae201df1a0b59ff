import ./helpers { escapes, played }

test "every room can be escaped in par" {
  expect escapes.size == exhibits.size
  index = each(0..exhibits.size)
  end = played(exhibits[index].plan.opening_scene(), escapes[index])
  expect end.status() is :escaped and end.turn == exhibits[index].par
}
