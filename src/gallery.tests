import ./helpers { can_stroll_out, escapes, played }

test "every room can be escaped in par" {
  expect escapes.size == exhibits.size
  index = each(0..exhibits.size)
  end = played(exhibits[index].plan.opening_scene(), escapes[index])
  expect end.status() is :escaped and end.turn == exhibits[index].par
}

test "no room can be left by just walking" {
  expect not can_stroll_out(exhibits[each(0..exhibits.size)].plan.opening_scene())

  // The search does find a way, once the first room's bench is in place.
  expect can_stroll_out(played(exhibits[0].plan.opening_scene(), "waw"))
}
