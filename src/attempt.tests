import ./helpers { action_of, filmed }

// She can fall to her left, and cross to the exit on her own copy to her right.
fn attempt_after(keys: Str) -> Attempt {
  var attempt = Attempt.new(filmed("~@~~E", (-1, 0)))
  for key in keys.chars {
    match key {
      'u' => attempt.undo()
      'r' => attempt.restart()
      else => attempt.act(action_of(key))
    }
  }

  attempt
}

test "undo takes back a fall, and the picture with it" {
  expect attempt_after(" a").now.status() is :fallen
  expect attempt_after(" au") == attempt_after(" ")
}

test "undo skips moves that were refused, and stops at the start" {
  expect attempt_after("dwwu") == attempt_after("")
  expect attempt_after("duuu") == attempt_after("")
}

test "a restart can be undone, however often it was pressed" {
  expect attempt_after("ddr").now == attempt_after("").now
  expect attempt_after("ddrrru") == attempt_after("dd")
}

test "the best escape is remembered" {
  expect attempt_after("dd").best is none
  expect attempt_after("  ddd").best == 5
  expect attempt_after("  dddrdddr dddu").best == 3
}

test "its steps and its best bring an attempt back" (presses: List<u8>) {
  keys = presses.map(press => "{Char("ddd awgur"[Int(press) % 9])}").join("")
  attempt = attempt_after(keys)
  expect Attempt.replayed(attempt.opening, attempt.steps, attempt.best) == attempt
}

test "a step that can't be taken isn't skipped" {
  opening = attempt_after("").opening
  expect Attempt.replayed(opening, [:act(:wait), :act(:walk(:up))], none) is none
  expect Attempt.replayed(opening, [:restart], none) is none
}
