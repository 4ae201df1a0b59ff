import ./helpers { action_of, filmed }

// She can fall to her left, and cross to the exit on her own copy to her right.
fn attempt_after(keys: Str) -> Attempt {
  var attempt = Attempt.new(filmed("~@~~E", (-1, 0)))
  for key in keys.chars {
    match key {
      'u' => attempt.undo()
      'i' => attempt.redo()
      'r' => attempt.restart()
      else => attempt.act(action_of(key))
    }
  }

  attempt
}

// All of it, apart from what could be redone.
fn Attempt.without_redo(self) -> Attempt {
  Attempt { ..self, scenes: @scenes[..=@done()], steps: @steps[..@done()], undone: 0 }
}

test "undo takes back a fall, and the picture with it" {
  expect attempt_after(" a").now.status() is :fallen
  expect attempt_after(" au").without_redo() == attempt_after(" ")
}

test "undo skips moves that were refused, and stops at the start" {
  expect attempt_after("dwwu").without_redo() == attempt_after("")
  expect attempt_after("duuu").without_redo() == attempt_after("")
}

test "a restart can be undone, however often it was pressed" {
  expect attempt_after("ddr").now == attempt_after("").now
  expect attempt_after("ddrrru").without_redo() == attempt_after("dd")
}

test "the best escape is remembered" {
  expect attempt_after("dd").best is none
  expect attempt_after("  ddd").best == 5
  expect attempt_after("  dddrdddr dddu").best == 3
}

test "redo brings back a move, a fall, an escape and a restart, and then does nothing" {
  keys = each("d", " a", "ddd", "ddr")
  expect attempt_after(keys + each("i", "ui", "uii", "uiui", "uuuuiiii")) == attempt_after(keys)
}

test "a move or a restart ends what could be redone, unless it's refused" {
  expect attempt_after("dddruuud").undone == 0
  expect attempt_after("   uu i") == attempt_after("  ")
  expect attempt_after("dduri") == attempt_after("dr")
  expect attempt_after("dduuwgr") == attempt_after("dduu")
}

fn attempt_from(presses: [u8]) -> Attempt {
  attempt_after(presses.map(press => "{Char("ddd awguuir"[Int(press) % 11])}").join(""))
}

test "as many redos as undos put everything back" (presses: List<u8>, count: u8) {
  before = attempt_from(presses)
  times = Int(count) % (before.done() + 1)
  var attempt = copy before
  for _ in 0..times { attempt.undo() }
  for _ in 0..times { attempt.redo() }
  expect attempt == before
}

test "its steps, its undos and its best bring an attempt back" (presses: List<u8>) {
  attempt = attempt_from(presses)
  expect Attempt.replayed(attempt.opening, attempt.steps, attempt.undone, attempt.best) == attempt
}

test "a step that can't be taken isn't skipped, even if it was undone" {
  opening = attempt_after("").opening
  expect Attempt.replayed(opening, [:act(:wait), :act(:walk(:up))], each(0..=2), none) is none
  expect Attempt.replayed(opening, [:restart], each(0, 1), none) is none
}
