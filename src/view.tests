// A Session runs the view with no terminal.

// Returns the text on the screen after these keys are typed.
fn screen_after(keys: Str) -> Text {
  var app = App.new(), session = ui.Session.new((80, 24))
  session.send_keys(keys)
  frame = session.render((edit provider) => with ui.View = edit provider { show(edit app) })
  frame.text()
}

test "the arrows and the letters walk alike" {
  expect screen_after("\x1b[A\x1b[A\x1b[D\x1b[B\x1b[C") == screen_after("wwasd")
  expect screen_after("wwasd").contains("Turn 5")
}

test "a fall is shown" { expect screen_after("wwwddd").contains("><░░░░░░") }

test "the view is marked, and so is the copy of what's in it" {
  expect screen_after("").contains("██  · · · ·       ░░░░░░░░      []")
  expect screen_after("waww ").contains("██  ========      ::::::::      []")
}
