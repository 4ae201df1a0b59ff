// A Session runs the view with no terminal.
import ./helpers
import ./plan { Plan }

// Returns the text on the screen after these keys are typed.
fn screen_after(keys: Str) -> Text {
  var app = App.new(), session = ui.Session.new((80, 24))
  session.send_keys(keys)
  render(edit session, edit app)
}

fn render(edit session: ui.Session, edit app: App) -> Text {
  session.render((edit provider) => with ui.View = edit provider { show(edit app) }).text()
}

test "the arrows and the letters walk alike" {
  expect screen_after("\x1b[A\x1b[A\x1b[D\x1b[B\x1b[C") == screen_after("wwasd")
  expect screen_after("wwasd").contains("Turn 5")
}

test "a fall is shown" { expect screen_after("wwwddd").contains("><░░░░░░") }

test "the view is marked, and so is the copy of what's in it" {
  expect screen_after("").contains("██  · · · ·       ░░░░░░░░      []")
  expect screen_after("waww ").contains("██  ========      ::::::::      []")
}

test "the next picture is shown beside the room, and marked in it" {
  expect screen_after("waww").contains("██  ========      ++++++++      []    ::::::::")

  // She pushes the bench up a row, and her own copy will hold the last cell of its old one.
  pushed = screen_after("waww w")
  expect pushed.contains("██  ========      ++++++++      ██    ::::::::")
  expect pushed.contains("██  · · · @@      ------::      []    ░░░░░░()")
}

test "the next picture shows whether it will hold her where she stands" {
  expect screen_after("wawwdwddd").contains("@@::::::      []    @@::::::")

  // Here she's on a copy of herself, which is about to go.
  scene = helpers.played(helpers.filmed("@~~E", (-1, 0)), "d")
  expect page.of_room(scene).text().contains("@@++[]██C↑    ><()[]")
}

test "each move is marked with what it would do" {
  expect screen_after("wwwdd").contains("← safe     ↑ safe     ↓ safe     → FALL     stay safe")
  expect screen_after("").contains("↓ blocked")
  expect screen_after("wawwdwddddddddd").contains("→ EXIT")
}

test "a terminal that's too small says so, and takes no moves until it's larger" {
  var app = App.new(), session = ui.Session.new(each((79, 24), (80, 23)))
  session.send_keys("w")
  expect render(edit session, edit app).contains("Please enlarge")
  session.resize((80, 24))
  expect render(edit session, edit app).contains("Turn 0")
}

test "a screen of any size can be drawn" (columns: u8, rows: u8) {
  var app = App.new(), session = ui.Session.new((Int(columns), Int(rows)))
  _ = render(edit session, edit app)
}

test "the rail is drawn, and the trolley shows which way the camera faces" {
  plan = Plan { drawing: "@C++~\n...=~", shift: (0, 9), has_swivel: true }
  expect page.of_room(plan.opening_scene()).text().contains("@@C↑──╮ ░░")
  expect page.of_room(plan.opening_scene()).text().contains("      │░░░")
  expect page.of_room(helpers.played(plan.opening_scene(), "dgdt")).text().contains("──@→╮ ░░")
}

test "u and Backspace undo, and r restarts" {
  expect screen_after(each("wwwdddu", "wwwddd\x7f")) == screen_after("wwwdd")
  expect screen_after("wwwdddr") == screen_after("")
}
