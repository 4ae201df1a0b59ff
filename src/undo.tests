// Undo, redo and restarting a room, as the player sees them.
import extra/tui { Frame }
import ./legibility { expect_legible }
import ./player { Player, cells_of, redos_offered, screen_after }

// Types the keys, and expects this turn, and this count of redos if any.
fn Player.reach(edit self, keys: Str, turn: Int, redos: Int? = none) -> Frame {
  screen = @press(keys)
  expect screen.text().contains("Turn {turn},") and redos_offered(screen) == redos
  screen
}

// The text that's on the second screen and not on the first. It may cover only blank cells.
fn text_added(before: Frame, after: Frame) -> Text {
  var added = ""
  for y, row in after.runs() {
    was = cells_of(before.runs()[y])
    for x, cell in cells_of(row) {
      if cell == was[x] { continue }
      expect was[x].0 == ' '
      added.push_char(cell.0)
    }
  }

  added.trim()
}

test "u takes back a fall, and leaves only the offer to redo it" {
  var player = Player.new()
  before = player.press("\rwwwdd")
  expect text_added(before, player.press("du")) == "i redo 1"
}

test "r restarts the room" { expect screen_after("wwwdddr") == screen_after("") }

test "i takes back each undo, and then does nothing" {
  var player = Player.new()
  before = player.reach("\rwaww", 4)
  _ = player.reach("uuu", 1, redos: 3)
  _ = player.reach("i", 2, redos: 2)
  expect player.reach("ii", 4).runs() == before.runs()
  expect player.press("i").runs() == before.runs()
  _ = player.reach("u", 3, redos: 1)
}

test "i brings back a fall and a restart" {
  var player = Player.new()
  expect player.reach("\rddwwwd", 6).text().contains("you drop through it")
  expect player.reach("ruu", 5, redos: 2).text().contains("stay safe")
  fall = player.reach("i", 6, redos: 1)
  expect fall.text().contains("you drop through it")
  _ = player.reach("i", 0)
  expect player.press("u").runs() == fall.runs()
}

test "a new move ends what could be redone, even if it's the one that was undone" {
  var player = Player.new()
  screen = player.reach("\rwawuua", 2)
  expect player.press("i").runs() == screen.runs()
}

test "a restart ends what could be redone" {
  var player = Player.new()
  _ = player.reach("\rwawuur", 0)
  _ = player.reach("u", 1, redos: 1)
}

test "a blocked move, r on turn 0, a hint and the help leave what could be redone" {
  var player = Player.new()
  _ = player.reach("\rwu", 0, redos: 1)
  expect player.reach("grh?i?", 0, redos: 1).text().contains("Walk into the bench to push it.")
  _ = player.reach("I", 1)
}

test "each room has its own moves to redo" {
  var player = Player.new()
  expect player.reach("\rwawuun", 0).text().contains("2. Tracking Shot")
  _ = player.reach("aau", 1, redos: 1)
  expect player.reach("p", 1, redos: 2).text().contains("1. Closed Circuit")
  _ = player.reach("ii", 3)
  expect player.reach("ni", 2).text().contains("2. Tracking Shot")
}

test "i brings back an escape, with the same star and best" {
  var player = Player.new()
  top = player.reach("\rwawwdwdddddddddd" + "u".repeat(16), 0, redos: 16).text()
  expect top.contains("★ ·") and top.contains("Turn 0, par 16, best 16")
  out = player.reach("i".repeat(16), 16).text()
  expect out.contains("You're out, in 16 turns.")
  expect out.contains("★ ·") and out.contains("par 16, best 16")
  expect player.press("\r").text().contains("2. Tracking Shot")
}

test "redo is offered beside the camera's keys, and brings back a turn of the view" {
  var player = Player.new()
  text = player.reach("\rnnaaawdsddwdddtu", 12, redos: 1).text()
  expect ["@↑", "stay safe", "t turn the view", "T turn it back"].all(part => text.contains(part))
  expect player.reach("i", 13).text().contains("@→")
  expect player.press("wdddddddddd").text().contains("You're out, in 24 turns.")
}

test "the offer to redo covers only blank cells, and moves nothing" {
  // She's at a bolted camera, holding one that swivels, or in the tallest room with its hint.
  keys = each("wwwwwwdd", "ppwwwwddg", "ph")
  var plain = Player.new(), offered = Player.new()
  _ = (plain.press("\r{keys}"), offered.press("\r{keys}"))
  for _ in 0..1000 { offered.app.act(:wait) }
  for _ in 0..1000 { offered.app.undo() }

  after = offered.press("")
  expect text_added(plain.press(""), after) == "i redo 1000"
  expect_legible(after)
}
