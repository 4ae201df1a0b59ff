// What the view does in terminals of other sizes.
import ./player { Player, screen_after }

test "a terminal that's too small says so, and takes no moves until it's larger" {
  var player = Player.new()
  _ = (player.press("\r"), player.resize(each((79, 24), (80, 23))))
  expect player.press("w").text().contains("Please enlarge")
  expect player.resize((80, 24)).text().contains("Turn 0")
}

test "a screen of any size can be drawn" (columns: u8, rows: u8) {
  size = (Int(columns), Int(rows))
  var player = Player.new(size: size)
  _ = player.press("")
  _ = (player.resize((80, 24)), player.press("\r"), player.resize(size))
}

test "a terminal that's too small takes no key but quit" {
  var player = Player.new()
  _ = (player.press("\r  u"), player.resize(each((79, 24), (80, 23))))
  before = copy player.app
  _ = player.press(each(" ", "u", "i", "r", "n", "p", "h", "?"))
  expect player.app == before and not player.has_quit()
  _ = player.press("qy")
  expect player.has_quit()
}

test "a larger terminal has the whole page in its middle" {
  var player = Player.new(size: (100, 30))
  large = player.press("\rwaww").text()
  for row, line in screen_after("waww").lines() {
    expect large.lines()[row + 3] == if line.is_empty() { "" } else { " ".repeat(10) + line }
  }
}
