// What the view does in terminals of other sizes.
import ./player { Player, screen_after }

test "a terminal that's too small says so, and takes no moves until it's larger" {
  var player = Player.new()
  _ = (player.press("\r"), player.resize(each((79, 24), (80, 23))))
  expect player.press("w").text().contains("Please enlarge")
  expect player.resize((80, 24)).text().contains("Turn 0")
}

test "a screen of any size can be drawn" (columns: u8, rows: u8) {
  size = (Int(columns), Int(rows))
  var player = Player.new(size: size)
  _ = player.press("")
  _ = (player.resize((80, 24)), player.press("\r"), player.resize(size))
}

test "a terminal that's too small takes no key but quit" {
  var player = Player.new()
  _ = (player.press("\r  u"), player.resize(each((79, 24), (80, 23))))
  before = copy player.app
  _ = player.press(each(" ", "u", "i", "r", "n", "p", "h", "?"))
  expect player.app == before and not player.has_quit()
  _ = player.press("qy")
  expect player.has_quit()
}

test "a larger terminal has the whole page in its middle" {
  var player = Player.new(size: (100, 30))
  large = player.press("\rwaww").text()
  for row, line in screen_after("waww").lines() {
    expect large.lines()[row + 3] == if line.is_empty() { "" } else { " ".repeat(10) + line }
  }
}

test "Freeze Frame's hint says where to wait, and waiting there earns a star" {
  expect screen_after("nnnnnnnh").contains("one cell before the rail's end")

  screen = screen_after("nnnnnnnhwwwwwgss ss" + "d".repeat(14))
  expect screen.contains("You're out, in 25 turns.") and screen.contains("· ★ · ·")
}

test "Spiral Staircase's hint says where the bench lies, and following it earns a star" {
  hint = screen_after("ph")
  expect hint.contains("along the top wall, one cell from the left wall")
  expect hint.contains("trolley on the rail's spur") and hint.contains("face left")
  expect screen_after("phassgddsTdwwwwwwdddddddddddddddddwasasssssssssssaaaaaawwwdd")
    .contains("You're out, in 58 turns.")
}

test "Self-Portrait's hint says which row to cross in, and following it earns a star" {
  hint = screen_after("nnnnnh")
  expect hint.contains("in the exit's row")
  expect hint.contains("view one cell to the left of the display") and hint.contains("don't stop")
  expect screen_after("nnnnnhwwgwwdddsssdddddddddddd").contains("You're out, in 23 turns.")
}
