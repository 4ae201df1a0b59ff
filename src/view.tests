import ./gallery { exhibits }
import ./helpers { escapes }
import ./player { Player, screen_after }

test "a terminal that's too small says so, and takes no moves until it's larger" {
  var player = Player.new()
  _ = (player.press("\r"), player.resize(each((79, 24), (80, 23))))
  expect player.press("w").text().contains("Please enlarge")
  expect player.resize((80, 24)).text().contains("Turn 0")
}

test "a screen of any size can be drawn" (columns: u8, rows: u8) {
  size = (Int(columns), Int(rows))
  var player = Player.new(size: size)
  _ = player.press("")
  _ = (player.resize((80, 24)), player.press("\r"), player.resize(size))
}

test "a room is as she left it when she comes back" {
  expect screen_after("wawwhnaap") == screen_after("waww")
  expect screen_after("p").contains("{exhibits.size}. ")
}

test "Enter goes on only after an escape, and skips the rooms that are done" {
  expect screen_after("w\r") == screen_after("w")
  expect screen_after(escapes[0]).contains("You're out, in 16 turns.")
  expect screen_after("n{escapes[1]}p{escapes[0]}\r").contains("3. Dutch Angle")
}

test "the game opens on the help, which takes no moves, and ? brings it back" {
  var player = Player.new()
  expect player.press("").text().contains("Press Enter to play.")
  expect screen_after("w?").contains("Press Enter to play.")
  expect screen_after(each("w?wwur?", "w?n\r", "w? ")) == screen_after("w")
}

test "a terminal that's too small takes no key but quit" {
  var player = Player.new()
  _ = (player.press("\r  u"), player.resize(each((79, 24), (80, 23))))
  before = copy player.app
  _ = player.press(each(" ", "u", "i", "r", "n", "p", "h", "?"))
  expect player.app == before and not player.has_quit()
  _ = player.press("qy")
  expect player.has_quit()
}

test "a larger terminal has the whole page in its middle" {
  var player = Player.new(size: (100, 30))
  large = player.press("\rwaww").text()
  for row, line in screen_after("waww").lines() {
    expect large.lines()[row + 3] == if line.is_empty() { "" } else { " ".repeat(10) + line }
  }
}

test "Escape closes the help" { expect screen_after("w?\x1b") == screen_after("w") }

test "a key works like its letter in each form that terminals send it" {
  (sent, letter) = each(
    ("\x1b[A", "w"),
    ("\x1bOA", "w"),
    ("\x1b[D", "a"),
    ("\x1bOD", "a"),
    ("\x1b[B", "s"),
    ("\x1bOB", "s"),
    ("\x1b[C", "d"),
    ("\x1bOC", "d"),
    ("\x7f", "u"),
    ("\x08", "u"),
  )

  // She's at the start, standing, fallen, out, holding the trolley, or reading the help.
  before = each("", "w", "wwwddd", escapes[0], "naaaaag", "w?")
  expect screen_after("{before}{sent}") == screen_after("{before}{letter}")
}

test "Freeze Frame's hint says where to wait, and waiting there earns a star" {
  expect screen_after("nnnnnnnh").contains("one cell before the rail's end")

  screen = screen_after("nnnnnnnhwwwwwgss ss" + "d".repeat(14))
  expect screen.contains("You're out, in 25 turns.") and screen.contains("· ★ · ·")
}

test "Spiral Staircase's hint says where the bench lies, and following it earns a star" {
  hint = screen_after("ph")
  expect hint.contains("along the top wall, one cell from the left wall")
  expect hint.contains("trolley on the rail's spur") and hint.contains("face left")
  expect screen_after("phassgddsTdwwwwwwdddddddddddddddddwasasssssssssssaaaaaawwwdd")
    .contains("You're out, in 58 turns.")
}

test "Self-Portrait's hint says which row to cross in, and following it earns a star" {
  hint = screen_after("nnnnnh")
  expect hint.contains("in the exit's row")
  expect hint.contains("view one cell to the left of the display") and hint.contains("don't stop")
  expect screen_after("nnnnnhwwgwwdddsssdddddddddddd").contains("You're out, in 23 turns.")
}

test "the game can be played with Caps Lock on" {
  var player = Player.new()
  out = player.press("\rWAWWDWDDDDDDDDDD").text()
  expect out.contains("You're out, in 16 turns.") and out.contains("★")
  expect player.press("U").text().contains("Turn 15")
  expect player.press("N").text().contains("2. Tracking Shot")
  _ = player.press("Q")
  expect not player.has_quit()
  _ = player.press("Y")
  expect player.has_quit()
}

test "T still turns the view the other way from t" {
  (keys, glyph, turn) = each(("NNDDDW", "@↑", 4), ("NNDDDWT", "@←", 5), ("NNDDDWTt", "@↑", 6))
  expect screen_after(keys).contains(glyph) and screen_after(keys).contains("Turn {turn},")
}

test "each of a burst of keys takes its turn" {
  screen = screen_after("\x1b[A\x1b[A\x1b[D\x1b[B\x1b[C")
  expect screen.contains("Turn 5") and screen == screen_after("wwasd")
}
