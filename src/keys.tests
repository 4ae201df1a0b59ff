// Which key does what, in each form that it can arrive in.
import ./gallery { exhibits }
import ./helpers { escapes }
import ./player { Player, screen_after }

test "a key works like its letter in each form that terminals send it" {
  (sent, letter) = each(
    ("\x1b[A", "w"),
    ("\x1bOA", "w"),
    ("\x1b[D", "a"),
    ("\x1bOD", "a"),
    ("\x1b[B", "s"),
    ("\x1bOB", "s"),
    ("\x1b[C", "d"),
    ("\x1bOC", "d"),
    ("\x7f", "u"),
    ("\x08", "u"),
  )

  // She's at the start, standing, fallen, out, holding the trolley, or reading the help.
  before = each("", "w", "wwwddd", escapes[0], "naaaaag", "w?")
  expect screen_after("{before}{sent}") == screen_after("{before}{letter}")
}

test "each of a burst of keys takes its turn" {
  screen = screen_after("\x1b[A\x1b[A\x1b[D\x1b[B\x1b[C")
  expect screen.contains("Turn 5") and screen == screen_after("wwasd")
}

test "every capital but T does what its small letter does" {
  // She's at the title, at the start, standing, able to redo, fallen, out, under a trolley, reading
  // the help, or being asked whether to quit.
  before = each("", "\r", "\rww", "\rwwu", "\rwwwddd", "\r{escapes[0]}", "\rppppss", "\rw?", "\rwq")
  letter = each("abcdefghijklmnopqrsuvwxyz".char_list())
  var small = Player.new(), capital = Player.new()
  expect capital.press("{before}{letter.upper_ascii()}").runs()
    == small.press("{before}{letter}").runs()
  expect capital.app == small.app and capital.has_quit() == small.has_quit()
}

test "the game can be played with Caps Lock on" {
  var player = Player.new()
  out = player.press("\rWAWWDWDDDDDDDDDD").text()
  expect out.contains("You're out, in 16 turns.") and out.contains("★")
  expect player.press("U").text().contains("Turn 15")
  expect player.press("N").text().contains("2. Tracking Shot")
  _ = player.press("Q")
  expect not player.has_quit()
  _ = player.press("Y")
  expect player.has_quit()
}

test "T still turns the view the other way from t" {
  (keys, glyph, turn) = each(("NNDDDW", "@↑", 4), ("NNDDDWT", "@←", 5), ("NNDDDWTt", "@↑", 6))
  expect screen_after(keys).contains(glyph) and screen_after(keys).contains("Turn {turn},")
}

test "a room is as she left it when she comes back" {
  expect screen_after("wawwhnaap") == screen_after("waww")
  expect screen_after("p").contains("{exhibits.size}. ")
}

test "Enter goes on only after an escape, and skips the rooms that are done" {
  expect screen_after("w\r") == screen_after("w")
  expect screen_after(escapes[0]).contains("You're out, in 16 turns.")
  expect screen_after("n{escapes[1]}p{escapes[0]}\r").contains("3. Dutch Angle")
}

test "the game opens on the help, which takes no moves, and ? brings it back" {
  var player = Player.new()
  expect player.press("").text().contains("Press Enter to play.")
  expect screen_after("w?").contains("Press Enter to play.")
  expect screen_after(each("w?wwur?", "w?n\r", "w? ")) == screen_after("w")
}

test "Escape closes the help" { expect screen_after("w?\x1b") == screen_after("w") }
