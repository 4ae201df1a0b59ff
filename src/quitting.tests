// When q asks, and what each answer does. Nothing is saved here, so any progress is there to lose.
import extra/tui { Frame }
import ./evening { Evening, Visits, bursts_for }
import ./helpers { escapes }
import ./model { RoomNumber }
import ./player { Player, screen_after }

const question = "Quit? Your progress will be lost."

fn asks_to_quit(screen: Frame) -> Bool {
  text = screen.text().words().list().join(" ")
  text.contains("Quit? Your progress will be lost. Press y to quit")
}

// Each key of one byte but Ctrl-C, and then an arrow, Ctrl-arrow, F1, Delete, Shift-Tab, a letter
// that isn't ASCII, and a paste.
const all_keys: List<Text> = List
    .filled_by(128, byte => "{Char(u8(byte))}")
    .filter(key => key != "\x03")
  + ["\x1b[A", "\x1b[1;5C", "\x1bOP", "\x1b[3~", "\x1b[Z", "ý", "\x1b[200~y\x1b[201~"]

// Plays `keys`, and then tries q with each of these answers, in a terminal of this size.
fn expect_careful_quit(keys: Str, size: (Int, Int), answers: [Text]) {
  var player = Player.new(), evening = Evening.new()
  for key in keys.chars { evening.press(key) }
  _ = player.press(keys)
  (screen, app) = (player.resize(size), copy player.app)
  expect not asks_to_quit(screen)
  if not evening.has_something_to_lose() {
    _ = player.press("q")
    expect player.has_quit()
    return
  }

  for answer in answers {
    if answer is "y" | "Y" { continue }

    expect asks_to_quit(player.press("q")) and not player.has_quit()
    expect (answer, player.press(answer).runs()) == (answer, screen.runs())
    expect player.press("y").runs() == screen.runs()
    expect player.app == app and not player.has_quit()
  }

  _ = player.press("qy")
  expect player.has_quit()
}

test "q quits at once if there's no mark and nothing to undo or redo" {
  var player = Player.new()
  _ = player.press("\r" + each("q", "sq", "gq", "nh?q"))
  expect player.has_quit()
}

test "q asks if a move or a restart could be undone or redone, in any room" {
  var player = Player.new()
  keys = each("wq", "wrq", "wnq", "wuq", "wruuq", "wunq")
  expect player.press("\r{keys}").text().contains(question) and not player.has_quit()
}

test "a slip onto q after an escape doesn't end the game" {
  var player = Player.new()
  _ = player.press("\r{escapes[0]}q")
  expect not player.has_quit()
}

test "a star is something to lose, even with every move undone" {
  undone = escapes[0] + "u".repeat(16)
  expect screen_after(undone).contains("Turn 0") and screen_after("{undone}q").contains(question)
  expect screen_after("{undone}qn").contains("1. Closed Circuit           ★ ·")
}

test "with something to lose, no single key ends the game" {
  var player = Player.new()
  _ = player.press(each("\rw", "\rw?") + each(all_keys))
  expect not player.has_quit()
}

test "q asks just when there's something to lose, and only y then quits" (
  room: RoomNumber,
  visits: Visits,
  is_too_small: Bool,
  answer: u8,
) {
  set_time_limit(120s)
  size = if is_too_small { (60, 20) } else { (80, 24) }
  expect_careful_quit(bursts_for(room, visits).join(""), size, [
    all_keys[Int(answer) % all_keys.size],
  ])
}

test "on every page, any other key only takes the question away" {
  // She's standing, fallen, out, at the ending, reading a hint, or reading the help, or she could
  // redo.
  keys = each("w", "wwu", "wu", "wwwddd", escapes[0], escapes.join("\r"), "wh", "w?")
  expect_careful_quit("\r{keys}", each((80, 24), (60, 20)), all_keys)
}

test "the answer makes no move, and y quits only straight after the question" {
  expect screen_after(each("wqw", "wqwy", "wqwyqq")) == screen_after("w")

  var player = Player.new()
  _ = player.press("\rwqwyqq")
  expect not player.has_quit()
  _ = player.press("qy")
  expect player.has_quit()
}

test "the question keeps what could be redone, and is asked in another room too" {
  var player = Player.new()
  undone = player.press("\rwawwdwddddd" + "u".repeat(11)).text()
  expect undone.contains("Turn 0,") and undone.contains("i redo 11")
  expect player.press("q").text().contains(question) and not player.has_quit()
  expect player.press("x").text() == undone
  expect player.press("nq").text().contains(question)
  _ = player.press("y")
  expect player.has_quit()
}

test "a change of size leaves the question up" {
  var player = Player.new()
  before = player.press("\rw").text()
  _ = player.resize((60, 20))
  expect player.press("q").text().contains(question)
  expect player.resize((80, 24)).text().contains(question)
  expect player.press(" ").text() == before
}
