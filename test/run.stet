// Types into the built program, PROGRAM, on a terminal of its own. Its saves are in the empty
// folder that this script starts in.
import exec
import net
import settings
import tasks
import extra/tui

// `screen` is a terminal emulator, which the program's output is played on.
type Game { child: exec.Child, terminal: net.ConnId, screen: tui.Pane }

fn Game.launch(command: exec.Command) -> Game {
  options = exec.Start {
    input: :terminal,
    output: :terminal,
    error: :terminal,
    rows: 24,
    columns: 80,
    input_permit: exec.any_input(),
  }

  :started(child) = exec.start(command, options) else panic("it didn't start")
  terminal = Exec.stream(child, :input) else panic("it has no terminal")
  Game { child, terminal, screen: tui.Pane.new(80, 24, 0) }
}

// Types the keys, and waits until the screen shows `text`.
fn Game.press(edit self, keys: Str, text: Str) {
  @terminal.add(keys.bytes)
  while not @screen.frame(0).text().contains(text) {
    output = tasks.limit_waits(10s, () => @terminal.next()) catch _ { none }
    _ = @screen.push(output else panic("it didn't show {text}, but {@screen.frame(0).text()}"))
  }
}

fn Game.end_with(self, keys: Str, status: Int) {
  @terminal.add(keys.bytes)

  // Read to the end, since it can't end while the terminal's buffer is full.
  while tasks.limit_waits(10s, () => @terminal.next()) is not none {}
  if not (exec.wait_for_end(@child) is :exited(code) and code == status) {
    panic("it didn't end with {status}")
  }
}

fn start(command: exec.Command, text: Str) -> Game {
  var game = Game.launch(command)
  game.press("", "Press Enter to")
  game.press("\r", text)
  game
}

fn play_unsaved(command: exec.Command) {
  var game = Game.launch(command)
  game.press("", "Press Enter to play.")
  game.press("\r", "Turn 0")
  game.press("w", "Turn 1")
  game.press("awwdwdddddddddd", "You're out, in 16 turns.")
  game.press("q", "Press y to quit")
  game.end_with("y", 0)
}

fn stop_in_each_way(command: exec.Command) {
  start(command, "Turn 0,").end_with("w\x03", 130)

  var hung_up = start(command, "Turn 1,")
  hung_up.press("w", "Turn 2,")
  _ = Exec.signal(hung_up.child, :hup, false)
  _ = exec.wait_for_end(hung_up.child)

  var killed = start(command, "Turn 2,"), second = Game.launch(command)
  second.press("", "another running game")
  second.end_with("", 1)
  killed.press("w", "Turn 3,")
  _ = tasks.sleep(2s)
  _ = Exec.signal(killed.child, :kill, false)
  _ = exec.wait_for_end(killed.child)

  start(command, "Turn 3,").end_with("q", 0)
}

// Quits, and starts again on the same save, which has to show `text` within two seconds.
fn Game.quit_and_reopen(edit self, command: exec.Command, text: Str) {
  @end_with("q", 0)
  began = Clock.monotonic()
  self = start(command, text)
  if Clock.monotonic() - began > 2s { panic("it took over two seconds to open") }
}

// It plays in the last room, which is the largest.
fn undo_and_redo_in_a_long_save(command: exec.Command) {
  var game = start(command, "Turn 0,")
  game.press("p", "Spiral Staircase")
  for hundreds in 1..=100 { game.press(" ".repeat(100), "Turn {hundreds * 100},") }
  game.quit_and_reopen(command, "Turn 10000,")

  game.press("u", "Turn 9999,")
  game.quit_and_reopen(command, "Turn 9999,")
  game.press("i", "Turn 10000,")

  for hundreds in reverse 90..100 { game.press("u".repeat(100), "Turn {hundreds * 100},") }
  game.quit_and_reopen(command, "i redo 1000")
  for hundreds in 91..=100 { game.press("i".repeat(100), "Turn {hundreds * 100},") }
  game.end_with("q", 0)
}

fn main() {
  program = settings.text("PROGRAM") else panic("PROGRAM isn't set")
  play_unsaved("{program} --no-save")
  stop_in_each_way("{program} --save short")
  undo_and_redo_in_a_long_save("{program} --save long")
}
