// Runs the real main on a simulated machine, with a terminal and a disk of its own.
import extra/tui { Frame }
import server/scenarios { HostProcess, becomes_true, main_host, run_command, start_command, wait }
import ./helpers { escapes }
import ./main

pub const usual_file = "/home/ann/.local/state/floorscreen/progress"

pub fn at_home(scene: fn()) {
  scenarios.run(main.main, autostart: false, settings: ["HOME=/home/ann"], scene)
}

pub fn screen_of(game: HostProcess) -> Frame {
  var pane = tui.Pane.new(80, 24, 0)
  _ = pane.push(game.terminal_output().bytes)
  pane.frame(0)
}

pub fn shows(game: HostProcess, text: Str) -> Bool { screen_of(game).text().contains(text) }

// Types the keys, and expects the text almost at once.
pub fn press(game: HostProcess, keys: Str, expected: Str) {
  game.type_text(keys)
  wait(10ms)
  expect shows(game, expected)
}

pub fn launch(arguments: Str = "") -> HostProcess {
  game = start_command(arguments, has_terminal: true)
  expect becomes_true(1s, () => shows(game, "Press Enter"))
  game
}

// Runs the game and presses Enter, which has to lead to this text.
pub fn start_on(expected: Str, arguments: Str = "") -> HostProcess {
  game = launch(arguments)
  press(game, "\r", expected)
  game
}

pub fn end_with(game: HostProcess, keys: Str, status: Int = 0) {
  game.type_text(keys)
  expect game.wait_for_exit(50ms) == status
}

// The ways to end a game, each with the status that it exits with.
pub table Stop     | status: Int {
  quit             | 0
  interrupt        | 130
  close_input      | 130
  hang_up          | 129
  terminate        | 143
  suspend_and_kill | 137
}

// The game has to end at once, with no question.
pub fn stop(game: HostProcess, how: Stop) {
  match how {
    :quit => game.type_text("q")
    :interrupt => game.type_text("\x03")
    :close_input => game.close_input()
    :hang_up => game.signal(:hup)
    :terminate => game.signal(:term)
    :suspend_and_kill => {
      game.type_text("\x1a")
      wait(1s)
      game.signal(:kill)
    }
  }

  expect game.wait_for_exit(50ms) == how.status
}

pub fn expect_refusal(arguments: Str, file: Str, reason: Str) {
  refused = run_command(arguments, has_terminal: true)
  [line] = refused.stderr.lines() else panic("it printed {refused.stderr}")
  expect refused.exit_code == 1
  expect line.contains(file) and line.contains(reason) and line.contains("--no-save")
}

pub fn everything_on_disk() -> (Map<Text, List<u8>>, Map<Text, Bool>) {
  main_host().edit_disk(disk => (copy disk.files, copy disk.folders))
}

// She escapes from the first room, and quits in the second. Returns the screen that she left.
pub fn quit_holding_the_trolley() -> Frame {
  game = start_on("Turn 0,")
  press(game, "{escapes[0]}\raaaaagwdd", "Turn 9,")
  screen = screen_of(game)
  expect shows(game, "g let go")
  end_with(game, "q")
  screen
}
