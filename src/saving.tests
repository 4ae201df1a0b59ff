// These tests run the real main on a simulated machine, with a terminal and a disk of its own.
import unix
import extra/tui { Frame }
import server/scenarios {
  CommandResult, HostProcess, becomes_true, main_host, power_loss, read_file_bytes, remove_file,
  run_command, set_disk_fault, start_command, wait, write_file,
}
import ./main

with scenarios

const usual_file = "/home/ann/.local/state/floorscreen/progress"

fn at_home(scene: fn()) {
  scenarios.run(main.main, autostart: false, settings: ["HOME=/home/ann"], scene)
}

fn screen_of(game: HostProcess) -> Frame {
  var pane = tui.Pane.new(80, 24, 0)
  _ = pane.push(game.terminal_output().bytes)
  pane.frame(0)
}

fn shows(game: HostProcess, text: Str) -> Bool { screen_of(game).text().contains(text) }

// Types the keys, and expects the text almost at once.
fn press(game: HostProcess, keys: Str, expected: Str) {
  game.type_text(keys)
  wait(10ms)
  expect shows(game, expected)
}

fn launch(arguments: Str = "") -> HostProcess {
  game = start_command(arguments, has_terminal: true)
  expect becomes_true(1s, () => shows(game, "Press Enter"))
  game
}

// Runs the game and presses Enter, which has to lead to this text.
fn start_on(expected: Str, arguments: Str = "") -> HostProcess {
  game = launch(arguments)
  press(game, "\r", expected)
  game
}

fn end_with(game: HostProcess, keys: Str, status: Int = 0) {
  game.type_text(keys)
  expect game.wait_for_exit(50ms) == status
}

fn expect_refusal(arguments: Str, file: Str, reason: Str) {
  refused = run_command(arguments, has_terminal: true)
  [line] = refused.stderr.lines() else panic("it printed {refused.stderr}")
  expect refused.exit_code == 1
  expect line.contains(file) and line.contains(reason) and line.contains("--no-save")
}

fn everything_on_disk() -> (Map<Text, List<u8>>, Map<Text, Bool>) {
  main_host().edit_disk(disk => (copy disk.files, copy disk.folders))
}

test "Ctrl-C, a hang-up and a kill all keep her turn" {
  at_home(() => {
    end_with(start_on("Turn 0,"), "w\x03", 130)

    second = start_on("Turn 1,")
    press(second, "w", "Turn 2,")
    second.signal(:hup)
    expect second.wait_for_exit(50ms) == 129

    third = start_on("Turn 2,")
    press(third, "w", "Turn 3,")
    wait(2s)
    third.signal(:kill)
    _ = start_on("Turn 3,")
  })
}

test "each signal saves a move that was waiting to be saved, even if the signal comes twice" {
  (signal, status) = each((unix.SignalKind.term, 143), (unix.SignalKind.hup, 129))
  at_home(() => {
    game = start_on("Turn 0,")
    press(game, "w", "Turn 1,")
    set_disk_fault(:slow(100ms))
    press(game, "w", "Turn 2,")
    game.signal(signal)
    wait(50ms)
    game.signal(signal)
    expect game.wait_for_exit(1s) == status
    set_disk_fault(:ok)
    _ = start_on("Turn 2,")
  })
}

test "a second game is refused the same save, but can have another, or none" {
  at_home(() => {
    first = start_on("Turn 0,")
    press(first, "w", "Turn 1,")
    expect_refusal("", usual_file, "another running game")
    press(first, "w", "Turn 2,")
    other = start_on("Turn 0,", "--save other")
    press(other, "a", "Turn 1,")

    wait(1s)
    before = everything_on_disk()
    unsaved = start_on("Turn 0,", "HOME=/home/bo --no-save")
    press(unsaved, "wq", "Quit?")
    end_with(unsaved, "y")
    expect run_command("--save a --no-save").exit_code == 2
    expect everything_on_disk() == before

    end_with(first, "\x03", 130)
    end_with(other, "\x03", 130)
    _ = (start_on("Turn 2,"), start_on("Turn 1,", "--save other"))
  })
}

test "the save is under XDG_STATE_HOME if that's set, and else under the home folder" {
  (variables, file) = each(
    ("", usual_file),
    ("XDG_STATE_HOME=", usual_file),
    ("XDG_STATE_HOME=/state/new", "/state/new/floorscreen/progress"),
    ("HOME= XDG_STATE_HOME=/state", "/state/floorscreen/progress"),
  )
  at_home(() => {
    end_with(start_on("Turn 0,", variables), "w\x03", 130)
    expect everything_on_disk().0.keys().sorted() == [file, "{file}.lock"]
  })
}

test "it won't start with nowhere to save" {
  at_home(() => {
    write_file("/plain", "")
    before = everything_on_disk()
    expect_refusal("HOME=", "", "no home folder")
    expect_refusal("--save nowhere/game", "nowhere/game", "its folder is missing")
    expect_refusal("HOME=/plain", "/plain/.local/state/floorscreen/progress", "can't be made")
    expect everything_on_disk() == before
  })
}

test "--help says where the save is, and how to start over" {
  at_home(() => {
    help = run_command("--help").stdout
    expect help.contains("XDG_STATE_HOME/floorscreen/progress")
    expect help.contains("~/.local/state/floorscreen/progress")
    expect help.contains("Remove that file to start over.")
  })
}
