// The whole program, as it starts: where it looks for the save, and when it refuses one.
import server/scenarios {
  read_file_bytes, remove_file, run_command, start_command, wait, write_file,
}
import ./machine {
  at_home, end_with, everything_on_disk, expect_refusal, press, quit_holding_the_trolley, shows,
  start_on, stop, usual_file,
}

with scenarios

test "the save is under XDG_STATE_HOME if that's set, and else under the home folder" {
  (variables, file) = each(
    ("", usual_file),
    ("XDG_STATE_HOME=", usual_file),
    ("XDG_STATE_HOME=/state/new", "/state/new/floorscreen/progress"),
    ("HOME= XDG_STATE_HOME=/state", "/state/floorscreen/progress"),
  )
  at_home(() => {
    end_with(start_on("Turn 0,", variables), "w\x03", 130)
    expect everything_on_disk().0.keys().sorted() == [file, "{file}.lock"]
  })
}

test "--help says where the save is, and how to start over" {
  at_home(() => {
    help = run_command("--help").stdout
    expect help.contains("XDG_STATE_HOME/floorscreen/progress")
    expect help.contains("~/.local/state/floorscreen/progress")
    expect help.contains("Remove that file to start over.")
  })
}

test "it won't start with nowhere to save" {
  at_home(() => {
    write_file("/plain", "")
    before = everything_on_disk()
    expect_refusal("HOME=", "", "no home folder")
    expect_refusal("--save nowhere/game", "nowhere/game", "its folder is missing")
    expect_refusal("HOME=/plain", "/plain/.local/state/floorscreen/progress", "can't be made")
    expect everything_on_disk() == before
  })
}

test "a damaged save is refused and left as it was, and removing it starts over" {
  at_home(() => {
    _ = quit_holding_the_trolley()
    whole = read_file_bytes(usual_file) else panic("it wasn't saved")
    var altered = copy whole
    altered[whole.size / 2] ^= 1
    for (contents, reason) in [
      (copy whole[..whole.size - 1], "cut short"),
      (altered, "altered"),
      (List<u8>(), "empty"),
      (copy "hello".bytes, "isn't a save"),
    ] {
      write_file(usual_file, contents)
      expect_refusal("", usual_file, reason)
      expect read_file_bytes(usual_file) == contents
    }

    remove_file(usual_file)
    game = start_on("Turn 0, par 16")
    expect shows(game, "1. Closed Circuit           · · · · · · · · · ·")
  })
}

test "a second game is refused the same save, but can have another, or none" {
  at_home(() => {
    first = start_on("Turn 0,")
    press(first, "w", "Turn 1,")
    expect_refusal("", usual_file, "another running game")
    press(first, "w", "Turn 2,")
    other = start_on("Turn 0,", "--save other")
    press(other, "a", "Turn 1,")

    wait(1s)
    before = everything_on_disk()
    unsaved = start_on("Turn 0,", "HOME=/home/bo --no-save")
    press(unsaved, "wq", "Quit?")
    end_with(unsaved, "y")
    expect run_command("--save a --no-save").exit_code == 2
    expect everything_on_disk() == before

    stop(first, :interrupt)
    stop(other, :interrupt)
    _ = (start_on("Turn 2,"), start_on("Turn 1,", "--save other"))
  })
}

test "of games that start together, just one gets the save" {
  at_home(() => {
    games = List.filled_by(3, _ => start_command("", has_terminal: true))
    wait(1s)
    expect games.count(game => game.exit_code() == 1) == 2
    expect games.count(game => shows(game, "Press Enter")) == 1
  })
}
