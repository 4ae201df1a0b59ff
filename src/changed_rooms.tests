// The whole program, on a save from a release in which some rooms were different.
import server/scenarios { becomes_true, read_file_bytes, start_command, wait, write_file }
import ./machine {
  Stop, at_home, end_with, launch, press, quit_holding_the_trolley, screen_of, shows, start_on,
  stop, usual_file,
}
import ./other_release { Difference }
import ./progress { Progress }

with scenarios

const afresh = "Room 2 starts afresh, since it has changed."

// Rewrites the save as a release would have left it that had these differences in these rooms.
// Returns its bytes.
fn forge_save(differences: [(Size, Difference)]) -> List<u8> {
  var saved = Progress.decode(read_file_bytes(usual_file) else [])
  for (room, difference) in differences { other_release.forge(edit saved, room, difference) }
  write_file(usual_file, saved.encode())
  saved.encode()
}

// She has a move in the first room, and seven in the second, whose bench was then a cell shorter.
fn save_from_another_release() -> List<u8> {
  end_with(start_on("Turn 0,"), "wnaaaaagwq")
  forge_save([(1, :shorter_bench)])
}

test "a room that has changed since the save starts afresh, and the others keep everything" {
  at_home(() => {
    _ = quit_holding_the_trolley()
    _ = forge_save([(1, :longer_bench)])

    game = launch()
    expect shows(game, "Room 2 starts afresh")
    press(game, "\ru", "Turn 0, par 26")
    press(game, "p" + "u".repeat(15), "Turn 1, par 16, best 16")
    press(game, "u", "Turn 0, par 16, best 16")
    expect shows(game, "★ · ·")
    end_with(game, "q")
    expect not shows(launch(), "afresh")
  })
}

test "the title page names the changed rooms once, and no move is taken or saved behind it" {
  at_home(() => {
    end_with(start_on("Turn 0,"), "wnanaq")
    saved = forge_save([(0, :lower_view), (1, :shorter_bench)])

    game = launch()
    title = screen_of(game)
    expect shows(game, "Rooms 1 and 2 start afresh, since they've changed.")
    expect shows(game, "Press Enter to carry on in room 3, Dutch Angle.")
    game.type_text("wn")
    wait(1s)
    expect screen_of(game).runs() == title.runs() and read_file_bytes(usual_file) == saved

    // Escape takes a moment to tell from the start of another key.
    game.type_text("\x1b")
    expect becomes_true(1s, () => shows(game, "3. Dutch Angle") and shows(game, "Turn 1,"))
    press(game, "?", "Press Enter to play.")
    expect not shows(game, "afresh")
    end_with(game, "q")

    later = launch()
    expect not shows(later, "afresh")
    press(later, "\rp", "2. Tracking Shot")
    expect shows(later, "Turn 0,")
  })
}

test "a changed room's progress stays in the save until she's past the title page that says so" {
  at_home(() => {
    saved = save_from_another_release()
    small = start_command("", has_terminal: true)
    small.resize(80, 23)
    expect becomes_true(1s, () => shows(small, "Please enlarge the terminal"))
    end_with(small, "q")
    expect read_file_bytes(usual_file) == saved

    end_with(launch(), "q")
    expect read_file_bytes(usual_file) == saved

    stop(launch(), :terminate)
    expect read_file_bytes(usual_file) == saved

    told = launch()
    expect shows(told, afresh)
    end_with(told, "\rq")
    later = launch()
    expect not shows(later, "afresh")
    press(later, "\r", "Turn 0, par 26")
  })
}

test "however the game stops, a changed room's progress is dropped only if she was told first" {
  rows = each(23, 24)
  (keys, leaves_title) = each(("wuirnphgy", false), ("\r", true), ("??", true))
  how = each(Stop.all)
  at_home(() => {
    saved = save_from_another_release()
    game = start_command("", has_terminal: true)
    game.resize(80, rows)
    wait(1s)
    was_told = shows(game, afresh) and leaves_title
    game.type_text(keys)
    wait(1s)
    stop(game, how)
    expect not game.stderr().contains("not saved")
    expect (read_file_bytes(usual_file) == saved) != was_told

    next = launch()
    expect shows(next, afresh) != was_told
    press(next, "\rp", "Turn 1, par 16")
  })
}
