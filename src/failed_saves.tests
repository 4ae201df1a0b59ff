// The whole program, when a save fails during play: what it says, and when saving resumes.
import io
import server/scenarios {
  DiskFault, HostProcess, becomes_true, main_host, read_file_bytes, set_disk_fault, wait,
  write_file,
}
import ./helpers { escapes }
import ./machine { Stop, at_home, end_with, launch, press, screen_of, shows, start_on, stop }

with scenarios

// Her first move is saved, and her second isn't.
fn unsaved_on_turn_two(fault: DiskFault = :full) -> HostProcess {
  game = start_on("Turn 0,")
  press(game, "w", "Turn 1,")
  wait(1s)
  set_disk_fault(fault)
  press(game, "w", "Turn 2,")
  expect becomes_true(1s, () => shows(game, "Not saved"))
  game
}

fn rename(from: Path, to: Path) { main_host().run_function(() => io.rename(from, to)) }

// Her first move is saved in the folder d, which has become e before her second.
fn with_the_folder_away() -> HostProcess {
  main_host().run_function(() => io.make_folders("d"))
  game = start_on("Turn 0,", "--save d/save")
  press(game, "w", "Turn 1,")
  wait(1s)
  rename("d", "e")
  press(game, "a", "Turn 2,")
  expect becomes_true(1s, () => shows(game, "Not saved: its folder is missing."))
  game
}

test "when saving fails, q asks, and y leaves the last good save" {
  at_home(() => {
    game = unsaved_on_turn_two(each(DiskFault.full, :error))
    press(game, "q", "Quit?")
    expect shows(game, "Not saved")
    end_with(game, "y")
    expect game.stderr().contains("not saved to")
    _ = start_on("Turn 1,")
  })
}

test "q asks if the save that it tries is the first to fail, and not if all is saved" {
  at_home(() => {
    first = start_on("Turn 0,")
    press(first, "w", "Turn 1,")
    wait(1s)
    set_disk_fault(:full)
    end_with(first, "q")

    second = start_on("Turn 1,")
    press(second, "wq", "Quit?")
    set_disk_fault(:ok)
    end_with(second, each(" q", "y"))
    _ = start_on("Turn 2,")
  })
}

test "Ctrl-C and signals end a game that isn't saved, and try once more" {
  is_mended = each(false, true)
  how = each(Stop.hang_up, :interrupt, :terminate)
  at_home(() => {
    game = unsaved_on_turn_two()
    if is_mended { set_disk_fault(:ok) }
    stop(game, how)
    _ = start_on(if is_mended { "Turn 2," } else { "Turn 1," })
  })
}

test "the notice goes once a save succeeds, and q then quits at once" {
  at_home(() => {
    game = unsaved_on_turn_two()
    press(game, "q", "Quit?")
    press(game, " ", "Not saved")
    set_disk_fault(:ok)
    press(game, "w", "Turn 3,")
    expect becomes_true(1s, () => not shows(game, "Not saved"))
    end_with(game, "q")
    expect game.stderr() == ""
    _ = start_on("Turn 3,")
  })
}

test "the notice gives the reason, and hides nothing in any room" {
  at_home(() => {
    (game, usual) = (unsaved_on_turn_two(), start_on("Turn 0,", "--no-save"))
    press(usual, "ww", "Turn 2,")
    for _ in 0..escapes.size {
      var rows = screen_of(game).text().lines().map(line => copy line)
      expect replace(edit rows[21], "").trim() == "Not saved: the disk is full."
      expect rows.join("\n") == screen_of(usual).text()
      for each_game in [game, usual] { press(each_game, "n", "Turn") }
    }
  })
}

test "the notice and the offer to redo don't hide each other" {
  at_home(() => {
    game = unsaved_on_turn_two()
    press(game, "u", "i redo 1")
    expect shows(game, "Not saved: the disk is full.")
  })
}

test "the notice shows with the question, but not on the help alone or in a small terminal" {
  notice = "Not saved: it isn't a save of this game."
  at_home(() => {
    game = start_on("Turn 0,", "--save game")
    press(game, "w", "Turn 1,")
    wait(1s)
    write_file("game", "hello")
    press(game, "a", "Turn 2,")
    expect becomes_true(1s, () => shows(game, notice))
    press(game, "?", "Press Enter to play.")
    expect not shows(game, "Not saved")
    press(game, "q", "Quit?")
    expect shows(game, notice)

    game.resize(79, 24)
    wait(1s)
    expect screen_of(game).text().words().list().join(" ")
      == "Quit? Your progress will be lost. Press y to quit, or any other key to play on."
    end_with(game, "y")
    expect game.stderr().contains("not saved to") and read_file_bytes("game") == "hello".bytes
  })
}

test "saving resumes at the next move once the folder is back" {
  at_home(() => {
    game = with_the_folder_away()
    rename("e", "d")
    press(game, "w", "Turn 3,")
    expect becomes_true(1s, () => not shows(game, "Not saved"))
    end_with(game, "q")
    _ = start_on("Turn 3,", "--save d/save")
  })
}

test "saving resumes at a change of room, and not with time or a hint" {
  at_home(() => {
    game = with_the_folder_away()
    rename("e", "d")
    wait(2s)
    press(game, "h", "Walk into the bench")
    wait(1s)
    expect shows(game, "Not saved: its folder is missing.")
    press(game, "n", "2. Tracking Shot")
    wait(1s)
    expect not shows(game, "Not saved")
    game.signal(:kill)

    later = launch("--save d/save")
    expect shows(later, "carry on in room 2")
    press(later, "\rp", "Turn 2,")
  })
}

test "q saves and quits at once when the folder is back" {
  at_home(() => {
    game = with_the_folder_away()
    rename("e", "d")
    end_with(game, "q")
    _ = start_on("Turn 2,", "--save d/save")
  })
}

test "a save that was changed while its folder was away isn't overwritten" {
  at_home(() => {
    end_with(start_on("Turn 0,", "--save other"), "ddq")
    other = read_file_bytes("other") else panic("it wasn't saved")
    game = with_the_folder_away()
    write_file("e/save", other)
    rename("e", "d")
    press(game, "w", "Turn 3,")
    expect becomes_true(1s, () => shows(game, "Not saved: something else has changed the file."))
    press(game, "q", "Quit?")
    end_with(game, "y")
    expect read_file_bytes("d/save") == other
  })
}

test "a save that's moved aside is made again, and is still saved to if it's put back" {
  at_home(() => {
    game = start_on("Turn 0,", "--save game")
    press(game, "w", "Turn 1,")
    wait(1s)
    rename("game", "aside")
    press(game, "a", "Turn 2,")
    wait(1s)
    expect read_file_bytes("game") is not none and not shows(game, "Not saved")

    rename("aside", "game")
    press(game, "w", "Turn 3,")
    wait(1s)
    expect not shows(game, "Not saved")
    end_with(game, "q")
    _ = start_on("Turn 3,", "--save game")
  })
}
