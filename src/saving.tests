// The whole program, and how soon it saves: in play, as it ends, and before a kill or a power cut.
import unix
import server/scenarios { power_loss, set_disk_fault, start_command, wait }
import ./machine { Stop, at_home, end_with, press, screen_of, shows, start_on, stop }

with scenarios

// The turn that the save opens on.
fn saved_turn() -> Int {
  game = start_on("Turn ")
  digits = screen_of(game).text().cut_text("Turn ").1?.cut(',').0
  game.signal(:kill)
  digits?.to_int() else panic("no turn is shown")
}

test "q saves a move that could only be redone" {
  at_home(() => {
    end_with(start_on("Turn 0,"), "wuq")
    press(start_on("i redo 1"), "i", "Turn 1,")
  })
}

test "an undo, a redo and the end of what could be redone are each saved within a second" {
  (keys, turn, can_redo) = each(("u", 0, true), ("i", 2, false), ("w", 2, false))
  at_home(() => {
    first = start_on("Turn 0,")
    press(first, "wwu", "i redo 1")
    wait(1s)
    press(first, keys, "Turn {turn},")
    wait(1s)
    power_loss()
    expect shows(start_on("Turn {turn},"), "i redo") == can_redo
  })
}

test "q waits for a slow disk, and a move doesn't" {
  at_home(() => {
    game = start_on("Turn 0,")
    set_disk_fault(:slow(1s))
    press(game, "w", "Turn 1,")
    press(game, "w", "Turn 2,")
    game.type_text("q")
    expect game.wait_for_exit(10s) == 0
    power_loss()
    set_disk_fault(:ok)
    _ = start_on("Turn 2,")
  })
}

test "Ctrl-C, a hang-up and a kill all keep her turn" {
  at_home(() => {
    end_with(start_on("Turn 0,"), "w\x03", 130)

    second = start_on("Turn 1,")
    press(second, "w", "Turn 2,")
    stop(second, :hang_up)

    third = start_on("Turn 2,")
    press(third, "w", "Turn 3,")
    wait(2s)
    third.signal(:kill)
    _ = start_on("Turn 3,")
  })
}

test "each signal saves a move that was waiting to be saved, even if the signal comes twice" {
  (signal, how) = each((unix.SignalKind.term, Stop.terminate), (unix.SignalKind.hup, Stop.hang_up))
  at_home(() => {
    game = start_on("Turn 0,")
    press(game, "w", "Turn 1,")
    set_disk_fault(:slow(100ms))
    press(game, "w", "Turn 2,")
    game.signal(signal)
    wait(50ms)
    game.signal(signal)
    expect game.wait_for_exit(1s) == how.status
    set_disk_fault(:ok)
    _ = start_on("Turn 2,")
  })
}

test "Ctrl-Z saves before it suspends the game" {
  at_home(() => {
    game = start_on("Turn 0,")
    press(game, "w", "Turn 1,")
    game.type_text("w\x1a")
    wait(20ms)
    power_loss()
    _ = start_on("Turn 2,")
  })
}

test "after a kill or a power cut at any moment, the save lacks the last second at most" {
  (is_power_cut, extra) = (each(false, true), each(0..10))
  at_home(() => {
    game = start_on("Turn 0,")

    // She waits ten turns a second, on a disk that's slow enough to be caught in the middle.
    set_disk_fault(:slow(130ms))
    for _ in 0..20 + extra {
      game.type_text(" ")
      wait(100ms)
    }

    if is_power_cut { power_loss() } else { game.signal(:kill) }
    set_disk_fault(:ok)
    expect 10 + extra <= saved_turn() <= 20 + extra
  })
}

test "whatever fails, the save opens, and a q that didn't ask has lost nothing" {
  at_home(() => {
    end_with(start_on("Turn 0,"), " q")
    var has_quit = false
    simulate(() => {
      game = start_command("", has_terminal: true)
      for keys in ["\r ", " ", " q"] {
        wait(150ms)
        if game.exit_code() is none { game.type_text(keys) }
      }

      has_quit = game.wait_for_exit(1s) == 0
      if game.exit_code() is none { game.signal(:kill) }
    })

    power_loss()
    turn = saved_turn()
    expect if has_quit { turn == 4 } else { 1 <= turn <= 4 }
  })
}
