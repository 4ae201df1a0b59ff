// Stopping the game and starting it again changes nothing. The tests with a Player pass it a save's
// bytes, and the others run the whole program.
import server/scenarios { read_file_bytes, write_file }
import ./app { App }
import ./evening { Visits, bursts_for }
import ./helpers { escapes }
import ./legibility { expect_legible }
import ./machine {
  at_home, end_with, launch, press, quit_holding_the_trolley, screen_of, shows, start_on,
  usual_file,
}
import ./model { RoomNumber }
import ./player { Player }
import ./progress { Progress }

with scenarios

// An earlier release wrote this, after the keys that its test types.
const with_redo: [u8] = embed "with_redo.save"

// The game is stopped, and started again from the bytes of its save.
fn Player.restarted(self) -> Player {
  Player.new(App.resumed(Progress.decode(@app.progress().encode())))
}

test "stopping and starting again changes nothing, however often it's done" (
  room: RoomNumber,
  visits: Visits,
) {
  set_time_limit(120s)
  var steady = Player.new(), stopping = Player.new()
  for keys in bursts_for(room, visits) {
    screen = steady.press(keys).runs()
    expect stopping.press(keys).runs() == screen

    // The game opens on the title page with no hint, so she stops only where Enter leads back.
    if steady.app.showing is not :room or steady.app.shows_hint { continue }
    stopping = stopping.restarted()
    expect stopping.press("\r").runs() == screen
    expect stopping.app == steady.app
  }
}

test "the game starts again on the title page, with no hint and no question" {
  var player = Player.new()
  screen = player.press("\rnw")
  _ = player.press(each("h", "h?", "hq"))
  player = player.restarted()
  title = player.press("")
  expect title.text().contains("Press Enter to carry on in room 2, Tracking Shot.")
  expect_legible(title)
  expect player.press("\r").runs() == screen.runs()
}

test "q quits at once, and the next run carries on from the same screen" {
  at_home(() => {
    screen = quit_holding_the_trolley()
    game = launch()
    expect shows(game, "carry on in room 2")
    press(game, "\r", "★ · ·")
    expect screen_of(game).runs() == screen.runs()
    press(game, "wwdg" + "d".repeat(13), "You're out, in 26 turns.")
    expect shows(game, "★ ★ ·")
  })
}

test "a fall and a restart can be undone in a later run" {
  at_home(() => {
    first = start_on("Turn 0,")
    press(first, "ddwwwd", "Turn 6,")
    end_with(first, "rq")

    second = start_on("Turn 0,")
    press(second, "u", "Turn 6,")
    expect shows(second, "you drop through it")
    end_with(second, "q")

    third = start_on("you drop through it")
    press(third, "u", "Turn 5,")
    expect shows(third, "stay safe")
    press(third, "uuuuu", "Turn 0,")
    screen = screen_of(third)
    press(third, "u", "Turn 0,")
    expect screen_of(third).runs() == screen.runs()
  })
}

test "what was undone can be redone in a later run, in each room" {
  at_home(() => {
    first = start_on("Turn 0,")
    press(first, "ddwwwd", "you drop through it")
    fall = screen_of(first)
    press(first, "ruunaau", "i redo 1")
    end_with(first, "q")

    second = start_on("i redo 1")
    press(second, "i", "Turn 2, par 26")
    press(second, "p", "i redo 2")
    press(second, "i", "i redo 1")
    expect screen_of(second).runs()[..18] == fall.runs()[..18]
    press(second, "i", "Turn 0,")
    expect not shows(second, "i redo")
  })
}

test "her best escape is kept, even with every move undone" {
  at_home(() => {
    first = start_on("Turn 0,")
    press(first, " {escapes[0]}", "✓ ·")
    end_with(first, "rq")

    second = start_on("Turn 0, par 16, best 17")
    expect shows(second, "✓ ·")
    press(second, escapes[0], "best 16")
    expect shows(second, "★ ·")
    end_with(second, "u".repeat(16) + "q")
    expect shows(start_on("Turn 0, par 16, best 16"), "★ ·")
  })
}

test "a move that could only be redone is progress to carry on from, and to ask about" {
  at_home(() => {
    end_with(start_on("Turn 0,"), "wuq")
    game = launch()
    expect shows(game, "Press Enter to carry on in room 1, Closed Circuit.")
    press(game, "\r", "i redo 1")
    expect shows(game, "Turn 0,")
    write_file(usual_file, "hello")
    press(game, "q", "Quit?")
  })
}

test "a save has the same bytes as in earlier releases, and opens as it did" {
  at_home(() => {
    end_with(start_on("Turn 0,", "--save game"), "wawwdwdddddddddd\raaaaagwddruuq")
    expect read_file_bytes("game") == with_redo

    game = start_on("Turn 8,", "--save game")
    expect ["2. Tracking Shot", "★ · ·", "g let go", "i redo 2"].all(part => shows(game, part))
    press(game, "ii", "Turn 0,")
    expect not shows(game, "i redo")
  })
}
