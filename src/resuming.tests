// Stopping the game and starting it again changes nothing.
import ./app { App }
import ./evening { Visits, bursts_for }
import ./legibility { expect_legible }
import ./model { RoomNumber }
import ./player { Player }
import ./progress { Progress }

// The game is stopped, and started again from the bytes of its save.
fn Player.restarted(self) -> Player {
  Player.new(App.resumed(Progress.decode(@app.progress().encode())))
}

test "stopping and starting again changes nothing, however often it's done" (
  room: RoomNumber,
  visits: Visits,
) {
  set_time_limit(120s)
  var steady = Player.new(), stopping = Player.new()
  for keys in bursts_for(room, visits) {
    screen = steady.press(keys).runs()
    expect stopping.press(keys).runs() == screen

    // The game opens on the title page with no hint, so she stops only where Enter leads back.
    if steady.app.showing is not :room or steady.app.shows_hint { continue }
    stopping = stopping.restarted()
    expect stopping.press("\r").runs() == screen
    expect stopping.app == steady.app
  }
}

test "the game starts again on the title page, with no hint and no question" {
  var player = Player.new()
  screen = player.press("\rnw")
  _ = player.press(each("h", "h?", "hq"))
  player = player.restarted()
  title = player.press("")
  expect title.text().contains("Press Enter to carry on in room 2, Tracking Shot.")
  expect_legible(title)
  expect player.press("\r").runs() == screen.runs()
}
