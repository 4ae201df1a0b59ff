import ./other_release
import ./player { screen_after }

// A game that was saved in this room, by a release in which the `changed` rooms had other cameras.
fn resumed_in(room: Int, changed: [Size] = []) -> App {
  var app = App.new()
  app.change_room(room)
  var saved = app.progress()
  for at in changed { other_release.forge(edit saved, at, :lower_view) }
  App.resumed(saved)
}

fn foot_of(app: App) -> List<Text> { draw(app).text().lines()[22..].map(line => copy line.trim()) }

test "the help fits on the page, with no part of it cut off or covered" {
  frame = draw(each(App.new(), resumed_in(4, changed: List.filled_by(10, room => room))))
  text = frame.text()
  expect frame.columns == 80 and frame.rows == 24
  expect (story + "\n" + rail_note).lines().all(line => text.contains(line))
  expect legend.all(((look, meaning)) => text.contains("{look.glyph} {meaning}"))
  expect keys.all(((key, use)) => text.contains("{key.pad_end(key_width)}{use}"))
}

test "the title page names the room to carry on in, if there's any progress" {
  expect foot_of(resumed_in(0)) == ["", "Press Enter to play."]
  expect foot_of(resumed_in(4))
    == ["", "Press Enter to carry on in room 5, Descending a Staircase."]

  var app = App.new()
  app.act(:wait)
  expect foot_of(App.resumed(app.progress()))[1].contains("carry on in room 1,")
}

test "the title page names each room that starts afresh" {
  expect foot_of(resumed_in(1, changed: [1])) == [
    "Room 2 starts afresh, since it has changed.",
    "Press Enter to carry on in room 2, Tracking Shot.",
  ]
  expect foot_of(resumed_in(0, changed: List.filled_by(10, room => room)))[0]
    == "Rooms 1, 2, 3, 4, 5, 6, 7, 8, 9 and 10 start afresh, since they've changed."
}

test "the help that comes back later is the usual one" {
  var app = resumed_in(1, changed: [1])
  app.accept_changes_and_play()
  app.open_help()
  expect foot_of(app) == ["", "Press Enter to play."]
}

test "the help explains the marks for what's coming and going" {
  expect screen_after("?").contains("++ lit next turn, so safe")
  expect screen_after("?").contains("-- dark next turn, so not safe")
}

test "the help explains the view on walls and on the display, a fall, and the rail" {
  expect screen_after("p?").contains(
    each(
      "▓▓ a wall in the view",
      "·░ dark display in the view",
      ">< you, fallen or about to fall",
      "── the trolley's rail, overhead",
      "Over the display, the right half of a",
      "rail's cell tells if it will hold you:",
      "─+ ─: ─) will, and ─- ─╌ │. won't.",
    )
  )
}

test "the help lists the key for redo" {
  expect screen_after("?").contains("u i        undo, or redo")
}
