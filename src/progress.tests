import ./app { App }
import ./gallery { exhibits }
import ./helpers { action_of, escapes }
import ./other_release { Difference }

// She has escaped from the first room, and holds the trolley in the second.
fn sample() -> Progress {
  var app = App.new()
  for key in escapes[0].chars { app.act(action_of(key)) }
  app.go_on()
  for key in "aaaaagwdd".chars { app.act(action_of(key)) }
  app.progress()
}

test "any progress reads back as it was" (progress: Progress) {
  expect Progress.decode(progress.encode()) == progress
}

test "a save that's cut short anywhere is refused" {
  saved = sample().encode()
  expect Progress.decode(saved[..0]) fails :empty
  for size in 1..saved.size { expect Progress.decode(saved[..size]) fails :damaged }
}

test "a save with any one byte changed is refused" (flipped: u8) {
  var saved = sample().encode()
  for at in 0..saved.size {
    saved[at] ^= max(flipped, 1)
    expect Progress.decode(saved) fails :damaged | :not_a_save
    saved[at] ^= max(flipped, 1)
  }
}

test "so is one with more at its end, and anything else" (other: List<u8>) {
  expect Progress.decode(sample().encode() + other + [0]) fails :damaged
  expect Progress.decode(concat([heading, other])) fails :damaged
  expect Progress.decode(concat(["hello", other])) fails :not_a_save
}

test "no two rooms have the same plan, or a save couldn't tell them apart" {
  expect exhibits.all(one => exhibits.count(other => other.plan == one.plan) == 1)
}

test "a room whose layout or camera has changed starts afresh, and only that one" {
  var progress = sample()
  room = each(0, 1)
  other_release.forge(edit progress, room, each(Difference.all))

  var expected = sample()
  expected.rooms[room] = App.new().progress().rooms[room]
  expect App.resumed(progress).progress() == expected
}

test "rooms keep their progress when the gallery is put in another order, or gains a room" {
  var progress = sample()
  progress = Progress { rooms: progress.rooms[..9].reversed(), room: 7 }
  expect App.resumed(progress).progress() == sample()
}

test "progress that this release couldn't keep is refused" {
  var (longer, stranger) = (sample(), sample())
  longer.rooms.push(SavedRoom { ..longer.rooms[0], plan: Plan { drawing: "@C~E", shift: (0, 0) } })
  expect App.resumed(longer) fails :other_release

  stranger.rooms[0].steps.push(:act(:wait))  // She's already out.
  expect App.resumed(stranger) fails :other_release
}

test "a save that has undone more steps than it took is refused" {
  var progress = sample()
  progress.rooms[1].undone = 10
  expect App.resumed(progress) fails :other_release
}

// The last release without redo wrote this, after the sample's keys, another move and an undo.
const before_redo: [u8] = embed "before_redo.save"

test "a save from before there was redo opens, with nothing to redo" {
  expect App.resumed(Progress.decode(before_redo)).progress() == sample()
}
