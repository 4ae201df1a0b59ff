import system { FakeDisk }
import ./app { App }

with Fs, Disk, FileInfo, FileControl = FakeDisk.new()

// She has waited this many turns in the first room.
fn on_turn(turn: Size) -> Progress {
  var app = App.new()
  for _ in 0..turn { app.act(:wait) }
  app.progress()
}

fn opened(path: Path = "game") -> SaveFile { open(path).0 }

fn saved_on_turn(turn: Size) -> SaveFile {
  var file = opened()
  file.save(on_turn(turn))
  file
}

test "a missing file is a new game, and what's saved is there the next time" {
  expect open("game").1 is none and not Fs.files.has("game")
  _ = saved_on_turn(2)
  expect open("game").1 == on_turn(2)
}

test "a file that can't be read is refused, and left as it was" {
  whole = on_turn(2).encode()
  (contents, why) = each(
    (List<u8>(), Unreadable.empty),
    (copy "hello".bytes, Unreadable.not_a_save),
    (copy whole[..5], Unreadable.damaged),
    (copy whole[..whole.size - 1], Unreadable.damaged),
  )
  Fs.files["game"] = contents
  expect open("game") fails problem and problem == :unreadable(why)
  expect io.read("game") == contents
}

test "so are a folder, a forbidden file, and a file whose folder is missing" {
  io.make_folders("folder")
  expect open("folder") fails :disk(:is_folder)
  expect open("nowhere/game") fails :no_folder
  expect io.list_names(".") == ["folder"]

  _ = saved_on_turn(1)
  Fs.denied = ["game"]
  expect open("game") fails :disk(:denied)
}

test "a file is refused by any name while another game has it, saved or not" {
  file_details.make_symlink("game", "link")
  var first = opened()
  if each(false, true) { first.save(on_turn(1)) }
  expect open("game") fails :in_use
  expect open("link") fails :in_use
  expect open("other").1 is none
  _ = take first
  _ = opened("link")
}

test "a full disk leaves the last good save, and doesn't matter if nothing has changed" {
  var file = saved_on_turn(1)
  Fs.free_bytes = 0
  file.save(on_turn(1))
  expect file.save(on_turn(2)) fails :disk(:full)
  expect io.read("game") == on_turn(1).encode()

  Fs.free_bytes = 1_000_000
  file.save(on_turn(3))
  expect io.read("game") == on_turn(3).encode()
}

test "wherever a save fails, the file is whole, and the next save outlasts a power cut" {
  var file = opened()
  if each(false, true) { file.save(on_turn(1)) }
  Fs.failing_changes = [each(0..8)]
  file.save(on_turn(2)) catch _ {}
  Fs.failing_changes = []
  expect [none, on_turn(1).encode(), on_turn(2).encode()].has(read("game"))

  last = on_turn(each(1, 2, 3))
  file.save(last)
  _ = take file
  Disk.restart(each(0..4))
  expect open("game").1 == last
}

test "a file that something else has written isn't replaced, and one that's removed comes back" {
  var file = saved_on_turn(1)
  contents = each(on_turn(7).encode(), copy "hello".bytes)
  io.save("game", contents)
  expect file.save(on_turn(2)) fails :rewritten | :unreadable(:not_a_save)
  expect io.read("game") == contents

  io.remove("game")
  file.save(on_turn(1))
  expect io.read("game") == on_turn(1).encode()
}

test "a game that couldn't take the lock plays, and saves once it has it" {
  Fs.files["game"] = on_turn(1).encode()
  Fs.denied = ["game.lock"]
  var file = opened()
  expect file.save(on_turn(2)) fails :disk(:denied)

  Fs.denied = []
  other = opened()
  expect file.save(on_turn(2)) fails :in_use
  _ = take other
  file.save(on_turn(2))
  expect open("game") fails :in_use
  expect io.read("game") == on_turn(2).encode()
}
