import system { FakeDisk }
import ./app { App }

with Fs, Disk, FileInfo, FileControl = FakeDisk.new()

// She has waited this many turns in the first room.
fn on_turn(turn: Size) -> Progress {
  var app = App.new()
  for _ in 0..turn { app.act(:wait) }
  app.progress()
}

fn opened(path: Path = "game") -> SaveFile { open(path).0 }

fn saved_on_turn(turn: Size) -> SaveFile {
  var file = opened()
  file.save(on_turn(turn))
  file
}

test "a missing file is a new game, and what's saved is there the next time" {
  expect open("game").1 is none and not Fs.files.has("game")
  _ = saved_on_turn(2)
  expect open("game").1 == on_turn(2)
}

test "a file that can't be read is refused, and left as it was" {
  whole = on_turn(2).encode()
  (contents, why) = each(
    (List<u8>(), Unreadable.empty),
    (copy "hello".bytes, Unreadable.not_a_save),
    (copy whole[..5], Unreadable.damaged),
    (copy whole[..whole.size - 1], Unreadable.damaged),
  )
  Fs.files["game"] = contents
  expect open("game") fails problem and problem == :unreadable(why)
  expect io.read("game") == contents
}

test "so are a folder, a forbidden file, and a file whose folder is missing" {
  io.make_folders("folder")
  expect open("folder") fails :disk(:is_folder)
  expect open("nowhere/game") fails :no_folder
  expect io.list_names(".") == ["folder"]

  _ = saved_on_turn(1)
  Fs.denied = ["game"]
  expect open("game") fails :disk(:denied)
}

test "a file is refused by any name while another game has it, saved or not" {
  file_details.make_symlink("game", "link")
  var first = opened()
  if each(false, true) { first.save(on_turn(1)) }
  expect open("game") fails :in_use
  expect open("link") fails :in_use
  expect open("other").1 is none
  _ = take first
  _ = opened("link")
}

test "a full disk leaves the last good save, and doesn't matter if nothing has changed" {
  var file = saved_on_turn(1)
  Fs.free_bytes = 0
  file.save(on_turn(1))
  expect file.save(on_turn(2)) fails :disk(:full)
  expect io.read("game") == on_turn(1).encode()

  Fs.free_bytes = 1_000_000
  file.save(on_turn(3))
  expect io.read("game") == on_turn(3).encode()
}

test "wherever a save fails, the file is whole, and the next save outlasts a power cut" {
  var file = opened()
  if each(false, true) { file.save(on_turn(1)) }
  Fs.failing_changes = [each(0..8)]
  file.save(on_turn(2)) catch _ {}
  Fs.failing_changes = []
  expect [none, on_turn(1).encode(), on_turn(2).encode()].has(read("game"))

  last = on_turn(each(1, 2, 3))
  file.save(last)
  _ = take file
  Disk.restart(each(0..4))
  expect open("game").1 == last
}

test "a file that something else has written isn't replaced, and one that's removed comes back" {
  var file = saved_on_turn(1)
  contents = each(on_turn(7).encode(), copy "hello".bytes)
  io.save("game", contents)
  expect file.save(on_turn(2)) fails :rewritten | :unreadable(:not_a_save)
  expect io.read("game") == contents

  io.remove("game")
  file.save(on_turn(1))
  expect io.read("game") == on_turn(1).encode()
}

test "a game that couldn't take the lock plays, and saves once it has it" {
  Fs.files["game"] = on_turn(1).encode()
  Fs.denied = ["game.lock"]
  var file = opened()
  expect file.save(on_turn(2)) fails :disk(:denied)

  Fs.denied = []
  other = opened()
  expect file.save(on_turn(2)) fails :in_use
  _ = take other
  file.save(on_turn(2))
  expect open("game") fails :in_use
  expect io.read("game") == on_turn(2).encode()
}

type FewTurns = Int where 0 <= it <= 3
type Change = Int where 0 <= it < 8

// What can happen during play to a save that's on a drive.
type Happening =
  | save(FewTurns)
  | failing_save(FewTurns, Change)
  | plug_or_unplug
  | set_aside
  | put_back
  | overwrite

fn move_if_there(from: Path, to: Path) {
  if io.exists(from) { io.rename(from, to) }
}

// While the drive is unplugged, its folder is either missing, or is the one that it's mounted on.
fn plug_or_unplug() {
  if io.exists("unplugged") {
    move_if_there("drive", "mount_point")
    io.rename("unplugged", "drive")
  } else {
    io.rename("drive", "unplugged")
    move_if_there("mount_point", "drive")
  }
}

fn expect_saves_whenever_it_may(has_mount_point: Bool, happenings: [Happening]) {
  io.make_folders("drive")
  if has_mount_point { io.make_folders("mount_point") }
  var file = opened("drive/game")
  strangers = on_turn(9).encode()
  for happening in happenings {
    (has_folder, is_changed) = (io.exists("drive"), Fs.files.get("drive/game") == strangers)
    match happening {
      :save(turn) if not has_folder => expect file.save(on_turn(turn)) fails :no_folder
      :save(turn) if is_changed => expect file.save(on_turn(turn)) fails :rewritten
      :save(turn) => {
        file.save(on_turn(turn))
        expect io.read("drive/game") == on_turn(turn).encode()
      }
      :failing_save(turn, change) => {
        Fs.failing_changes = [change]
        file.save(on_turn(turn)) catch _ {}
        Fs.failing_changes = []
      }
      :plug_or_unplug => plug_or_unplug()
      :set_aside => move_if_there("drive/game", "drive/aside")
      :put_back => move_if_there("drive/aside", "drive/game")
      :overwrite => if has_folder { io.save("drive/game", strangers) }
    }

    if is_changed and happening is :save(_) | :failing_save(_, _) {
      expect io.read("drive/game") == strangers
    }
  }
}

test "whatever came before, it saves just when the file is missing or as the game left it" (
  has_mount_point: Bool,
  happenings: List<Happening>,
) {
  expect_saves_whenever_it_may(has_mount_point, happenings)
}

test "saving resumes when a drive comes back, whether or not the saves around that failed" {
  (before, meanwhile) = (each(0..8), each(Happening.save(2), :failing_save(2, 0)))
  expect_saves_whenever_it_may(each(false, true), [
    :failing_save(1, before),
    :plug_or_unplug,
    meanwhile,
    meanwhile,
    :plug_or_unplug,
    :save(3),
    :plug_or_unplug,
    :save(0),
  ])
}

test "an earlier save of its own, which it has replaced since, counts as a change" {
  var file = saved_on_turn(1)
  if each(false, true) {
    io.rename("game", "aside")
    file.save(on_turn(2))
    io.rename("aside", "game")
  }

  file.save(on_turn(3))
  io.save("game", on_turn(1).encode())
  expect file.save(on_turn(4)) fails :rewritten
}

// Makes a link to `target` in one of several ways, and returns the name that leads there.
fn some_link_to(target: Path) -> Path {
  io.make_folders("links")
  match each(0..4) {
    0 => file_details.make_symlink(system.any_path("../{target}"), "links/game")
    1 => file_details.make_symlink(system.any_path("/here/{target}"), "links/game")
    2 => {
      file_details.make_symlink(target, "next")
      file_details.make_symlink("../next", "links/game")
    }
    else => {
      file_details.make_symlink(target, "link")
      return "link"
    }
  }

  "links/game"
}

fn refusal_of(path: Path) -> Problem? {
  _ = open(path) catch problem { return problem }
  none
}

test "a link is opened or refused just as the place that it leads to is" {
  io.make_folders("usb")
  io.save("usb/saved", on_turn(1).encode())
  io.save("usb/other", "hello")
  file_details.make_symlink("gone", "dangling")
  (target, refusal): (Path, Problem?) = each(
    ("usb/saved", none),
    ("usb/new", none),
    ("usb/other", :unreadable(:not_a_save)),
    ("usb", :disk(:is_folder)),
    ("usb/other/deeper/game", :disk(:not_folder)),
    ("gone/game", :no_folder),
    ("gone/../game", :no_folder),
    ("usb/gone/deeper/game", :no_folder),
    ("dangling/game", :no_folder),
  )
  link = some_link_to(target)
  before = (copy Fs.files, copy Fs.folders)
  expect refusal_of(link) == refusal and refusal_of(target) == refusal
  if refusal is not none { expect (Fs.files, Fs.folders) == before }
}

test "a save through a link says when its folder is away, and resumes when it's back" {
  io.make_folders("usb")
  if each(false, true) { io.save("usb/game", on_turn(1).encode()) }
  link = some_link_to("usb/game")

  // It may have had to start without its lock.
  if each(false, true) { Fs.denied = ["usb/game.lock"] }
  var file = opened(link)
  Fs.denied = []

  io.rename("usb", "unplugged")
  expect file.save(on_turn(2)) fails :no_folder
  io.rename("unplugged", "usb")
  file.save(on_turn(3))
  expect io.read("usb/game") == on_turn(3).encode()
}

test "links that lead round in a circle are refused" {
  file_details.make_symlink("game", "game")
  expect open("game") fails :disk(:invalid)
}
