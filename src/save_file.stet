// The file that progress is saved in, which one running game has to itself.
import file_details
import io
import sha256 { sha256 }
import system { FsError }
import ./progress { Progress, Unreadable }

pub type Problem =
  | in_use
  | no_folder
  | cant_make_folder(FsError)
  | rewritten
  | unreadable(Unreadable)
  | disk(FsError)

pub Problem is Shown {
  fn text(self) -> LogLine {
    match self {
      :in_use => "another running game is using it"
      :no_folder => "its folder is missing"
      :cant_make_folder(reason) => "its folder can't be made: {reason}"
      :rewritten => "something else has changed the file"
      :unreadable(why) => why.message
      :disk(reason) => "{reason}"
    }
  }
}

pub type SaveFile {
  path: Path,
  // It's none while the folder can't be written to, and then nothing is saved.
  lock: io.Lock?,
  // What this game may have left in the file. There are two after a save fails, since that may
  // have happened before or after the file was replaced.
  versions: List<List<u8>>,
  // What it may have left in files that then went away, and could come back, as on a drive that's
  // plugged in again. They're hashed, since each save that fails meanwhile can add one.
  away: List<[u8; 32]> = [],
  // After a save fails, what's read from the file may not outlast a power cut.
  is_in_doubt: Bool = false,
}

// This is long enough for a game that was just killed, or told to end, to let go of its lock.
const lock_wait = 500ms

pub fn make_folder(folder: Path) fails Problem {
  io.make_folders(folder) catch e {
    // That also fails if the folder is there and can't be synced, which needn't stop the game.
    found = io.stat(folder) catch _ { none }
    if found?.kind != :folder { fail Problem.cant_make_folder(e.reason) }
  }
}

// Also returns the progress that's in the file, or none if that's missing. It changes nothing.
pub fn open(path: Path) -> (SaveFile, Progress?) fails Problem {
  claim never uses files except [files.read, take_lock]

  // No lock is left beside something that plainly isn't a save.
  _ = read(path)
  lock: io.Lock? = take_lock(path) catch :disk(_) { none }

  // It's read again, since another game may have saved before it let go of the lock.
  found = read(path) else return (SaveFile { path, lock, versions: [] }, none)
  saved = Progress.decode(found) catch why { fail Problem.unreadable(why) }
  (SaveFile { path, lock, versions: [found] }, saved)
}

// Whatever happens, the file then holds its old contents or the new, and never a part of either.
pub fn SaveFile.save(edit self, saved: Progress) fails Problem {
  // **The save is safe.** It replaces only what this game has read or written.
  claim before io.save(_, _, _) {
    last read returned found
      and if found is some(version) {
        (old @versions).has(version) or (old @away).has(sha256(version))
      }
  }

  // It succeeds only if the progress is then in the file.
  claim if succeeds {
    any io.save(path, data, durable) returned _ {
      identical(path, @path) and data == saved.encode() and durable
    } or (last read returned found and found == saved.encode())
  }

  if @lock is none { @lock = take_lock(@path) }

  (found, contents) = (read(@path), saved.encode())
  @recognize(found)
  if found == contents and not @is_in_doubt { return }

  io.save(@path, contents) catch e {
    @versions.retain(version => found == version)
    @versions.push(contents)
    @is_in_doubt = true
    fail problem_of(e, @path)
  }

  (@versions, @is_in_doubt) = ([contents], false)
}

// Fails unless the file is missing, or is as this game left it.
fn SaveFile.recognize(edit self, found: List<u8>?) fails Problem {
  version = found else return @switch_to([])
  if @away.find(sha256(version)) is some(at) {
    _ = @away.remove(at)
    @switch_to([version])
  } else if not @versions.has(version) {
    fail Problem.rewritten
  }
}

// The file that it was saving to has gone away, and the one in its place has these versions.
fn SaveFile.switch_to(edit self, take versions: List<List<u8>>) {
  for version in @versions { @away.push(sha256(version)) }
  (@versions, @is_in_doubt) = (versions, true)
}

// Each save puts a new file in the old one's place, so the lock is on another file beside it.
fn take_lock(path: Path) -> io.Lock fails Problem {
  io.lock("{file_details.resolve_link(path)}.lock", lock_wait) catch e {
    fail if e.reason is :busy { Problem.in_use } else { problem_of(e, path) }
  }
}

// Returns none if the file is missing, and its folder isn't. It reads only the start of one that
// isn't a save.
fn read(path: Path) -> List<u8>? fails Problem {
  {
    file = file_details.open_regular_file(path)
    progress.expect_heading(file.read_exact(0, progress.heading.size) else file.read_all())
    file.read_all()
  } catch e {
    match e {
      io.Error { reason: :missing, .. } if not is_folder_missing(path) => return none
      io.Error(error) => fail problem_of(error, path)
      Unreadable(why) => fail Problem.unreadable(why)
    }
  }
}

// A write through a link into a missing folder fails as denied.
fn problem_of(error: io.Error, path: Path) -> Problem {
  if error.reason is :missing or (error.reason is :denied and is_folder_missing(path)) {
    :no_folder
  } else {
    :disk(error.reason)
  }
}

// Whether the folder that the file belongs in is known to be missing, wherever any links lead.
// `resolve_link` won't follow a link into such a folder, so this follows them itself.
fn is_folder_missing(path: Path) -> Bool {
  {
    // This also fails if the links lead round in a circle.
    if io.stat(path) is not none { return false }

    folder: Path = path.parent() else "."
    if file_details.metadata(path, follow: false) is none { return io.stat(folder) is none }

    target = system.decode_file_name(file_details.link_target(path))
    is_folder_missing(
      system.any_path(if target.starts_with("/") { target } else { "{folder}/{target}" })
    )
  } catch _ {
    false
  }
}
