// The file that progress is saved in, which one running game has to itself.
import file_details
import io
import sha256 { sha256 }
import system { FsError }
import ./progress { Progress, Unreadable }
import ./save_memory { Hash, Memory }

pub type Problem =
  | in_use
  | no_folder
  | cant_make_folder(FsError)
  | rewritten
  | unreadable(Unreadable)
  | disk(FsError)

pub Problem is Shown {
  fn text(self) -> LogLine {
    match self {
      :in_use => "another running game is using it"
      :no_folder => "its folder is missing"
      :cant_make_folder(reason) => "its folder can't be made: {reason}"
      :rewritten => "something else has changed the file"
      :unreadable(why) => why.message
      :disk(reason) => "{reason}"
    }
  }
}

pub type SaveFile {
  path: Path,
  // It's none while the folder can't be written to, and then nothing is saved.
  lock: io.Lock?,
  memory: Memory,
}

// This is long enough for a game that was just killed, or told to end, to let go of its lock.
const lock_wait = 500ms

pub fn make_folder(folder: Path) fails Problem {
  io.make_folders(folder) catch e {
    // That also fails if the folder is there and can't be synced, which needn't stop the game.
    found = io.stat(folder) catch _ { none }
    if found?.kind != :folder { fail Problem.cant_make_folder(e.reason) }
  }
}

// Also returns the progress that's in the file, or none if that's missing. It makes the lock file
// if there's none yet, and changes nothing else.
pub fn open(path: Path) -> (SaveFile, Progress?) fails Problem {
  claim never uses files except [files.read, take_lock]

  // No lock is left beside something that plainly isn't a save.
  _ = read(path)
  lock: io.Lock? = take_lock(path) catch :disk(_) { none }

  // It's read again, since another game may have saved before it let go of the lock.
  found = read(path) else return (SaveFile { path, lock, memory: Memory.new(none) }, none)
  saved = Progress.decode(found) catch why { fail Problem.unreadable(why) }
  (SaveFile { path, lock, memory: Memory.new(sha256(found)) }, saved)
}

// Whatever happens, the file then holds its old contents or the new, and never a part of either.
pub fn SaveFile.save(edit self, saved: Progress) fails Problem {
  // **The save is safe.** It replaces only what this game has read or written.
  claim before io.save(_, _, _) {
    last read returned found and if found is some(version) { (old @memory).has(sha256(version)) }
  }

  // It comes to remember nothing but what it has tried to write.
  claim every hash: Hash {
    if @memory.has(hash) { (old @memory).has(hash) or hash == sha256(saved.encode()) }
  }

  // It succeeds only if the progress is then in the file.
  claim if succeeds {
    any io.save(path, data, durable) returned _ {
      identical(path, @path) and data == saved.encode() and durable
    } or (last read returned found and found == saved.encode())
  }

  if @lock is none { @lock = take_lock(@path) }

  (found, contents) = (read(@path), saved.encode())
  (found_hash, new_hash) = (found.map(version => sha256(version)), sha256(contents))
  if not @memory.may_replace(found_hash) { fail Problem.rewritten }

  @memory.note_found(found_hash)
  if found == contents and @memory.is_safe(new_hash) { return }

  io.save(@path, contents) catch e {
    @memory.note_failed_write(found_hash, new_hash)
    fail problem_of(e, @path, :writing)
  }

  @memory.note_write(new_hash)
}

// Each save puts a new file in the old one's place, so the lock is on another file beside it.
fn take_lock(path: Path) -> io.Lock fails Problem {
  io.lock("{file_details.resolve_link(path)}.lock", lock_wait) catch e {
    fail if e.reason is :busy { Problem.in_use } else { problem_of(e, path, :writing) }
  }
}

// Returns none if the file is missing, and its folder isn't. It reads only the start of one that
// isn't a save.
fn read(path: Path) -> List<u8>? fails Problem {
  {
    file = file_details.open_regular_file(path)
    progress.expect_heading(file.read_exact(0, progress.heading.size) else file.read_all())
    file.read_all()
  } catch e {
    match e {
      io.Error(error) => match problem_of(error, path, :reading) {
        :disk(:missing) => return none
        problem => fail problem
      }
      Unreadable(why) => fail Problem.unreadable(why)
    }
  }
}

type Access = reading | writing

// Why a call on the save or its lock failed. This alone decides that the folder is missing.
fn problem_of(error: io.Error, path: Path, access: Access) -> Problem {
  has_no_folder = match (access, error.reason) {
    // A write would have made a file that's missing.
    (:writing, :missing) => true
    // These may be about the file, or about its folder, as when a link leads into a missing one.
    (_, :missing | :denied) => is_folder_missing(path)
    else => false
  }

  if has_no_folder { :no_folder } else { :disk(error.reason) }
}

// Whether the folder that the file belongs in is known to be missing, wherever any links lead.
// `resolve_link` won't follow a link into such a folder, so this follows them itself.
fn is_folder_missing(path: Path) -> Bool {
  {
    // This also fails if the links lead round in a circle.
    if io.stat(path) is not none { return false }

    folder: Path = path.parent() else "."
    if file_details.metadata(path, follow: false) is none { return io.stat(folder) is none }

    target = system.decode_file_name(file_details.link_target(path))
    is_folder_missing(
      system.any_path(if target.starts_with("/") { target } else { "{folder}/{target}" })
    )
  } catch _ {
    false
  }
}
