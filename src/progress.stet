// What's kept between runs, and the bytes that it's saved as.
import bytes { Bytes }
import crc
import ./attempt { Attempt, Step }
import ./plan { Plan }

// A room is known by its plan, so a release can change its words and its par, and lose nothing.
pub data SavedRoom {
  plan: Plan,
  steps: List<Step>,
  // How many of the last steps she has undone. A save from before there was redo has no such steps.
  undone: Size = 0,
  best: Int?,
}

pub data Progress { rooms: List<SavedRoom>, room: Size } where room < rooms.size

Progress is Bytes { is_saved = true }

// Why a file's contents can't be played on from.
pub table Unreadable | message: LogLine {
  empty              | "it's empty"
  not_a_save         | "it isn't a save of this game"
  damaged            | "it's been cut short or altered"
  other_release      | "it's from a release that this one can't follow"
}

// A save is this line, then the Progress, and then a checksum of both.
pub const heading = "floorscreen save 1\n"
const checksum_size = 4

pub fn Progress.encode(self) -> List<u8> {
  var saved = concat([heading, bytes.encode(self)])
  saved.put_be32(crc.crc32(0, saved))
  saved
}

pub fn expect_heading(start: [u8]) {
  if start.is_empty() { fail Unreadable.empty }
  if start.starts_with(heading) { return }
  fail if heading.bytes.starts_with(start) { Unreadable.damaged } else { Unreadable.not_a_save }
}

pub fn Progress.decode(saved: [u8]) -> Progress {
  expect_heading(saved)
  end = saved.size - checksum_size
  if end < heading.size or saved.be32(end) != crc.crc32(0, saved[..end]) { fail Unreadable.damaged }
  bytes.try_decode<Progress>(saved[heading.size..end]) else fail Unreadable.other_release
}

pub spec fn Progress.has(self, plan: Plan) -> Bool { @rooms.any(room => room.plan == plan) }

// Returns none if no room had this plan when the progress was saved.
pub fn Progress.room_with(self, plan: Plan) -> read SavedRoom? {
  @rooms.first_where(room => room.plan == plan)
}

// That room, played again as far as she had got.
pub fn Progress.attempt_at(self, plan: Plan) -> Attempt? {
  claim if succeeds { (result is not none) == @has(plan) }
  claim if succeeds and result is some(attempt) { identical(attempt.opening, plan.opening_scene()) }
  claim every was: Attempt {
    if @rooms.first_where(room => room.plan == plan) is some(kept)
        and identical(was.opening, plan.opening_scene())
        and was.steps == kept.steps
        and was.undone == kept.undone
        and was.best == kept.best {
      succeeds and result is some(again) and identical(again, was)
    }
  }

  saved = try @room_with(plan)
  Attempt.replayed(plan.opening_scene(), saved.steps, saved.undone, saved.best)
    else fail Unreadable.other_release
}

// **The save is safe.** Whatever is written can be read.
pub proof fn reads_back(saved: Progress) { claim Progress.decode(saved.encode()) == saved }
