// Saves in a task of its own, so that no move has to wait for the disk.
import tasks
import ./progress { Progress }
import ./save_file { Problem, SaveFile }

// The view hands its progress to the saver through this.
pub shared port Saves = Outbox { ask, waiting, begin, finish, problem }

// With --no-save, nothing takes from it.
default Saves = Outbox {}

const asked = tasks.Notify.new()

// The changes that come within this long of a save are saved together. That leaves most of a second
// for the disk.
const rest = 200ms

// The last save is the one that's made as the game ends.
pub type Urgency = soon | last

pub type Outbox {
  latest: Progress? = none,
  waiting_for: Urgency? = none,
  // Why the last save that was tried failed.
  last_problem: Problem? = none,
}

// `saved` is the progress that the game starts with.
pub fn Outbox.new(take saved: Progress) -> Outbox { Outbox { latest: saved } }

fn Outbox.ask(edit self, current: Progress, urgency: Urgency) {
  if urgency is :soon and @latest == current { return }
  (@latest, @waiting_for) = (current, urgency)
  asked.wake_all()
}

fn Outbox.waiting(self) -> Urgency? { @waiting_for }

fn Outbox.begin(edit self) -> Progress {
  @waiting_for = none
  @latest else panic("a save begins only when it's been asked for")
}

fn Outbox.finish(edit self, problem: Problem?) { @last_problem = problem }

fn Outbox.problem(self) -> Problem? { @last_problem }

// Saves whatever is asked for, and returns after the last save. A signal doesn't stop it.
pub fn serve(edit file: SaveFile) {
  tasks.uncanceled(
    forever,
    () => while asked.wait_until(() => Saves.waiting() is not none) {
      is_last = Saves.waiting() == :last
      Saves.finish(try_to_save(edit file, Saves.begin()))
      if is_last { return }
      _ = asked.wait_until(rest, () => Saves.waiting() == :last)
    },
  )
}

fn try_to_save(edit file: SaveFile, current: Progress) -> Problem? {
  file.save(current) catch problem { return problem }
  none
}
