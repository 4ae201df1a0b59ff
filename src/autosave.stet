// Saves in a task of its own, so that no move has to wait for the disk.
import tasks
import ./app { App }
import ./progress { Progress }
import ./save_file { Problem, SaveFile }

// The view hands its progress to the saver through this.
pub shared port Saves = Outbox { ask, close, waiting, begin, finish, is_idle, is_closed, problem }

// With --no-save, it takes nothing.
default Saves = Outbox {}

const asked = tasks.Notify.new()

// It's woken as each save ends, whether or not that worked.
pub const finished = tasks.Notify.new()

// The changes that come within this long of a save are saved together. That leaves most of a second
// for the disk.
const rest = 200ms

pub type Urgency = soon | now

pub type Outbox {
  // It's none if there's no saver.
  latest: Progress? = none,
  waiting_for: Urgency? = none,
  is_saving: Bool = false,
  has_game_ended: Bool = false,
  // Why the last save that was tried failed.
  last_problem: Problem? = none,
}

// `saved` is the progress that the game starts with.
pub fn Outbox.new(take saved: Progress) -> Outbox { Outbox { latest: saved } }

// Returns whether a save will be tried.
fn Outbox.ask(edit self, current: Progress, urgency: Urgency) -> Bool {
  if @latest is none or (urgency is :soon and @latest == current) { return false }
  (@latest, @waiting_for) = (current, urgency)
  asked.wake_all()
  true
}

fn Outbox.close(edit self) {
  @has_game_ended = true
  asked.wake_all()
}

fn Outbox.waiting(self) -> Urgency? { @waiting_for }

fn Outbox.begin(edit self) -> Progress {
  (@waiting_for, @is_saving) = (none, true)
  @latest else panic("a save begins only when it's been asked for")
}

fn Outbox.finish(edit self, problem: Problem?) {
  (@last_problem, @is_saving) = (problem, false)
  finished.wake_all()
}

fn Outbox.is_idle(self) -> Bool { @waiting_for is none and not @is_saving }

fn Outbox.is_closed(self) -> Bool { @has_game_ended }

fn Outbox.problem(self) -> Problem? { @last_problem }

// Every save is asked for here. Returns whether one will be tried.
fn request(app: App, urgency: Urgency) -> Bool {
  // **A changed room's progress is never dropped before I've been told.**
  claim if app.has_untold_changes() { Saves.ask never called }
  claim before Saves.ask(current, _) { current == app.progress() }

  not app.has_untold_changes() and Saves.ask(app.progress(), urgency)
}

// Does nothing unless the progress has changed.
pub fn save_soon(app: App) { _ = request(app, :soon) }

// Waits for the disk, and returns whether the progress is safely on it.
pub fn save_now(app: App) -> Bool {
  request(app, :now) and finished.wait_until(() => Saves.is_idle()) and Saves.problem() is none
}

// It has to be called as the game ends, since `serve` doesn't return without it.
pub fn save_last(app: App) {
  _ = request(app, :now)
  Saves.close()
}

// Saves whatever is asked for, until the game has ended. A signal doesn't cancel it.
pub fn serve(edit file: SaveFile) {
  tasks.uncanceled(
    forever,
    () => while asked.wait_until(() => Saves.waiting() is not none or Saves.is_closed()) {
      if Saves.waiting() is none { return }
      Saves.finish(try_to_save(edit file, Saves.begin()))
      _ = asked.wait_until(rest, () => Saves.waiting() == :now or Saves.is_closed())
    },
  )
}

fn try_to_save(edit file: SaveFile, current: Progress) -> Problem? {
  file.save(current) catch problem { return problem }
  none
}
