// The state of the interface, and what the player can do to it.
import ./attempt { Attempt }
import ./gallery { Exhibit, exhibits }
import ./scene { Action }

pub type App {
  // There's one for each room, so the player can leave a room and come back to it.
  pub readonly attempts: List<Attempt>,
  pub readonly room: Size = 0,
  pub readonly shows_hint: Bool = false,
  // The help is also the title page.
  pub readonly shows_help: Bool = true,
} where room < attempts.size == exhibits.size

pub fn App.new() -> App {
  App { attempts: exhibits.map(exhibit => Attempt.new(exhibit.plan.opening_scene())) }
}

pub fn App.exhibit(self) -> read Exhibit { exhibits[@room] }

pub fn App.attempt(self) -> read Attempt { @attempts[@room] }

pub fn App.act(edit self, action: Action) { @attempts[@room].act(action) }

pub fn App.undo(edit self) { @attempts[@room].undo() }

pub fn App.restart(edit self) { @attempts[@room].restart() }

pub fn App.toggle_hint(edit self) { @shows_hint = not @shows_hint }

pub fn App.toggle_help(edit self) { @shows_help = not @shows_help }

pub fn App.is_finished(self) -> Bool { @attempts.all(attempt => attempt.best is not none) }

// Any room can be visited, and the last one is next to the first.
pub fn App.change_room(edit self, by: Int) {
  @room = (@room + by).floor_mod(@attempts.size)
  @shows_hint = false
}

// Once she's out of a room, this leads to the next one that she hasn't escaped from.
pub fn App.go_on(edit self) {
  if @attempt().now.status() is not :escaped { return }

  for ahead in 1..@attempts.size {
    if @attempts[(@room + ahead) % @attempts.size].best is none { return @change_room(ahead) }
  }
}
