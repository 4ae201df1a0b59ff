// The state of the interface, and what the player can do to it.
part title_page

import ./attempt { Attempt, is_as_good }
import ./gallery { Exhibit, exhibits }
import ./progress { Progress, SavedRoom, Unreadable }
import ./scene { Action }

pub table Award | mark: Str {
  unearned      | "·"
  escaped       | "✓"
  in_par        | "★"
}

pub type App {
  // There's one for each room, so the player can leave a room and come back to it.
  pub readonly attempts: List<Attempt>,
  pub readonly room: Size = 0,
  pub readonly shows_hint: Bool = false,
  pub readonly showing: Showing = :title(Greeting {}),
  pub readonly asks_to_quit: Bool = false,
} where room < attempts.size == exhibits.size
  claim every room in 0..@attempts.size {
    identical(@attempts[room].opening, exhibits[room].plan.opening_scene())
  }
  claim every method { keeps_awards(old self, self) }
  // A room keeps its state while she's in another, and her best changes only as she escapes from
  // it.
  claim every method {
    every room in 0..@attempts.size {
      (was, is_now) = ((old @attempts)[room], @attempts[room])
      identical(is_now, was)
        or (room == old @room == @room
          and (is_now.best == was.best
            or (is_now.now.status() is :escaped and is_now.best == is_now.now.turn)))
    }
  }

// No tick or star is lost.
pub spec fn keeps_awards(earlier: App, later: App) -> Bool {
  every room in 0..later.attempts.size {
    is_as_good(later.attempts[room].best, earlier.attempts[room].best)
  }
}

pub spec fn App.differs_only_in_asking(self, other: App) -> Bool {
  identical(self, App { ..other, asks_to_quit: @asks_to_quit })
}

pub fn App.new() -> App {
  claim every attempt in result.attempts { attempt.best is none and attempt.now.turn == 0 }

  App { attempts: exhibits.map(exhibit => Attempt.new(exhibit.plan.opening_scene())) }
}

// The room that she's in, and every room's plan, steps, undos and best.
pub spec fn App.is_saved_as(self, saved: Progress) -> Bool {
  saved.room == @room and saved.rooms.size == @attempts.size and every room in 0..@attempts.size {
    saved.rooms[room].plan == exhibits[room].plan
      and saved.rooms[room].steps == @attempts[room].steps
      and saved.rooms[room].undone == @attempts[room].undone
      and saved.rooms[room].best == @attempts[room].best
  }
}

pub fn App.progress(self) -> Progress {
  claim @is_saved_as(result)

  rooms = List.filled_by(exhibits.size, room => SavedRoom {
    plan: exhibits[room].plan,
    steps: @attempts[room].steps,
    undone: @attempts[room].undone,
    best: @attempts[room].best,
  })

  Progress { rooms, room: @room }
}

// The game as she left it, behind a title page that greets her.
pub fn App.resumed(saved: Progress) -> App {
  // **Stopping and starting again changes nothing.**
  claim every was: App {
    if was.is_saved_as(saved) {
      succeeds and identical(result.attempts, was.attempts) and result.room == was.room
    }
  }

  // She's to be told just when some room isn't in the save as it now is.
  claim if succeeds {
    result.has_untold_changes() != every room in 0..exhibits.size { saved.has(exhibits[room].plan) }
  }

  app = App { attempts: replayed_rooms(saved), room: room_to_carry_on_in(saved) }
  App { ..app, showing: :title(app.greeting(saved)) }
}

// An attempt for each room of the gallery. One that has changed since the save starts afresh.
fn replayed_rooms(saved: Progress) -> List<Attempt> {
  claim if succeeds {
    result.size == exhibits.size and every room in 0..exhibits.size {
      identical(result[room].opening, exhibits[room].plan.opening_scene())
    }
  }

  claim every was: App {
    if was.is_saved_as(saved) { succeeds and identical(result, was.attempts) }
  }

  // There would be nowhere to keep the progress of the extra rooms.
  if saved.rooms.size > exhibits.size { fail Unreadable.other_release }

  proof plans_differ()
  var attempts = List<Attempt>()
  for room, exhibit in exhibits {
    invariant attempts.size == room and every done in 0..room {
      identical(attempts[done].opening, exhibits[done].plan.opening_scene())
    }

    invariant every was: App {
      if was.is_saved_as(saved) { identical(attempts, was.attempts[..room]) }
    }

    attempts.push(saved.attempt_at(exhibit.plan) else Attempt.new(exhibit.plan.opening_scene()))
  }

  attempts
}

// The room that she was in, wherever it now is. If it has changed, it's the one with its number.
fn room_to_carry_on_in(saved: Progress) -> Size {
  was_in = saved.rooms[saved.room].plan
  exhibits.find_where(exhibit => exhibit.plan == was_in) else saved.room
}

// Otherwise a save couldn't tell the rooms apart.
proof fn plans_differ() {
  claim every one in 0..exhibits.size {
    every other in 0..one { exhibits[one].plan != exhibits[other].plan }
  }
}

pub fn App.exhibit(self) -> read Exhibit { exhibits[@room] }

pub fn App.attempt(self) -> read Attempt { @attempts[@room] }

pub fn App.award(self, room: Size) -> Award {
  require room < @attempts.size

  claim (result is :unearned) == (@attempts[room].best is none)
  claim (result is :in_par) == is_as_good(@attempts[room].best, exhibits[room].par)

  best = @attempts[room].best else return :unearned
  if best <= exhibits[room].par { :in_par } else { :escaped }
}

pub fn App.act(edit self, action: Action) {
  // **The preview never lies.** She makes just the move that was forecast, and it can be undone.
  claim if (old @attempts)[@room].now.after(action) is some(next) {
    identical(@attempt().now, next)
      and @attempt().follows((old @attempts)[@room])
      and @attempt().undone == 0
  } else {
    identical(self, old self)
  }

  // An escape earns a tick, or a star if it's within par.
  claim if (old @attempts)[@room].now.after(action) is some(next) and next.status() is :escaped {
    @award(@room) is :in_par or (@award(@room) is :escaped and next.turn > exhibits[@room].par)
  }

  @attempts[@room].act(action)
}

pub fn App.undo(edit self) {
  // **No mistake is final.**
  claim @attempt().has_history_of((old @attempts)[@room])
  claim if (old @attempts)[@room].has_past() {
    (old @attempts)[@room].follows(@attempt())
      and @attempt().undone == (old @attempts)[@room].undone + 1
  } else {
    identical(self, old self)
  }

  @attempts[@room].undo()
}

pub fn App.redo(edit self) {
  // **Redo invents nothing.** It steps on through this room's own scenes.
  claim @attempt().has_history_of((old @attempts)[@room])
  claim if (old @attempts)[@room].undone > 0 {
    @attempt().follows((old @attempts)[@room])
      and @attempt().undone == (old @attempts)[@room].undone - 1
  } else {
    identical(self, old self)
  }

  @attempts[@room].redo()
}

pub fn App.restart(edit self) {
  claim if (old @attempts)[@room].now.turn == 0 {
    identical(self, old self)
  } else {
    identical(@attempt().now, @attempt().opening)
      and @attempt().follows((old @attempts)[@room])
      and @attempt().undone == 0
  }

  @attempts[@room].restart()
}

pub fn App.toggle_hint(edit self) { @shows_hint = not @shows_hint }

pub fn App.ask_to_quit(edit self) { @asks_to_quit = true }

pub fn App.stop_asking(edit self) { @asks_to_quit = false }

pub fn App.has_something_to_lose(self) -> Bool {
  claim result != every room in 0..@attempts.size {
    @award(room) is :unearned and not @attempts[room].has_past() and @attempts[room].undone == 0
  }

  // **One slip never loses everything.** With nothing to lose, a new game has the very same rooms.
  claim result or every room in 0..@attempts.size {
    identical(@attempts[room], Attempt.new(@attempts[room].opening))
  }

  @attempts.any(attempt => attempt.best is not none or not attempt.steps.is_empty())
}

pub fn App.is_finished(self) -> Bool {
  claim result == every room in 0..@attempts.size { @award(room) is not :unearned }

  @attempts.all(attempt => attempt.best is not none)
}

// Any room can be visited, and the last one is next to the first.
pub fn App.change_room(edit self, by: Int) {
  @room = (@room + by).floor_mod(@attempts.size)
  @shows_hint = false
}

// Once she's out of a room, this leads to the next one that she hasn't escaped from.
pub fn App.go_on(edit self) {
  if @attempt().now.status() is not :escaped { return }

  for ahead in 1..@attempts.size {
    if @attempts[(@room + ahead) % @attempts.size].best is none { return @change_room(ahead) }
  }
}

// What `keeps_awards` means for the marks that she sees.
pub proof fn a_mark_only_improves(earlier: App, later: App, room: Size) {
  require keeps_awards(earlier, later), room < exhibits.size

  claim if earlier.award(room) is :in_par { later.award(room) is :in_par }
  claim if earlier.award(room) is :escaped { later.award(room) is not :unearned }
}
