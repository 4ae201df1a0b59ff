// What the screen shows, and what each key does.
import extra/term_ui as ui
import extra/tui { Event, Key }
import ./app { App, keeps_awards }
import ./autosave { Saves }
import ./layout
import ./scene { Action }

const action_keys: List<(Key, Action)> = [
  (:up, :walk(:up)),
  (:left, :walk(:left)),
  (:down, :walk(:down)),
  (:right, :walk(:right)),
  (:char('w'), :walk(:up)),
  (:char('a'), :walk(:left)),
  (:char('s'), :walk(:down)),
  (:char('d'), :walk(:right)),
  (:char(' '), :wait),
  (:char('g'), :grip),
  (:char('t'), :turn(:clockwise)),
  (:char('T'), :turn(:counterclockwise)),
]

// This runs again after every key, so the state changes only inside a handler.
pub fn show(edit app: App) {
  // No key takes away a tick or a star.
  claim keeps_awards(old app, app)

  // **One slip never loses everything.**
  claim before ui.quit() {
    old app.asks_to_quit
      or not (old app).has_something_to_lose()
      or (old app).has_untold_changes()
      or autosave.save_now returned true
  }

  claim if (old app).has_something_to_lose() and not (old app).has_untold_changes() {
    ui.quit never called
      or any autosave.save_now(saved) returned true { saved.progress() == (old app).progress() }
      or any take_answer(_, event) returned _ { event is :key(:char('y' | 'Y'), :plain) }
  }

  // Until she has been told of a changed room, she can do nothing that the save doesn't hold.
  claim if app.has_untold_changes() { app.differs_only_in_asking(old app) }

  // **Being asked, and not quitting, changes nothing.**
  claim if old app.asks_to_quit or app.asks_to_quit { app.differs_only_in_asking(old app) }

  is_about_quitting = handle_quitting(edit app)
  ui.with_size((columns, rows) => {
    // She doesn't move while the player can't see the preview.
    if not layout.fits(columns, rows) { return layout.show_too_small(app) }

    if not is_about_quitting { handle_keys(edit app) }
    autosave.save_soon(app)
    layout.show(app, Saves.problem(), columns, rows)
  })

  // This comes last, since each handler that's offered a key costs another run of the view.
  save_before_suspending(app)
}

// Returns whether the key is q or the answer to its question, and so is to do nothing else.
fn handle_quitting(edit app: App) -> Bool {
  if app.asks_to_quit {
    ui.intercept_keys(event => take_answer(edit app, event))
    return true
  }

  if not is_pressed(:char('q')) { return false }

  // The save is tried first, since one that worked a moment ago may not work now.
  is_safe = not app.has_something_to_lose() or app.has_untold_changes() or autosave.save_now(app)
  if is_safe { ui.quit() } else { app.ask_to_quit() }
  true
}

// Nothing is saved while the game is suspended, which it may be until the machine goes down.
fn save_before_suspending(app: App) {
  ui.on_event(event => {
    if event is :key(:char('z'), :ctrl) { _ = autosave.save_now(app) }
    false
  })
}

// Returns false for Ctrl-C, which is left to end the game as it does at any other time.
fn take_answer(edit app: App, event: Event) -> Bool {
  // Only y quits, and any other key but Ctrl-C ends the chance to.
  claim (ui.quit called) == (event is :key(:char('y' | 'Y'), :plain))
  claim event is :key(:char('y' | 'Y'), :plain) | :key(:char('c'), :ctrl) or not app.asks_to_quit

  match event {
    :key(:char('c'), :ctrl) => return false
    :key(:char('y' | 'Y'), :plain) => ui.quit()
    else => app.stop_asking()
  }

  true
}

fn handle_keys(edit app: App) {
  if app.showing is :room { return handle_room_keys(edit app) }

  for key in [Key.enter, :escape, :char(' '), :char('?')] {
    if ui.is_pressed(key) { app.accept_changes_and_play() }
  }
}

fn handle_room_keys(edit app: App) {
  for (key, action) in action_keys {
    if is_pressed(key) { app.act(action) }
  }

  if is_pressed(:char('u')) or is_backspace_pressed() { app.undo() }
  if is_pressed(:char('i')) { app.redo() }
  if is_pressed(:char('r')) { app.restart() }
  if is_pressed(:char('h')) { app.toggle_hint() }
  if is_pressed(:char('n')) { app.change_room(1) }
  if is_pressed(:char('p')) { app.change_room(-1) }
  if ui.is_pressed(:enter) { app.go_on() }
  if ui.is_pressed(:char('?')) { app.open_help() }
}

// A capital does what its small letter does, apart from T, which has a use of its own.
fn is_pressed(key: Key) -> Bool {
  if ui.is_pressed(key) { return true }
  key is :char(letter)
    and letter is 'a'..='z'
    and letter != 't'
    and ui.is_pressed(:char(letter.upper_ascii()))
}

// Some terminals send Backspace as Ctrl-H.
fn is_backspace_pressed() -> Bool {
  ui.is_pressed(:backspace) or ui.is_pressed(:char('h'), mods: :ctrl)
}
