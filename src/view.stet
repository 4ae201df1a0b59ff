// What the screen shows, and what each key does.
import extra/term_ui as ui
import extra/tui { Event }
import ./app { App, keeps_awards }
import ./autosave { Saves }
import ./keys
import ./layout

// This runs again after every key, so the state changes only inside a handler.
pub fn show(edit app: App) {
  // No key takes away a tick or a star.
  claim keeps_awards(old app, app)

  // **One slip never loses everything.**
  claim before ui.quit() {
    old app.asks_to_quit
      or not (old app).has_something_to_lose()
      or (old app).has_untold_changes()
      or autosave.save_now returned true
  }

  claim if (old app).has_something_to_lose() and not (old app).has_untold_changes() {
    ui.quit never called
      or any autosave.save_now(saved) returned true { saved.progress() == (old app).progress() }
      or any take_answer(_, event) returned _ { event is :key(:char('y' | 'Y'), :plain) }
  }

  // Until she has been told of a changed room, she can do nothing that the save doesn't hold.
  claim if app.has_untold_changes() { app.differs_only_in_asking(old app) }

  // **Being asked, and not quitting, changes nothing.**
  claim if old app.asks_to_quit or app.asks_to_quit { app.differs_only_in_asking(old app) }

  is_about_quitting = handle_quitting(edit app)
  ui.with_size((columns, rows) => {
    // She doesn't move while the player can't see the preview.
    if not layout.fits(columns, rows) { return layout.show_too_small(app) }

    if not is_about_quitting { keys.handle(edit app) }
    autosave.save_soon(app)
    layout.show(app, Saves.problem(), columns, rows)
  })

  // This comes last, since each handler that's offered a key costs another run of the view.
  save_before_suspending(app)
}

// Returns whether the key is q or the answer to its question, and so is to do nothing else.
fn handle_quitting(edit app: App) -> Bool {
  if app.asks_to_quit {
    ui.intercept_keys(event => take_answer(edit app, event))
    return true
  }

  if not keys.is_pressed_in_either_case('q') { return false }

  // The save is tried first, since one that worked a moment ago may not work now.
  is_safe = not app.has_something_to_lose() or app.has_untold_changes() or autosave.save_now(app)
  if is_safe { ui.quit() } else { app.ask_to_quit() }
  true
}

// Nothing is saved while the game is suspended, which it may be until the machine goes down.
fn save_before_suspending(app: App) {
  ui.on_event(event => {
    if event is :key(:char('z'), :ctrl) { _ = autosave.save_now(app) }
    false
  })
}

// Returns false for Ctrl-C, which is left to end the game as it does at any other time.
fn take_answer(edit app: App, event: Event) -> Bool {
  // Only y quits, and any other key but Ctrl-C ends the chance to.
  claim (ui.quit called) == (event is :key(:char('y' | 'Y'), :plain))
  claim event is :key(:char('y' | 'Y'), :plain) | :key(:char('c'), :ctrl) or not app.asks_to_quit

  match event {
    :key(:char('c'), :ctrl) => return false
    :key(:char('y' | 'Y'), :plain) => ui.quit()
    else => app.stop_asking()
  }

  true
}
