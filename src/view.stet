// One run of the view: it takes a key, asks for a save, and shows the screen.
import extra/term_ui as ui
import ./app { App, keeps_awards }
import ./autosave { Saves }
import ./keys
import ./layout
import ./quitting { take_answer }

// This runs again after every key, so the state changes only inside a handler.
pub fn show(edit app: App) {
  // No key takes away a tick or a star.
  claim keeps_awards(old app, app)

  // **One slip never loses everything.**
  claim before ui.quit() {
    old app.asks_to_quit
      or not (old app).has_something_to_lose()
      or (old app).has_untold_changes()
      or autosave.save_now returned true
  }

  claim if (old app).has_something_to_lose() and not (old app).has_untold_changes() {
    ui.quit never called
      or any autosave.save_now(saved) returned true { saved.progress() == (old app).progress() }
      or any take_answer(_, event) returned _ { event is :key(:char('y' | 'Y'), :plain) }
  }

  // Until she has been told of a changed room, she can do nothing that the save doesn't hold.
  claim if app.has_untold_changes() { app.differs_only_in_asking(old app) }

  // **Being asked, and not quitting, changes nothing.**
  claim if old app.asks_to_quit or app.asks_to_quit { app.differs_only_in_asking(old app) }

  is_about_quitting = quitting.handle(edit app)
  ui.with_size((columns, rows) => {
    // She doesn't move while the player can't see the preview.
    if not layout.fits(columns, rows) { return layout.show_too_small(app) }

    if not is_about_quitting { keys.handle(edit app) }
    autosave.save_soon(app)
    layout.show(app, Saves.problem(), columns, rows)
  })

  // This comes last, since each handler that's offered a key costs another run of the view.
  save_before_suspending(app)
}

// Nothing is saved while the game is suspended, which it may be until the machine goes down.
fn save_before_suspending(app: App) {
  ui.on_event(event => {
    if event is :key(:char('z'), :ctrl) { _ = autosave.save_now(app) }
    false
  })
}
