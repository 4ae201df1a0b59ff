// q, and the question that it asks if there's progress that can't be saved.
import extra/term_ui as ui
import extra/tui { Event }
import ./app { App }
import ./autosave
import ./keys

// Returns whether the key is q or the answer to its question, and so is to do nothing else.
pub fn handle(edit app: App) -> Bool {
  if app.asks_to_quit {
    ui.intercept_keys(event => take_answer(edit app, event))
    return true
  }

  if not keys.is_pressed_in_either_case('q') { return false }

  // The save is tried first, since one that worked a moment ago may not work now.
  is_safe = not app.has_something_to_lose() or app.has_untold_changes() or autosave.save_now(app)
  if is_safe { ui.quit() } else { app.ask_to_quit() }
  true
}

// Returns false for Ctrl-C, which is left to end the game as it does at any other time.
pub fn take_answer(edit app: App, event: Event) -> Bool {
  // Only y quits, and any other key but Ctrl-C ends the chance to.
  claim (ui.quit called) == (event is :key(:char('y' | 'Y'), :plain))
  claim event is :key(:char('y' | 'Y'), :plain) | :key(:char('c'), :ctrl) or not app.asks_to_quit

  match event {
    :key(:char('c'), :ctrl) => return false
    :key(:char('y' | 'Y'), :plain) => ui.quit()
    else => app.stop_asking()
  }

  true
}
