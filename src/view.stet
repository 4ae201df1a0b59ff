// What the screen shows, and what each key does.
import extra/term_ui as ui
import extra/tui { Key }
import ./app { App, keeps_awards }
import ./help
import ./page
import ./scene { Action }

const action_keys: List<(Key, Action)> = [
  (:up, :walk(:up)),
  (:left, :walk(:left)),
  (:down, :walk(:down)),
  (:right, :walk(:right)),
  (:char('w'), :walk(:up)),
  (:char('a'), :walk(:left)),
  (:char('s'), :walk(:down)),
  (:char('d'), :walk(:right)),
  (:char(' '), :wait),
  (:char('g'), :grip),
  (:char('t'), :turn(:clockwise)),
  (:char('T'), :turn(:counterclockwise)),
]

// This runs again after every key, so the state changes only inside a handler.
pub fn show(edit app: App) {
  // No key takes away a tick or a star.
  claim keeps_awards(old app, app)

  if ui.is_pressed(:char('q')) { ui.quit() }

  ui.with_size((columns, rows) => {
    // She doesn't move while the player can't see the preview.
    if columns < page.columns or rows < page.rows {
      return ui.text(
        "Please enlarge the terminal to {page.columns} by {page.rows}, or press q to quit."
      )
    }

    handle_keys(edit app)
    shown = if app.shows_help { help.draw() } else { page.of_room(app) }
    ui.canvas((edit frame) => {
      frame.put_frame(0, 0, page.blank(columns, rows))
      frame.put_frame((columns - page.columns) / 2, (rows - page.rows) / 2, shown)
    })
  })
}

fn handle_keys(edit app: App) {
  if ui.is_pressed(:char('?')) { app.toggle_help() }
  if not app.shows_help { return handle_room_keys(edit app) }

  for key in [Key.enter, :escape, :char(' ')] {
    if ui.is_pressed(key) { app.toggle_help() }
  }
}

fn handle_room_keys(edit app: App) {
  for (key, action) in action_keys {
    if ui.is_pressed(key) { app.act(action) }
  }

  if ui.is_pressed(:char('u')) or is_backspace_pressed() { app.undo() }
  if ui.is_pressed(:char('r')) { app.restart() }
  if ui.is_pressed(:char('h')) { app.toggle_hint() }
  if ui.is_pressed(:char('n')) { app.change_room(1) }
  if ui.is_pressed(:char('p')) { app.change_room(-1) }
  if ui.is_pressed(:enter) { app.go_on() }
}

// Some terminals send Backspace as Ctrl-H.
fn is_backspace_pressed() -> Bool {
  ui.is_pressed(:backspace) or ui.is_pressed(:char('h'), mods: :ctrl)
}
