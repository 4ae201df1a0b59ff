// What the screen shows, and what each key does.
import extra/term_ui as ui
import extra/tui { Frame, Key, Style }
import ./app { App }
import ./board
import ./scene { Action }

const action_keys: List<(Key, Action)> = [
  (:up, :walk(:up)),
  (:left, :walk(:left)),
  (:down, :walk(:down)),
  (:right, :walk(:right)),
  (:char('w'), :walk(:up)),
  (:char('a'), :walk(:left)),
  (:char('s'), :walk(:down)),
  (:char('d'), :walk(:right)),
  (:char(' '), :wait),
]

// This runs again after every key, so the state changes only inside a handler.
pub fn show(edit app: App) {
  for (key, action) in action_keys {
    if ui.is_pressed(key) { app.act(action) }
  }

  if ui.is_pressed(:char('q')) { ui.quit() }

  ui.canvas((edit frame) => {
    frame.put(0, 0, "Turn {app.scene.turn}", Style {})
    frame.put_frame(0, 1, board.draw_room(app.scene))
  })
}
