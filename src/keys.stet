// What each key does. quitting.stet has q, and the answers to its question.
import extra/term_ui as ui
import extra/tui { Key }
import ./app { App }
import ./scene { Action }

// These count only just as they're written, since t and T differ.
const exact_keys: List<(Key, Action)> = [
  (:up, :walk(:up)),
  (:left, :walk(:left)),
  (:down, :walk(:down)),
  (:right, :walk(:right)),
  (:char(' '), :wait),
  (:char('t'), :turn(:clockwise)),
  (:char('T'), :turn(:counterclockwise)),
]

const letters_in_either_case: List<(Char, Action)> = [
  ('w', :walk(:up)),
  ('a', :walk(:left)),
  ('s', :walk(:down)),
  ('d', :walk(:right)),
  ('g', :grip),
]

pub fn handle(edit app: App) {
  if app.showing is :room { return handle_in_room(edit app) }

  for key in [Key.enter, :escape, :char(' '), :char('?')] {
    if ui.is_pressed(key) { app.accept_changes_and_play() }
  }
}

fn handle_in_room(edit app: App) {
  for (key, action) in exact_keys {
    if ui.is_pressed(key) { app.act(action) }
  }

  for (letter, action) in letters_in_either_case {
    if is_pressed_in_either_case(letter) { app.act(action) }
  }

  if is_pressed_in_either_case('u') or is_backspace_pressed() { app.undo() }
  if is_pressed_in_either_case('i') { app.redo() }
  if is_pressed_in_either_case('r') { app.restart() }
  if is_pressed_in_either_case('h') { app.toggle_hint() }
  if is_pressed_in_either_case('n') { app.change_room(1) }
  if is_pressed_in_either_case('p') { app.change_room(-1) }
  if ui.is_pressed(:enter) { app.go_on() }
  if ui.is_pressed(:char('?')) { app.open_help() }
}

// It takes the small letter or its capital, so Caps Lock can be on.
pub fn is_pressed_in_either_case(letter: Char) -> Bool {
  ui.is_pressed(:char(letter)) or ui.is_pressed(:char(letter.upper_ascii()))
}

// Some terminals send Backspace as Ctrl-H.
fn is_backspace_pressed() -> Bool {
  ui.is_pressed(:backspace) or ui.is_pressed(:char('h'), mods: :ctrl)
}
