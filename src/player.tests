// The one way that tests type at the view. There's no terminal, and no saver, as with --no-save.
import extra/term_ui as ui
import extra/tui { Frame }
import ./app { App }
import ./view

pub type Player { pub app: App, session: ui.Session }

// She's on the title page.
pub fn Player.new(take app: App = App.new(), size: (Int, Int) = (80, 24)) -> Player {
  Player { app, session: ui.Session.new(size) }
}

// Types the keys, and returns the screen that she then sees.
pub fn Player.press(edit self, keys: Str) -> Frame {
  @session.send_keys(keys, uses_alt: false)
  @session.render((edit provider) => with ui.View = edit provider { view.show(edit @app) })
}

pub fn Player.resize(edit self, size: (Int, Int)) -> Frame {
  @session.resize(size)
  @press("")
}

pub fn Player.has_quit(self) -> Bool { @session.has_quit() }

// The text that a new player sees once she has pressed Enter and then these keys.
pub fn screen_after(keys: Str) -> Text {
  var player = Player.new()
  player.press("\r{keys}").text()
}
