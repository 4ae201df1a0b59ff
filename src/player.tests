// The one way that tests type at the view. There's no terminal, and no saver, as with --no-save.
import extra/term_ui as ui
import extra/tui { Frame, Run, Style }
import ./app { App }
import ./view

pub type Player { pub app: App, session: ui.Session }

// She's on the title page.
pub fn Player.new(take app: App = App.new(), size: (Int, Int) = (80, 24)) -> Player {
  Player { app, session: ui.Session.new(size) }
}

// Types the keys, and returns the screen that she then sees.
pub fn Player.press(edit self, keys: Str) -> Frame {
  @session.send_keys(keys, uses_alt: false)
  @session.render((edit provider) => with ui.View = edit provider { view.show(edit @app) })
}

pub fn Player.resize(edit self, size: (Int, Int)) -> Frame {
  @session.resize(size)
  @press("")
}

pub fn Player.has_quit(self) -> Bool { @session.has_quit() }

// The text that a new player sees once she has pressed Enter and then these keys.
pub fn screen_after(keys: Str) -> Text {
  var player = Player.new()
  player.press("\r{keys}").text()
}

// Each character of a row of the screen, with its style.
pub fn cells_of(runs: [Run]) -> List<(Char, Style)> {
  runs.flat_map(run => run.text.char_list().map(char => (char, run.style)))
}

// The count after "i redo", if the page has one.
pub fn redos_offered(screen: Frame) -> Int? {
  text = screen.text()
  rest = try text.cut_text("i redo").1
  rest.cut('\n').0.trim().to_int() else panic("it doesn't say how many times")
}
