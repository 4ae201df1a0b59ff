// floorscreen
//
// Plays The Floor Is a Screen on the terminal, until the player quits.
import cli
import io
import screen_io { ScreenIo }
import settings
import tasks
import terminal
import extra/term_ui as ui
import ./app { App }
import ./autosave { Outbox, Saves }
import ./save_file { Problem, SaveFile }
import ./view

// The Floor Is a Screen: a puzzle about a camera that films its own display.
//
// Your progress is saved as you play, in $XDG_STATE_HOME/floorscreen/progress,
// or if that variable isn't set, in ~/.local/state/floorscreen/progress.
// Remove that file to start over.
data Options {
  save: cli.File?,  // use this file instead, whose folder must exist
  no_save: Bool,    // read and write nothing
} where save is none or not no_save, "--save and --no-save can't both be given"

Options is cli.Cli { save as "--save FILE" }

// Nothing gets round the wait for her to be told of a changed room.
claim never uses Saves.ask except [autosave.request]

// How long the program has to finish after a signal such as SIGTERM.
const time_to_stop = 5s

const screen_options = ui.Options {
  uses_mouse: false,
  uses_alt: false,
  redraw_on: autosave.finished,
}

// Takes over the terminal, runs the view until it ends, and then puts the terminal back. `beside`
// runs meanwhile, and the signals are caught until it has ended too.
fn run_on_screen(app: App, beside: fn()) -> ui.Ending {
  (ending, received) = terminal.full_screen(time_to_stop, screen => with ScreenIo = screen.io() {
    tasks.all(beside, () => run_view(app)).1
  })

  // If a signal stopped the program, it exits by that signal once main has returned.
  if received is some(signal) { Signals.exit_with_signal(signal) }
  ending
}

fn run_view(take app: App) -> ui.Ending {
  ending = ui.run(edit app, screen_options, (edit draft, edit provider) => {
    with ui.View = edit provider { view.show(edit draft) }
  })

  autosave.save_last(app)
  ending
}

fn play(app: App, beside: fn()) -> u8 {
  ending = run_on_screen(app, beside) catch e {
    return io.report(1, "floorscreen: can't use the terminal: {e}")
  }

  match ending {
    :quit => 0
    :interrupted => 130  // as a shell reports Ctrl-C
  }
}

fn play_saved(path: Path) -> u8 {
  var (file, saved) = save_file.open(path) catch problem { return refuse(path, problem) }
  app = if saved is some(progress) {
    App.resumed(progress) catch why { return refuse(path, :unreadable(why)) }
  } else {
    App.new()
  }

  with Saves = Outbox.new(app.progress()) {
    status = play(app, () => autosave.serve(edit file))
    problem = Saves.problem() else return status
    io.report(status, "floorscreen: not saved to {path}: {problem}")
  }
}

fn refuse(path: Path, problem: Problem) -> u8 {
  io.report(1, "floorscreen: can't use {path}: {problem}. To play without it, use --no-save.")
}

fn main() -> u8 {
  options = cli.read<Options>("floorscreen") catch e { return cli.report(e) }
  if options.no_save {
    return play(App.new(), () => {})
  }

  if options.save is some(file) { return play_saved(file.path()) }

  folder = settings.path("XDG_STATE_HOME/floorscreen")
    else settings.path("HOME/.local/state/floorscreen")
    else return io.report(
      1,
      "floorscreen: there's no home folder to save in. Use --save or --no-save.",
    )
  path: Path = "{folder}/progress"
  save_file.make_folder(folder) catch problem { return refuse(path, problem) }
  play_saved(path)
}
