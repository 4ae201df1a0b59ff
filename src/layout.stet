// Which page is on the screen, what's laid over it, and where it goes in the terminal.
import extra/term_ui as ui
import extra/tui { Frame }
import ./app { App }
import ./help
import ./page
import ./save_file { Problem }

pub fn fits(columns: Size, rows: Size) -> Bool { columns >= page.columns and rows >= page.rows }

// `problem` is why the last save failed, if it did.
pub fn show(app: App, problem: Problem?, columns: Size, rows: Size) {
  shown = current_page(app, problem)
  ui.canvas((edit frame) => {
    frame.put_frame(0, 0, page.blank(columns, rows))
    frame.put_frame((columns - page.columns) / 2, (rows - page.rows) / 2, shown)
  })
}

pub fn show_too_small(app: App) {
  if app.asks_to_quit { return ui.text(page.quit_question) }
  ui.text("Please enlarge the terminal to {page.columns} by {page.rows}, or press q to quit.")
}

// "Not saved" goes with the question on any page. Otherwise only a room's page has a row for it.
fn current_page(app: App, problem: Problem?) -> Frame {
  var shown = if app.showing is :room { page.of_room(app) } else { help.draw(app) }
  if app.asks_to_quit {
    page.put_quit_question(edit shown)
    if problem is some(why) { page.put_not_saved(edit shown, page.above_question_row, why) }
  } else if app.showing is :room and problem is some(why) {
    page.put_not_saved(edit shown, page.notice_row, why)
  }

  shown
}
