import system { FsError }

test "every reason for not saving fits on its row" {
  problem =
    each(Problem.in_use, :no_folder, :rewritten, :unreadable(:damaged), :disk(each(FsError.all)))
  var app = App.new(), page = blank(columns, rows)
  app.toggle_help()
  put_not_saved(edit page, app, problem)
  expect page.text().trim() == "Not saved: {problem}."
}
