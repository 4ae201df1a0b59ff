// What a room's page says around its two boards.
import system { FsError }
import ./helpers { escapes }
import ./player { Player, screen_after }

test "every room fits on the page, with its placard and its hint" {
  room = each(0..exhibits.size)
  exhibit = exhibits[room]
  scene = exhibit.plan.opening_scene()
  screen = screen_after("n".repeat(room))
  expect screen.contains("{room + 1}. {exhibit.title}")
  for drawn in [board.draw_now(scene), board.draw_next(scene)] {
    expect drawn.text().lines().all(line => screen.contains(line.trim()))
  }

  expect exhibit.placard.lines().size <= 2 and exhibit.hint.lines().size <= 2
  expect exhibit.placard.lines().all(line => screen.contains(line))
  expect exhibit.hint.lines().all(line => screen_after("n".repeat(room) + "h").contains(line))
}

test "an escape earns a tick, or a star if it's in par" {
  expect screen_after(" {escapes[0]}\r{escapes[1]}").contains("✓ ★ · ·")
}

test "once she has escaped from a room, its top line has her fewest turns" {
  (keys, counts) = each(
    ("w", "Turn 1, par 16"),
    (" {escapes[0]}r", "Turn 0, par 16, best 17"),
    (" {escapes[0]}r{escapes[0]}r  {escapes[0]}", "Turn 18, par 16, best 16"),
    ("{escapes[0]}n", "Turn 0, par 26"),
  )
  expect screen_after(keys).lines()[0].ends_with(counts)
}

test "each move is marked with what it would do" {
  expect screen_after("wwwdd").contains("← safe     ↑ safe     ↓ safe     → FALL     stay safe")
  expect screen_after("").contains("↓ blocked")
  expect screen_after("wawwdwddddddddd").contains("→ EXIT")
}

test "the forecast warns her when waiting would drop her" {
  // In Self-Portrait, she has just stepped onto her own copy.
  keys = "nnnnnwwgwwdddsssdd"
  expect screen_after(keys).contains("→ safe     stay FALL")
  expect screen_after("{keys} ").contains("you drop through it")
}

test "each way has its own forecast while she holds the trolley" {
  // In Follow Spot, the rail leads onto the display, which is dark.
  screen = screen_after("ppwwwwddgd")
  expect screen.contains("g let go")
  expect screen.contains("← safe     ↑ blocked  ↓ blocked  → FALL     stay safe")
}

test "a fall is forecast in red, and a safe move in green" {
  var player = Player.new()
  runs = player.press("\rwwwdd").runs().flat_map(row => copy row)
  expect runs.first_where(run => run.text.starts_with("FALL"))?.style.color == :numbered(203)
  expect runs.first_where(run => run.text.starts_with("safe"))?.style.color == :numbered(120)
}

test "the camera's keys are offered when she's under the trolley" {
  expect not screen_after("n").contains("g take hold")
  expect screen_after("naaaaa").contains("g take hold")
  expect screen_after("naaaaag").contains("g let go")
  expect screen_after("nndddw").contains("t turn the view")
  expect screen_after("wwwwwwdd").contains("bolted in place")
}

test "the whole gallery can be played through to its ending" {
  screen = screen_after(" " + escapes.join("\r"))
  expect screen.contains("You've escaped from the whole gallery!")
  expect screen.contains("9 of its 10 rooms were in par.")
}

test "the legend explains the glyphs that the room uses" {
  expect screen_after("")
    .contains("== bench C↑ trolley ·  view :: copy () of you ++ coming -- going ░░ dark [] exit")
}

test "every reason for not saving fits on its row" {
  problem =
    each(Problem.in_use, :no_folder, :rewritten, :unreadable(:damaged), :disk(each(FsError.all)))
  var page = blank(columns, rows)
  put_not_saved(edit page, notice_row, problem)
  expect page.text().trim() == "Not saved: {problem}."
}
