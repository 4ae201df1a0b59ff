// How a room and its next picture are drawn, in cases that are written out by hand.
import ./gallery { exhibits }
import ./helpers { escapes }
import ./plan { Plan }
import ./player { screen_after }

// The first row of the room, once these keys have been played.
fn row_after(plan: Plan, keys: Str) -> Text {
  draw_now(helpers.played(plan.opening_scene(), keys)).text().lines()[0]
}

test "a fall is shown" { expect screen_after("wwwddd").contains("><░░░░░░") }

test "the view is marked, and so is the copy of what's in it" {
  expect screen_after("").contains("██  · · · ·       ░░░░░░░░      []")
  expect screen_after("waww ").contains("██  ========      ::::::::      []")
}

test "the view is marked where it lies over a wall" {
  expect screen_after("n").contains("██▓▓▓▓▓▓▓▓▓▓██")
}

test "the view isn't marked in the blank space outside the walls" {
  // Spiral Staircase's view takes in its top wall, and the space at its lower left.
  rows = screen_after("p").lines()
  expect rows[2].starts_with(" ████▓▓██▓▓██▓▓")
  expect rows[14..=16].all(row => row.starts_with(" ".repeat(27) + "██"))
}

test "the dotted view turns with the camera" {
  // The display is four cells wide, so the view reaches further on one side of its middle.
  plan = Plan {
    drawing: ".....#~~~~\n.....#####\n.....#####\n.....#####\n....C@####",
    shift: (-5, 2),
    has_swivel: true,
  }

  (keys, dots) = each(
    ("a", [(1, 2), (2, 2), (3, 2), (4, 2)]),
    ("at", [(2, 1), (2, 2), (2, 3), (2, 4)]),
    ("att", [(0, 2), (1, 2), (2, 2), (3, 2)]),
    ("aT", [(2, 0), (2, 1), (2, 2), (2, 3)]),
  )
  var marked = List<(Int, Int)>()
  for y, row in draw_now(helpers.played(plan.opening_scene(), keys)).text().lines() {
    for column, char in row.char_list() {
      if char == '·' { marked.push((column / 2, y)) }
    }
  }

  expect marked == dots
}

test "a copy of her is marked when it's about to go dark, like a bench's" {
  plan = Plan { drawing: "C@.~", shift: (-2, 0) }
  expect row_after(plan, "") == "C↑@@  ++"
  expect row_after(plan, " ") == "C↑@@  ()"
  expect row_after(plan, "d") == "C↑· @@--"
  expect row_after(plan, "d ") == "C↑· @@░░"
}

test "a copy's color counts the times that it was copied, wherever its source is" {
  // She's on the display here, and a copy of her is still a first copy.
  scene = helpers.played(helpers.filmed("@~~~E", (-1, 0)), "d")
  first = looks.copy_of(:caretaker, 0)
  expect draw_next(scene).runs()[0].has(first.run())

  // The colors come round again after five copies.
  colors = List.filled_by(6, generation => looks.copy_of(:bench, generation).paper)
  expect Set.of(colors).size == 5 and colors[5] == colors[0]
}

test "the rail is drawn, and the trolley shows which way the camera faces" {
  plan = Plan { drawing: "@C++~\n...=~", shift: (0, 9), has_swivel: true }
  expect draw_now(plan.opening_scene()).text().contains("@@C↑──╮ ░░")
  expect draw_now(plan.opening_scene()).text().contains("      │.░░")
  expect draw_now(helpers.played(plan.opening_scene(), "dgdt")).text().contains("──@→╮ ░░")
}

test "a rail's joints lead to the rail beside them" {
  plan = Plan { drawing: "+++.+@~\n+++.+..\n+++...C", shift: (0, 9) }
  expect draw_now(plan.opening_scene()).text() == """
    ╭─┬─╮   │ @@░░
    ├─┼─┤   │
    ╰─┴─╯       C↑
    """
}

test "the rail shows over a lit cell too" {
  scene = helpers.played(Plan { drawing: "a@C==", shift: (-3, 0) }.opening_scene(), " ")
  expect draw_now(scene).text().contains("==@@C↑─:─)")
}

test "under the rail, a cell still shows whether it will hold her" {
  // Each cell of the rail copies the cell four to its left, so her copy follows her along it.
  plan = Plan { drawing: "@..C===", shift: (-4, 0) }
  expect row_after(plan, "").ends_with("C↑─+─╌─.")
  expect row_after(plan, " ").ends_with("C↑─)─╌─.")
  expect row_after(plan, "d").ends_with("C↑─-─+─.")
  expect row_after(plan, "dd").ends_with("C↑─╌─-─+")
  expect row_after(plan, "dda").ends_with("C↑─╌─+─-")
}

test "the next picture is shown beside the room, and marked in it" {
  expect screen_after("waww").contains("██  ========      ++++++++      []    ::::::::")

  // She pushes the bench up a row, and her own copy will hold the last cell of its old one.
  pushed = screen_after("waww w")
  expect pushed.contains("██  ========      ++++++++      ██    ::::::::")
  expect pushed.contains("██  · · · @@      ------::      []    ░░░░░░()")
}

test "the next picture shows whether it will hold her where she stands" {
  expect screen_after("wawwdwddd").contains("@@::::::      []    @@::::::")

  // Here she's on a copy of herself, which is about to go.
  scene = helpers.played(helpers.filmed("@~~E", (-1, 0)), "d")
  expect draw_next(scene).text().contains("><()[]")
}

test "once she has fallen, the next picture doesn't show her as held" {
  // She steps onto the display a turn before the bench's second copy reaches her cell.
  scene = helpers.played(helpers.filmed("a~~\n..@", (-1, 0)), "w")
  expect scene.status() is :fallen and scene.next_picture().has(scene.caretaker)
  expect draw_next(scene).text().contains("::><")
}

test "on the way out of every room, the picture that's drawn as next is the one that comes" {
  room = each(0..exhibits.size)
  var scene = exhibits[room].plan.opening_scene()
  left = scene.room.display_area().left - 1
  for key in escapes[room].chars {
    rows = draw_next(scene).text().lines().map(row => row.char_list())
    next = helpers.played(scene, "{key}")
    for cell in scene.room.display_cells() {
      expected = match (cell == scene.caretaker, next.picture.get(cell)?.image) {
        (true, some(_)) => '@'
        (true, none) => '>'
        (false, some(:bench)) => ':'
        (false, some(:caretaker)) => '('
        (false, none) => '░'
      }

      expect rows[cell.y][(cell.x - left) * 2] == expected
    }

    scene = next
  }
}
