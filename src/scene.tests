import ./gallery { exhibits }
import ./helpers { escapes, filmed, played }
import ./plan { Plan }

// A room for tests of walking and pushing. Its display is behind the east wall, and films nothing.
fn scene_of(drawing: Str) -> Scene {
  with_display = drawing.lines().map(row => "{row}#~").join("\n")
  filmed(with_display, (0, 99))
}

// The display's rows, with = for a copy of a bench and @ for a copy of her.
fn shown(scene: Scene) -> Text {
  area = scene.room.display_area()
  var rows = List<Text>()
  for y in area.top..=area.bottom {
    var row = ""
    for x in area.left..=area.right {
      row.add(match scene.picture.get(Point { x, y })?.image {
        some(:bench) => "="
        some(:caretaker) => "@"
        none => "~"
      })
    }

    rows.push(row)
  }

  rows.join("\n")
}

test "each step or wait takes a turn" {
  scene = played(scene_of("@..\n..."), "dsd w")
  expect scene.caretaker == Point { x: 2, y: 0 } and scene.turn == 5
}

test "walls and the edge of the plan stop her" {
  expect scene_of("@#").after(:walk(each(Direction.all))) is none
}

test "she falls through a dark display, and can then do nothing" {
  scene = played(scene_of("@~."), "d")
  expect scene.status() is :fallen
  expect scene.after(each(Action.wait, Action.walk(:right))) is none
}

test "she escapes by the exit" { expect played(scene_of("@.E"), "dd").status() is :escaped }

test "a bench slides whole, along its length or sideways" {
  scene = played(scene_of("@aa.\n....\n...."), "d")
  expect scene.benches == scene_of("@.aa").benches
  expect played(scene_of(".@\naa\n.."), "s").benches == scene_of("@.\n..\naa").benches
}

test "a bench is stopped by a wall, the display, the exit or another bench" {
  obstacle = each("#", "~", "E", "b")
  expect scene_of("@aa{obstacle}.").after(:walk(:right)) is none
  expect scene_of("@.\naa\n.{obstacle}\n..").after(:walk(:down)) is none
}

test "the display shows benches and her a turn later, but not floor, walls or the exit" {
  start = filmed("E#.a@~~~~~", (-5, 0))
  expect shown(start) == "~~~~~"
  expect shown(played(start, " ")) == "~~~=@"
}

test "a copy outlasts its source by exactly one turn" {
  start = filmed("@a.#~", (-3, 0))
  expect shown(played(start, " d")) == "="
  expect shown(played(start, " da")) == "@"
  expect shown(played(start, " da ")) == "~"
}

test "a view that overlaps the display repeats a bench, one copy each turn" {
  start = filmed("@#aa.~~~~~~~~", (-3, 0))
  expect shown(played(start, " ")) == "==~~~~~~"
  expect shown(played(start, "  ")) == "==~==~~~"
  expect shown(played(start, "   ")) == "==~==~=="
}

test "she can step onto a cell just as it lights up" {
  expect played(filmed("a#@~E", (-3, 0)), "dd").status() is :escaped
}

test "she falls if the cell under her goes dark" {
  start = filmed("@~~E", (-1, 0))
  expect played(start, "d").status() is :standing
  expect played(start, "d ").status() is :fallen
}

test "a bench can't be pushed onto the display even where it's lit" {
  expect played(filmed("@a~", (-1, 0)), " ").after(:walk(:right)) is none
}

const studio = Plan {
  shift: (-4, 0),
  has_swivel: true,
  drawing: """
    aa..~~~
    ....~~~
    ....~~~
    @C+.###
    """,
}

test "the trolley follows her only while she holds it" {
  start = studio.opening_scene()
  expect played(start, "dd").camera == start.camera
  expect played(start, "dggd").camera == start.camera
  expect played(start, "dgd").camera.trolley == Point { x: 2, y: 3 }
}

test "a dragged view reaches the display a turn later" {
  expect shown(played(studio.opening_scene(), "dgd")) == "==~\n~~~\n~~~"
  expect shown(played(studio.opening_scene(), "dgd ")) == "=~~\n~~~\n~~~"
}

test "she lets go when she walks off the rail" {
  scene = played(studio.opening_scene(), "dgdwsa")
  expect not scene.is_holding and scene.camera.trolley == Point { x: 2, y: 3 }
}

test "turning the view one way turns the picture the other" {
  start = studio.opening_scene()
  expect shown(played(start, "dt ")) == "~~~\n=~~\n=~~"
  expect shown(played(start, "dtt ")) == "~~~\n~~~\n~=="
  expect shown(played(start, "dT ")) == "~~=\n~~=\n~~~"
  expect played(start, each("dtttt", "dTTTT", "dtT")).camera == start.camera
}

test "she has to be under the trolley to work it" {
  expect studio.opening_scene().after(each(Action.grip, Action.turn(:clockwise))) is none
}

test "a camera with no rail or swivel can't be worked" {
  scene = played(Plan { drawing: "@C~", shift: (0, 0) }.opening_scene(), "d")
  expect scene.after(each(Action.grip, Action.turn(:clockwise))) is none
}

test "a wide lens halves a bench, and misses the cells between those that it films" {
  plan = Plan { drawing: "aaaab@.C..~~~~~", shift: (-8, 0), lens: :wide }
  expect shown(played(plan.opening_scene(), " ")) == "===~~"
}

test "in the last room, one bench grows a spiral" {
  end = played(exhibits[9].plan.opening_scene(), escapes[9])
  expect shown(end) == """
    ~~~~~~~~=~
    ~~~~~~~~=~
    ~~~~~~~~=~
    ~~~~~~~~=~
    ~~~~~~~~=~
    ~~~~~~~~=~
    ~~~~~~~~=~
    ~~==~~~~=~
    ~~=~~~~~=~
    ~~=~~~~~=~
    ~~=======~
    """
}
