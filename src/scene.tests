import ./helpers { played }
import ./plan { Plan }

fn scene_of(drawing: Str) -> Scene { Plan { drawing }.opening_scene() }

test "each step or wait takes a turn" {
  scene = played(scene_of("@..\n..."), "dsd w")
  expect scene.caretaker == Point { x: 2, y: 0 } and scene.turn == 5
}

test "walls and the edge of the plan stop her" {
  expect scene_of("@#").after(:walk(each(Direction.all))) is none
}

test "she falls through a dark display, and can then do nothing" {
  scene = played(scene_of("@~."), "d")
  expect scene.status() is :fallen
  expect scene.after(each(Action.wait, Action.walk(:right))) is none
}

test "she escapes by the exit" { expect played(scene_of("@.E"), "dd").status() is :escaped }

test "a bench slides whole, along its length or sideways" {
  scene = played(scene_of("@aa.\n....\n...."), "d")
  expect scene.benches == scene_of("@.aa").benches
  expect played(scene_of(".@\naa\n.."), "s").benches == scene_of("@.\n..\naa").benches
}

test "a bench is stopped by a wall, the display, the exit or another bench" {
  obstacle = each("#", "~", "E", "b")
  expect scene_of("@aa{obstacle}.").after(:walk(:right)) is none
  expect scene_of("@.\naa\n.{obstacle}\n..").after(:walk(:down)) is none
}
