import sim
import tasks

fn is_refused(drawing: Str) -> Bool {
  sim.allow_panics(1)
  _ = tasks.isolated(() => Plan { drawing, shift: (0, 0) }.opening_scene().turn) catch _ {
    return true
  }

  false
}

test is_refused {
  "@C~\n.."      => true  // The rows differ in length.
  "@C~?"         => true
  ".C~"          => true
  "@@C~"         => true
  "@.~"          => true
  "@C."          => true
  "@C~aa\n...a." => true  // A bench has to be a rectangle.
  "@C~a.a"       => true
  "@C~aba"       => true
}

test "a letter's cells make one bench" {
  scene = Plan { drawing: "@C~aab\n...aa.", shift: (0, 0) }.opening_scene()
  expect scene.benches == [
    Area { left: 3, top: 0, right: 4, bottom: 1 },
    Area { left: 5, top: 0, right: 5, bottom: 0 },
  ]
}
