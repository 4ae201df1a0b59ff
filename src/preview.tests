import ./helpers { filmed, played }

test "each move has its own outcome" {
  // Her copy appears one cell to her right.
  scene = filmed("#E#\n#@~\n#~#", (-1, 0))
  expect outcome_of(scene, :walk(:up)) is :escapes
  expect outcome_of(scene, :walk(:right)) is :safe
  expect outcome_of(scene, :walk(:down)) is :falls
  expect outcome_of(scene, :walk(:left)) is :blocked
  expect outcome_of(scene, :wait) is :safe
  expect outcome_of(played(scene, "d"), :wait) is :falls
}
