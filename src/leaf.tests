fn withered() -> Leaf {
  Leaf(1000, 78).weighed(550) else panic("that's a possible weight")
}

test "lost weight is lost water" {
  expect withered().moisture() == 60
  expect Leaf(1000, 78).weighed(1100)?.moisture() == 80
}

test "a weight that water can't explain is refused" {
  expect Leaf(1000, 78).weighed(each(0, 220, 23_000)) is none
}

test "drying is measured against what's left after a removal" {
  left = withered().without(110) else panic("there's enough leaf")
  expect left.moisture() == 60
  expect left.weighed(400)?.moisture() == 56
  expect withered().without(550) is none
}

test "added leaf changes the moisture only if it's said to be wetter or drier" {
  expect withered().mixed_with(550, none)?.moisture() == 60
  expect withered().mixed_with(550, 80)?.moisture() == 70
}

test "leaf's weight at its target is rounded up to a gram, and is never more than it has" {
  expect Leaf(1000, 78).weight_at(60) == 550
  expect Leaf(1000, 78).weight_at(58) == 523.810  // It's 523.8095.
  expect Leaf(1000, 78).weight_at(70) == 733.334  // It's 733.3333.
  expect Leaf(500, 56).weight_at(60) == 500
  expect Leaf(0.001, 99).weight_at(1) == 0.001
}
