const always_happens = Rule { ways: [[]] }

// 0: it rains. 1: the hose is on. 2: the grass is wet. 3: the cat is out, unless it rains.
fn garden() -> World {
  World(Model {
    rules: [
      always_happens,
      always_happens,
      Rule { ways: [[0], [1]] },
      Rule { ways: [[]], unless: [0] },
    ],
  })
}

expect garden().real == [true, true, true, false]
expect garden().what_if([], []) == garden().real

test "a what-if carries on to what depends on it" {
  expect garden().what_if([0], []) == [false, true, true, true]
  expect garden().what_if([0, 1], []) == [false, false, false, true]
}

test "a what-if never reaches back to the causes of what it names" {
  expect garden().what_if([2], []) == [true, true, false, false]
  expect garden().what_if([3], []) == [true, true, true, true]
}

test "a fact that's kept stays as it was" {
  expect garden().what_if([0], [3]) == [false, true, true, false]
}
