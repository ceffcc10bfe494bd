import ./causal { Model, Rule }

// A world whose first facts are acts that all happened.
fn world_of(act_count: Size, rules: List<Rule>) -> World {
  World(Model { rules: List.filled(act_count, Rule { ways: [[]] }) + rules })
}

test "acts that were both needed are each a cause" {
  expect find(world_of(3, [Rule { ways: [[0, 1]] }]), [0, 1, 2], 3) == [:alone(0), :alone(1)]
}

test "acts of which either would have been enough are a pair" {
  expect find(world_of(3, [Rule { ways: [[0], [2]] }]), [0, 1, 2], 3) == [:either(0, 2)]
}

test "an act whose way was missing a part is no cause" {
  world = world_of(2, [Rule { ways: [] }, Rule { ways: [[0], [1, 2]] }])
  expect find(world, [0, 1], 3) == [:alone(0)]
}

test "what only helped a stand-in is no cause, though it looks like half of a pair" {
  world = world_of(2, [Rule { ways: [[1]], unless: [0] }, Rule { ways: [[0], [2]] }])
  expect world.what_if([0], [])[3] and world.what_if([1], [])[3]
  expect not world.what_if([0, 1], [])[3]
  expect find(world, [0, 1], 3) == [:alone(0)]
}

test "what never happened has no causes" {
  expect find(world_of(2, [Rule { ways: [[0]], unless: [1] }]), [0, 1], 2) == []
}

test "three acts of which any would have been enough are noticed" {
  world = world_of(4, [Rule { ways: [[0, 1], [0, 2], [0, 3]] }])
  expect find(world, [0, 1, 2, 3], 4) == [:alone(0)]
  expect not are_complete(world, [0, 1, 2, 3], [:alone(0)], 4)
}

type Act = Int where 0 <= it < 4

test "the causes are complete unless trying every set finds a larger one" (ways: List<List<Act>>) {
  acts: List<Size> = [0, 1, 2, 3]
  world = world_of(4, [Rule { ways: ways.map(way => way.map(act => Size(act))) }])
  if not world.real[4] { return }

  // A set of acts is a mask of four bits. It prevents the outcome if it breaks every way.
  prevents = List.filled_by(16, set => ways.all(way => way.any(act => (set >> act) % 2 == 1)))
  has_large_cause = [7, 11, 13, 14, 15].any(set => {
    prevents[set] and acts.all(act => (set >> act) % 2 == 0 or not prevents[set - (1 << act)])
  })

  expect are_complete(world, acts, find(world, acts, 4), 4) == not has_large_cause
}

test "each act of a pair has its own chain, which skips side effects" {
  world = world_of(2, [Rule { ways: [[0]] }, Rule { ways: [[0]] }, Rule { ways: [[1], [3]] }])
  expect chain(world, :either(0, 1), 0, 4) == [0, 3, 4]
  expect chain(world, :either(0, 1), 1, 4) == [1, 4]
}
