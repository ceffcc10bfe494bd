// Which acts really caused an outcome.
part proofs/causes

import ./causal { World }

// The outcome needed one act, or it needed one of two, and either would have been enough.
pub type Cause = alone(Size) | either(Size, Size)

// A pair has its earlier act first, so that two statements of the same pair are equal.
pub spec fn is_in_order(cause: Cause) -> Bool {
  match cause {
    :alone(_) => true
    :either(first, second) => first < second
  }
}

pub spec fn has_act(cause: Cause, act: Size) -> Bool {
  match cause {
    :alone(only) => act == only
    :either(first, second) => act == first or act == second
  }
}

// Whether no act is in two of them.
pub spec fn are_apart(causes: [Cause]) -> Bool {
  every later in 0..causes.size {
    every earlier in 0..later {
      every act: Size {
        not (has_act(causes[earlier], act) and has_act(causes[later], act))
      }
    }
  }
}

pub fn Cause.acts(self) -> List<Size> {
  claim every act: Size { result.has(act) == has_act(self, act) }

  match self {
    :alone(act) => [act]
    :either(first, second) => [first, second]
  }
}

// Whether a chain leads from `act` to `fact`, in which each link is part of a way that really
// brought about the next.
pub spec fn has_path(world: World, act: Size, fact: Int) -> Bool {
  decreases max(fact, 0)

  if not (0 <= fact < world.real.size and world.real[fact]) { return false }
  fact == act or any earlier in 0..fact {
    is_live_link(world, earlier, fact) and has_path(world, act, earlier)
  }
}

// Whether `earlier` is part of a way to `fact` that really happened in full.
pub spec fn is_live_link(world: World, earlier: Int, fact: Int) -> Bool {
  0 <= fact < world.real.size and any way in world.model.rules[fact].ways {
    (any part in way { part == earlier }) and every part in way { part < fact and world.real[part] }
  }
}

// Whether `fact` still happens once the facts in `undone` are taken away, and nothing is added.
pub spec fn survives(world: World, undone: [Size], fact: Int) -> Bool {
  decreases max(fact, 0)

  if not (0 <= fact < world.real.size and world.real[fact]) { return false }
  not undone.has(fact) and any way in world.model.rules[fact].ways {
    every part in way { part < fact and survives(world, undone, part) }
  }
}

// Reruns the world without the facts in `undone`. Whatever didn't really happen is kept from
// happening, so that a stand-in who would have done the same harm excuses nobody.
pub fn without(world: World, undone: [Size]) -> List<Bool> {
  claim result.size == world.real.size
  claim every fact in 0..result.size {
    result[fact]
      == (world.real[fact] and not undone.has(fact) and world.model.rules[fact].is_met(result))
  }

  claim every fact in 0..result.size { result[fact] == survives(world, undone, fact) }

  left = world.model.run(List.filled_by(world.real.size, fact => {
    if undone.has(fact) or not world.real[fact] { false } else { none }
  }))

  proof rerun_leaves_survivors(world, undone, left, left.size)
  left
}

pub fn is_cause(world: World, cause: Cause, outcome: Size) -> Bool {
  require outcome < world.real.size

  // Undoing the cause prevents the outcome, and undoing any less doesn't.
  claim result == match cause {
    :alone(act) => world.real[outcome] and not survives(world, [act], outcome)
    :either(first, second) => not survives(world, [first, second], outcome)
      and survives(world, [first], outcome)
      and survives(world, [second], outcome)
  }

  // It prevents the outcome whatever else is undone with it.
  claim if result {
    every acts: List<Size> {
      if is_among(cause, acts) { not survives(world, acts, outcome) }
    }
  }

  claim if result {
    every act in cause.acts() { has_path(world, act, outcome) }
  }

  proof undoing_less_loses_nothing(world, outcome + 1)
  match cause {
    :alone(act) => {
      undone = without(world, [act])
      proof losses_have_paths(world, world.real, undone, act, outcome + 1)
      world.real[outcome] and not undone[outcome]
    }
    :either(first, second) => {
      neither = without(world, [first, second])
      if neither[outcome] { return false }

      only_first = without(world, [second])
      only_second = without(world, [first])
      proof losses_have_paths(world, only_first, neither, first, outcome + 1)
      proof losses_have_paths(world, only_second, neither, second, outcome + 1)
      only_first[outcome] and only_second[outcome]
    }
  }
}

// Whether the facts are in the order of time, with none repeated.
pub spec fn are_rising(facts: [Size]) -> Bool {
  every later in 0..facts.size {
    every earlier in 0..later { facts[earlier] < facts[later] }
  }
}

// Returns the causes of one or two acts.
pub fn find(world: World, acts: [Size], outcome: Size) -> List<Cause> {
  require outcome < world.real.size
  proved require are_rising(acts)

  claim every cause in result { is_cause(world, cause, outcome) }
  claim every cause in result { is_among(cause, acts) and is_in_order(cause) }
  claim every act in acts {
    if is_cause(world, :alone(act), outcome) { result.has(:alone(act)) }
  }

  claim every second in 0..acts.size {
    every first in 0..second {
      if is_cause(world, :either(acts[first], acts[second]), outcome) {
        result.has(:either(acts[first], acts[second]))
      }
    }
  }

  var candidates = List<Cause>()
  for index, act in acts {
    invariant every cause in candidates { is_among(cause, acts) and is_in_order(cause) }
    invariant every second in 0..index {
      every first in 0..second { candidates.has(:either(acts[first], acts[second])) }
    }

    candidates.push(:alone(act))
    candidates.append(acts[..index].map(earlier => Cause.either(earlier, act)))
  }

  candidates.filter(cause => is_cause(world, cause, outcome))
}

// Whether `acts` has all of the cause's acts.
pub spec fn is_among(cause: Cause, acts: [Size]) -> Bool {
  match cause {
    :alone(act) => acts.has(act)
    :either(first, second) => acts.has(first) and acts.has(second)
  }
}

// Whether every set of acts whose undoing prevents the outcome includes one of `known`. If not, it
// has some other cause, such as three acts of which any one would have been enough.
pub fn are_complete(world: World, acts: [Size], known: [Cause], outcome: Size) -> Bool {
  require outcome < world.real.size

  claim if result {
    every undone: List<Size> {
      if undone.all(act => acts.has(act)) and not known.any(cause => is_among(cause, undone)) {
        survives(world, undone, outcome)
      }
    }
  }

  // The largest sets that include no known cause spare one act of each. Undoing more never brings
  // the outcome back, so only those need trying.
  proof undoing_less_loses_nothing(world, outcome + 1)
  cause = known.first() else return without(world, acts)[outcome]
  cause.acts().all(spared => {
    are_complete(world, acts.filter(act => act != spared), known[1..], outcome)
  })
}

// Returns one chain of facts by which `act`, which is part of `cause`, led to the outcome.
pub fn chain(world: World, cause: Cause, act: Size, outcome: Size) -> List<Size> {
  require outcome < world.real.size
  proved require is_cause(world, cause, outcome) and has_act(cause, act)

  claim never panics
  claim terminates
  claim result.first() == act and result.last() == outcome
  claim every index in 1..result.size { is_live_link(world, result[index - 1], result[index]) }

  // Each fact in it really happened, and wouldn't have without the cause.
  claim every fact in result {
    world.real.get(fact) == true and not survives(world, cause.acts(), fact)
  }

  partners = cause.acts().filter(other => other != act)
  with_act = without(world, partners)
  without_act = without(world, cause.acts())
  proof part_of_a_cause_prevents_nothing(world, cause, partners, act, outcome)
  var links: List<Size> = [outcome], fact = outcome
  while fact != act {
    invariant fact <= outcome and with_act[fact] and not without_act[fact]
    invariant links.first() == outcome and links.last() == fact
    invariant every link in links { link <= outcome and with_act[link] and not without_act[link] }
    invariant every index in 1..links.size { is_live_link(world, links[index], links[index - 1]) }
    decreases fact

    fact = lost_link(world, with_act, without_act, fact)
    links.push(fact)
  }

  links.reversed()
}

// For a fact that a rerun lost, returns an earlier one that led to it and was lost too.
fn lost_link(world: World, before: [Bool], after: [Bool], fact: Size) -> Size {
  require fact < world.real.size, before.size == world.real.size, after.size == world.real.size
  proved require every other in 0..before.size {
    if before[other] { world.real[other] }
  }

  proved require world.model.rules[fact].ways.any(way => way.all(part => before[part]))
  proved require not world.model.rules[fact].ways.any(way => way.all(part => after[part]))

  claim never panics
  claim result < fact and is_live_link(world, result, fact) and before[result] and not after[result]

  way = world.model.rules[fact].ways.first_where(way => is_whole(way, before))
    else panic("what happened had a way")
  way.first_where(part => not after[part]) else panic("what was lost lost its way")
}

fn is_whole(way: [Size], happened: [Bool]) -> Bool {
  require way.all(part => part < happened.size)

  claim result == every part in way { happened[part] }

  way.all(part => happened[part])
}
