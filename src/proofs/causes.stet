// The lemmas behind the claims in causes.stet.
part of causes

// Nothing in a real fact's `unless` happened, so in a rerun that adds no facts only its ways count.
proof fn rerun_leaves_survivors(world: World, undone: [Size], left: [Bool], limit: Int) {
  require left.size == world.real.size, 0 <= limit <= left.size
  require every fact in 0..left.size {
    left[fact]
      == (world.real[fact] and not undone.has(fact) and world.model.rules[fact].is_met(left))
  }

  claim every fact in 0..limit { left[fact] == survives(world, undone, fact) }

  if limit > 0 { rerun_leaves_survivors(world, undone, left, limit - 1) }
}

// `after` is `before` with `act` undone too. Any other fact that's lost had a way that lost a part,
// and that way was real, so the losses lead back to `act`.
proof fn losses_have_paths(world: World, before: [Bool], after: [Bool], act: Size, limit: Int) {
  require before.size == world.real.size, after.size == before.size, 0 <= limit <= before.size
  require every fact in 0..before.size {
    if before[fact] or after[fact] { world.real[fact] }
  }

  require every fact in 0..before.size {
    if before[fact] and not after[fact] and fact != act {
      world.model.rules[fact].is_met(before) and not world.model.rules[fact].is_met(after)
    }
  }

  claim every fact in 0..limit {
    if before[fact] and not after[fact] { has_path(world, act, fact) }
  }

  if limit > 0 { losses_have_paths(world, before, after, act, limit - 1) }
}

// What survives the undoing of some facts also survives the undoing of any part of them.
proof fn undoing_less_loses_nothing(world: World, limit: Int) {
  require limit >= 0

  claim every more: List<Size> {
    every fewer: List<Size> {
      if fewer.all(act => more.has(act)) {
        every fact in 0..limit {
          if survives(world, more, fact) { survives(world, fewer, fact) }
        }
      }
    }
  }

  if limit > 0 { undoing_less_loses_nothing(world, limit - 1) }
}

pub proof fn distinct_acts_are_apart(causes: [Cause]) {
  require every cause in causes { cause.acts() returns _ and is_in_order(cause) }

  claim causes.flat_map(cause => cause.acts()).all_distinct(act => act) == are_apart(causes)
  claim every act: Size {
    causes.flat_map(cause => cause.acts()).has(act) == any cause in causes { has_act(cause, act) }
  }

  if causes.size > 0 { distinct_acts_are_apart(causes[..causes.size - 1]) }
}

proof fn part_of_a_cause_prevents_nothing(
  world: World,
  cause: Cause,
  undone: [Size],
  spared: Size,
  outcome: Size,
) {
  require outcome < world.real.size, is_cause(world, cause, outcome), has_act(cause, spared)
  require every act in undone { has_act(cause, act) and act != spared }

  claim survives(world, undone, outcome)

  undoing_less_loses_nothing(world, outcome + 1)
  if undone.is_empty() {
    rerun_leaves_survivors(world, undone, world.real, outcome + 1)
  } else {
    prove has_act(cause, undone[0])
  }
}
