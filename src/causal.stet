// Cause and effect, with nothing about restaurants in it. Facts are numbered in the order of time,
// and each has a rule that decides from earlier facts whether it happens.

// A fact happens if all the facts of one of its `ways` did, and none of those in `unless` did. So
// one with no ways never happens, and one with an empty way needs nothing.
pub data Rule { ways: List<List<Size>>, unless: List<Size> = [] }

pub fn Rule.mentions(self, fact: Size) -> Bool {
  @ways.any(way => way.has(fact)) or @unless.has(fact)
}

fn Rule.only_mentions_before(self, limit: Int) -> Bool {
  @ways.all(way => way.all(fact => fact < limit)) and @unless.all(fact => fact < limit)
}

pub fn Rule.is_met(self, happened: [Bool]) -> Bool {
  require @only_mentions_before(happened.size)

  @ways.any(way => way.all(fact => happened[fact])) and not @unless.any(fact => happened[fact])
}

pub data Model { rules: List<Rule> }
  where every fact in 0..rules.size { rules[fact].only_mentions_before(fact) }

// Returns whether each fact happens. One with a pin goes that way, whatever its rule says.
pub fn Model.run(self, pins: [Bool?]) -> List<Bool> {
  require pins.size == @rules.size

  claim result.size == @rules.size
  claim every fact in 0..result.size {
    result[fact] == (pins[fact] else @rules[fact].is_met(result))
  }

  var happened = List<Bool>()
  for fact, rule in @rules { happened.push(pins[fact] else rule.is_met(happened)) }

  happened
}

// A model, and what really happened in it.
pub type World { pub readonly model: Model, pub readonly real: List<Bool> }
  where real.size == model.rules.size
  claim every fact in 0..@real.size { @real[fact] == @model.rules[fact].is_met(@real) }

pub fn World.new(take model: Model) -> World {
  real = model.run(List.filled_by(model.rules.size, _ => none))
  World { model, real }
}

// Whether `fact` is one of `named`, or its rule mentions a fact that depends on one.
pub spec fn depends_on(model: Model, fact: Int, named: [Size]) -> Bool {
  decreases max(fact, 0)

  if not (0 <= fact < model.rules.size) { return false }
  named.has(fact) or any earlier in 0..fact {
    model.rules[fact].mentions(earlier) and depends_on(model, earlier, named)
  }
}

// Reruns the world with each of `flipped` going the other way, and each of `kept` as it really was.
pub fn World.what_if(self, flipped: [Size], kept: [Size]) -> List<Bool> {
  claim result.size == @real.size
  claim every fact in 0..result.size {
    if flipped.has(fact) {
      result[fact] != @real[fact]
    } else if kept.has(fact) {
      result[fact] == @real[fact]
    } else {
      result[fact] == @model.rules[fact].is_met(result)
    }
  }

  // Nothing changes unless it depends on a flipped fact.
  claim every fact in 0..result.size {
    if result[fact] != @real[fact] { depends_on(@model, fact, flipped) }
  }

  pins: List<Bool?> = List.filled_by(@real.size, fact => {
    if flipped.has(fact) { not @real[fact] } else if kept.has(fact) { @real[fact] } else { none }
  })

  other = @model.run(pins)
  proof changes_depend_on_flips(@model, @real, other, flipped, other.size)
  other
}

// The earliest change that didn't depend on a flip would have a rule that saw no change.
proof fn changes_depend_on_flips(
  model: Model,
  real: [Bool],
  other: [Bool],
  flipped: [Size],
  limit: Int,
) {
  require real.size == model.rules.size, other.size == real.size, 0 <= limit <= real.size
  require every fact in 0..real.size {
    other[fact] == real[fact]
      or flipped.has(fact)
      or model.rules[fact].is_met(other) != model.rules[fact].is_met(real)
  }

  claim every fact in 0..limit {
    if other[fact] != real[fact] { depends_on(model, fact, flipped) }
  }

  if limit > 0 {
    changes_depend_on_flips(model, real, other, flipped, limit - 1)
  }
}
