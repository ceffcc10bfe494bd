// The real evening: what happened, who did it, who saw it, and what caused the soaking.
import random
import ./causal { Model, Rule, World }
import ./causes { Cause }
import ./details { Detail }
import ./staff { Person }

// What makes an evening a good mystery. Most that are drawn aren't, and are thrown away.
const fewest_causes = 3
const most_causes = 6
const fewest_innocent_acts = 5
const most_acts = 14
const tries_for_a_plot = 500

pub type Evening {
  pub readonly number: u64,
  pub readonly world: World,
  pub readonly causes: List<Cause>,
  parts: List<Part>,  // One for each detail.
} where world.real.size == Detail.all.size and parts.size == Detail.all.size
  claim every cause in @causes { causes.is_cause(@world, cause, Detail.soaking.fact()) }
  claim every cause in @causes {
    every act in cause.acts() { is_real_act(@world, act) }
  }
  claim explain_the_soaking(@world, @causes)
  claim is_good_mystery(@world, @causes)

// Whether the fact is something that one of the staff really did.
pub spec fn is_real_act(world: World, fact: Size) -> Bool {
  fact < Detail.all.size and Detail.all[fact].is_act() and world.real.get(fact) == true
}

// No cause is missed, of any size: whichever acts are undone, the banquet stays dry exactly when
// they include one of `found`.
pub spec fn explain_the_soaking(world: World, found: [Cause]) -> Bool {
  every undone: List<Size> {
    if undone.all(act => is_real_act(world, act)) {
      causes.survives(world, undone, Detail.soaking.fact())
        != found.any(cause => causes.is_among(cause, undone))
    }
  }
}

// The numbers are those in README.md, so that a slip in a constant above is caught.
pub spec fn is_good_mystery(world: World, found: [Cause]) -> Bool {
  3 <= found.size <= 6
    and found.any(cause => cause is :either(..))
    and found.all(cause => causes.is_in_order(cause))
    and causes.are_apart(found)
    and world.real.get(Detail.soaking.fact()) == true
}

// Who has a part in a detail, whether or not it happens. There's a doer if it's an act.
data Part { doer: Person?, witnesses: List<Person> }

// The same number always gives the same evening.
pub fn Evening.new(number: u64) -> Evening {
  var rng = random.new(number)
  loop {
    plot = draw_plot(edit rng)
    for _ in 0..tries_for_a_plot {
      world = World(Model { rules: Detail.all.map(detail => draw_rule(detail, plot, edit rng)) })
      found = mystery_in(world) else continue
      parts = Detail.all.map(detail => draw_part(detail, edit rng))
      evening = Evening { number, world, causes: found, parts }
      if Person.all.all(person => not evening.acts_seen_by(person).is_empty()) { return evening }
    }
  }
}

pub fn Evening.happened(self, detail: Detail) -> Bool { @world.real[detail.fact()] }

pub fn Evening.doer(self, detail: Detail) -> Person? { @parts[detail.fact()].doer }

pub fn Evening.saw(self, person: Person, detail: Detail) -> Bool {
  @happened(detail) and @parts[detail.fact()].witnesses.has(person)
}

// Whether the act is part of a cause.
pub spec fn Evening.is_guilty(self, act: Size) -> Bool {
  any cause in @causes { causes.has_act(cause, act) }
}

// Undoing an innocent act makes no difference to the soaking, whichever acts are undone with it.
pub proof fn an_innocent_act_makes_no_difference(
  evening: Evening,
  act: Size,
  others: List<Size>,
  with_act: List<Size>,
) {
  require is_real_act(evening.world, act), not evening.is_guilty(act)
  require others.all(other => is_real_act(evening.world, other)), with_act == others + [act]

  claim causes.survives(evening.world, with_act, Detail.soaking.fact())
    == causes.survives(evening.world, others, Detail.soaking.fact())
}

// What this person saw other people do.
pub fn Evening.acts_seen_by(self, person: Person) -> List<Detail> {
  Detail.all.filter(detail => detail.is_act() and @saw(person, detail) and @doer(detail) != person)
}

// The acts that really happened.
fn acts_in(world: World) -> List<Size> {
  claim every fact: Size { result.has(fact) == is_real_act(world, fact) }
  claim causes.are_rising(result)

  proof details.all_are_in_order()
  acts = Detail.all.filter(act => act.is_act() and world.real[act.fact()])
  prove details.are_in_order(acts)
  prove every fact: Size {
    if is_real_act(world, fact) { acts.has(Detail.all[fact]) }
  }

  acts.map(act => act.fact())
}

// One chain of details that would end in a soaking. Left to luck, the shortest would usually win.
fn draw_plot(edit rng: random.Rng) -> Set<Detail> {
  var plot = Set.of([Detail.soaking])
  for detail in Detail.all.reversed() {
    if plot.has(detail) {
      plot.extend(rng.choice(detail.entry.ways) else panic("it has a way"))
    }
  }

  plot
}

// All luck is settled here, once, so that a what-if has none left to draw.
fn draw_rule(detail: Detail, plot: Set<Detail>, edit rng: random.Rng) -> Rule {
  if not plot.has(detail) and rng.below(100) >= detail.entry.percent { return Rule { ways: [] } }
  Rule {
    ways: detail.entry.ways.map(way => way.map(part => part.fact())),
    unless: detail.entry.unless.map(other => other.fact()),
  }
}

// An act always has a witness besides its doer, who may keep quiet about it.
fn draw_part(detail: Detail, edit rng: random.Rng) -> Part {
  if detail.is_public() { return Part { doer: none, witnesses: Person.all } }

  doer = if detail.entry.kind is :act(doers, _) { rng.choice(doers) } else { none }
  others = detail.entry.place.regulars().filter(person => doer != person)
  var witnesses = rng.sample(others, 2)
  if doer is some(person) { witnesses.push(person) }
  Part { doer, witnesses }
}

// Returns the causes of the soaking, if they make a good mystery that a report can fully state.
fn mystery_in(world: World) -> List<Cause>? {
  claim if result is some(found) {
    every cause in found { causes.is_cause(world, cause, Detail.soaking.fact()) }
  }

  claim if result is some(found) {
    every cause in found {
      every act in cause.acts() { is_real_act(world, act) }
    }
  }

  claim if result is some(found) { explain_the_soaking(world, found) }
  claim if result is some(found) { is_good_mystery(world, found) }

  soaking = Detail.soaking.fact()
  acts = acts_in(world)
  if not world.real[soaking] or acts.size > most_acts { return none }

  found = causes.find(world, acts, soaking)
  guilty = found.flat_map(cause => cause.acts())
  proof causes.distinct_acts_are_apart(found)
  is_good = fewest_causes <= found.size <= most_causes
    and found.any(cause => cause is :either(..))
    and acts.size - guilty.size >= fewest_innocent_acts
    and Set.of(guilty).size == guilty.size
    and causes.are_complete(world, acts, found, soaking)

  if is_good { found } else { none }
}
