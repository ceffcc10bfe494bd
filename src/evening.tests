import ./helpers { all_acts, real_acts }

// A slow model of the rule for a cause in README.md, which reads the table of details and nothing
// else.
fn is_soaked_with_no_understudy(evening: Evening, undone: [Detail]) -> Bool {
  var left = Set<Detail>()
  for detail in Detail.all {
    if not evening.happened(detail) or undone.has(detail) { continue }
    if detail.entry.ways.any(way => way.all(part => left.has(part))) { left.add(detail) }
  }

  left.has(:soaking)
}

test "the causes are all of the smallest sets of acts that the soaking needed" {
  evening = Evening(u64(each(0..25)))
  acts = real_acts(evening)
  var smallest = List<List<Detail>>()

  // A set of acts is a mask, and comes after all of its subsets.
  for mask in 0..(1 << acts.size) {
    undone = acts.filter(act => (mask >> (acts.find(act) else panic("it's an act"))) % 2 == 1)
    if smallest.any(set => set.all(act => undone.has(act))) { continue }
    if not is_soaked_with_no_understudy(evening, undone) { smallest.push(undone) }
  }

  expect evening.causes.map(cause => cause.acts()).sorted()
    == smallest.map(set => set.map(act => act.fact())).sorted()
}

test "every number gives a soaking with a pair among its causes, the same each time" (number: u64) {
  evening = Evening(number)
  expect evening.happened(:dessert) and evening.happened(:soaking)
  expect evening.causes.any(cause => cause is :either(..))
  expect evening == Evening(number)
}

test "at least five of the acts that happened are innocent" {
  evening = Evening(u64(each(0..60)))
  guilty = evening.causes.flat_map(cause => cause.acts())
  expect real_acts(evening).count(act => not guilty.has(act.fact())) >= 5
}

test "evenings vary, and no act is always guilty or always innocent" {
  set_time_limit(120s)
  evenings = List.filled_by(300, number => Evening(u64(number)))
  expect Set.of(evenings.map(evening => evening.world.real)).size == 300

  for act in all_acts() {
    is_guilty = evenings
      .filter(evening => evening.happened(act))
      .map(evening => evening.causes.any(cause => cause.acts().has(act.fact())))
    expect is_guilty.has(true) and is_guilty.has(false)
  }
}
