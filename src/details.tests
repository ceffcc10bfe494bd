test "details are in the order of time, and depend only on earlier ones" {
  expect Detail.all.map(detail => detail.entry.time).is_sorted()
  for detail in Detail.all {
    expect (detail.ingredients() + detail.entry.unless).all(other => other.fact() < detail.fact())
  }
}

test "every detail could play a part in the soaking" {
  for detail in Detail.all {
    expect detail == :soaking or Detail.all.any(later => later.ingredients().has(detail))
  }
}

test "no mishap comes from nowhere or depends on luck" {
  for detail in Detail.all {
    if detail.entry.kind is :mishap {
      expect detail.entry.percent == 100 and detail.entry.ways.all(way => not way.is_empty())
    }
  }
}

test "a quirk's words come from its detail's descriptions" {
  for detail in Detail.all {
    (entry, quirks) = (detail.entry, detail.entry.quirks)
    for quirk in [quirks.particle_partner, quirks.beside_the_point, quirks.seeming_denial] {
      if quirk is some(words) { expect entry.yes.contains(words) or entry.no.contains(words) }
    }
  }
}
