// A slow model, from the table of details. Only the luck is taken from the evening.
fn happens(evening: Evening, question: WhatIf, detail: Detail) -> Bool {
  if question.flipped.has(detail) { return not evening.happened(detail) }
  if question.kept.has(detail) { return evening.happened(detail) }

  is_inclined = not evening.world.model.rules[detail.fact()].ways.is_empty()
  is_inclined
    and detail.entry.ways.any(way => way.all(part => happens(evening, question, part)))
    and not detail.entry.unless.any(other => happens(evening, question, other))
}

fn expect_faithful(evening: Evening, question: WhatIf) {
  story = imagine(evening, question)
  text = story.tell(evening, Set())
  expect story.is_soaked == happens(evening, question, :soaking)
  for detail in Detail.all {
    would = happens(evening, question, detail)
    expect not text.contains(prose.clause(evening, detail, not would))
    if would != evening.happened(detail) or detail == :soaking {
      expect text.contains("{prose.clause(evening, detail, would)} [{detail.name}]")
    }
  }

  expect Detail.all.filter_map(detail => text.find_bytes("[{detail.name}]")).is_sorted()

  // The manager only saves the day if there's an alarm to cancel, and the question leaves it to
  // them.
  endings = if happens(evening, question, :soaking) {
    wet_endings
  } else if happens(evening, question, :alarm) and not question.flipped.has(:soaking) {
    close_calls
  } else {
    dry_endings
  }

  expect endings.any(ending => text.ends_with(ending))
}

test "a story tells all that one detail would have changed, and nothing false" {
  evening = Evening(u64(each(0..8)))
  for detail in Detail.all { expect_faithful(evening, WhatIf { flipped: [detail] }) }
}

test "a story tells all that several details would have changed, and nothing false" (
  number: u64,
  flipped: List<Detail>,
  kept: List<Detail>,
) {
  evening = Evening(number)
  for detail in Detail.all {
    expect_faithful(evening, WhatIf { flipped: [detail] + flipped, kept })
  }
}

test "each cause can be shown by a what-if that keeps the understudies out" {
  evening = Evening(u64(each(0..60)))
  kept = [Detail.splash, :wave, :stack].filter(understudy => not evening.happened(understudy))
  for cause in evening.causes {
    acts = cause.acts().map(act => Detail.all[act])
    expect not imagine(evening, WhatIf { flipped: acts, kept }).is_soaked
    if acts.size == 2 {
      expect acts.all(act => imagine(evening, WhatIf { flipped: [act], kept }).is_soaked)
    }
  }
}

fn told(number: u64, flipped: List<Detail>) -> Text {
  evening = Evening(number)
  imagine(evening, WhatIf { flipped }).tell(evening, Set())
}

test "crates against the panel aren't why its button is easy to find" {
  expect told(1, [:coats, :bulb])
    .contains("[stack]. At 9:23, in this other evening, the fire panel's cancel button was easy")
}

test "nobody is an understudy for what never happened" {
  expect not told(0, [:table, :photographer]).contains("understudy")
}

// Checks each "So" and each "understudy" against the table of details.
fn expect_true_reasons(evening: Evening, question: WhatIf) {
  text = imagine(evening, question).tell(evening, Set())
  var previous: Detail? = none
  for sentence in text.split_text("]. ") {
    detail = Detail.from_name(sentence.cut_last('[').1 else break) else panic("a tag is a name")
    would = happens(evening, question, detail)
    is_consequence = would != evening.happened(detail) and not question.flipped.has(detail)

    // It stands in for something that really happened, and now doesn't.
    stands_in = is_consequence and would and detail.entry.unless.any(other => {
      evening.happened(other) and not happens(evening, question, other)
    })

    // The event just before completed a way to this one, or broke one that really led to it.
    follows = is_consequence and previous is some(reason) and detail.entry.ways.any(way => {
      is_whole_now = way.all(part => happens(evening, question, part))
      way.has(reason)
        and happens(evening, question, reason) != evening.happened(reason)
        and if would { is_whole_now } else { way.all(part => evening.happened(part)) }
    })

    says_so = ["So ", "And so ", "Which meant ", "Come "].any(link => sentence.starts_with(link))
    expect (sentence, sentence.contains("understudy")) == (sentence, stands_in)
    expect (sentence, says_so) == (sentence, follows and not stands_in)
    previous = detail
  }
}

test "a story says that one thing led to another exactly when it did" {
  evening = Evening(u64(each(0..12)))
  for detail in Detail.all {
    expect_true_reasons(evening, WhatIf { flipped: [detail] })

    // Reasons are most easily confused when two that bear on the same detail change together.
    near = detail.ingredients() + detail.entry.unless
    related = Set.of(near + near.flat_map(part => part.ingredients())).keys()
    for index, second in related {
      for first in related[..index] {
        expect_true_reasons(evening, WhatIf { flipped: [first, second] })
      }
    }
  }
}

test "mending the castor doesn't clear the bass case and the table out of the aisle" {
  expect told(7, [:castor]).contains("the side aisle was clear enough for the trolley [aisle]")
}
