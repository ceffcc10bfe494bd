import ./helpers { alone, either, real_acts, rejoined, report_of }
import ./story { WhatIf }
import ./verdict

fn told(evening: Evening, report: [Cause]) -> Text {
  rejoined(tell(evening, verdict.weigh(evening, report_of(report))))
}

test "whoever is blamed, only those behind a real cause are named as responsible" (number: u64) {
  evening = Evening(number)
  acts = real_acts(evening)
  text = told(evening, acts.map(alone))
  names = text.cut_text("Found responsible:").1 else panic("it names somebody")
  for person in Person.all {
    is_guilty = acts.any(act => {
      evening.doer(act) == person and evening.causes.any(cause => cause.acts().has(act.fact()))
    })

    expect names.contains(person.title) == is_guilty
  }
}

test "each cause comes with its chain" {
  text = told(Evening(7), [alone(:bass), alone(:wine)])
  expect text.contains("Missed: Ines rearranged the place cards by colour [cards].")
  expect text.contains("cards > uncles > quarrel > din > buzzer > soaking")
  expect text.contains("Half right: Felix parked the double bass case")
  expect text.contains("bass > aisle > trolley > alarm > soaking table > aisle >")
  expect text.contains("You score 3 out of 10.")
}

test "each guilty act has a printed chain, whose every link is real by the table of details" {
  evening = Evening(u64(each(0..40)))
  chains = told(evening, []).replace(" > ", ">").words().filter(word => word.has('>')).map(word => {
    word.split('>').map(name => Detail.from_name(name) else panic("a chain is made of names"))
  })

  expect chains.map(chain => chain[0].fact()) == evening.causes.flat_map(cause => cause.acts())
  for chain in chains {
    expect chain.last() == :soaking and chain.all(detail => evening.happened(detail))
    for index in 1..chain.size {
      expect chain[index].entry.ways.any(way => {
        way.has(chain[index - 1]) and way.all(part => evening.happened(part))
      })
    }
  }
}

test "half credit and a wrong blame each come with their reason" {
  text = told(Evening(7), [alone(:napkin), alone(:kirsch), either(:cards, :wine), alone(:bass)])
  expect text.contains("[cards]. That was a cause by itself, and not half of a pair. cards >")
  expect text.contains("Either would have been enough. Your report didn't put the two together.")
  expect text.ends_with(
    """
      Wrongly blamed:
      - Ines stuffed a napkin into the fire panel's buzzer [napkin].
      It made no difference to the soaking, alone or with any other act.
      - Ravi left a spare bottle of kirsch on the dessert trolley [kirsch].
      It could only have mattered if [splash] had happened, and it never did.
      Found responsible: Benno, Ravi, Ines, Felix.
      You score -1 out of 10. You owe an apology, and your coffee will be cold for a month.
      """.replace("\n", " ")
  )
}

test "a report that blames no innocent act owes no apology" {
  (report, ending) = each(
    ([alone(:cards), alone(:wine), alone(:bass)], "You score 5 out of 10. It's a fair report"),
    (
      [alone(:cards), alone(:bass), either(:table, :wine)],
      "You score 4 out of 10. The owner suggests",
    ),
  )
  text = told(Evening(7), report)
  expect text.contains("Right: Ines rearranged") and text.contains(ending)
  expect not text.contains("Wrongly blamed")
}

fn is_soaked_with_understudies(evening: Evening, undone: [Detail]) -> Bool {
  story.imagine(evening, WhatIf { flipped: undone }).is_soaked
}

test "the reason that clears an act is true" {
  evening = Evening(u64(each(0..40)))
  acts = real_acts(evening)
  guilty = evening.causes.flat_map(cause => cause.acts())
  text = told(evening, acts.map(alone))
  section = text.cut_text("Wrongly blamed:").1 else panic("some acts are innocent")
  for act in acts {
    entry = section.cut_text("{act.entry.yes} [{act.name}]. ").1
    expect (entry is none) == guilty.has(act.fact())
    reason = entry else continue
    expect is_soaked_with_understudies(evening, [act])

    if reason.strip_prefix("It could only have mattered if [") is some(rest) {
      needed = Detail.from_name(rest.cut(']').0) else panic("it names a detail")
      expect not evening.happened(needed)
      expect Detail.all.filter(later => (later.ingredients() + later.entry.unless).has(act))
        == [needed]
    } else {
      // The player may have tried this by a plain what-if, which lets understudies step in.
      expect reason.starts_with(
        "It made no difference to the soaking, alone or with any other act."
      )
      for other in acts {
        expect is_soaked_with_understudies(evening, [act, other])
          == is_soaked_with_understudies(evening, [other])
      }
    }
  }
}
