import ./helpers { report_of }
import ./verdict

fn told(evening: Evening, report: [Cause]) -> Text {
  tell(evening, verdict.weigh(evening, report_of(report))).join(" ").words().list().join(" ")
}

test "whoever is blamed, only those behind a real cause are named as responsible" (number: u64) {
  evening = Evening(number)
  acts = Detail.all.filter(detail => detail.is_act() and evening.happened(detail))
  text = told(evening, acts.map(act => Cause.alone(act.fact())))
  names = text.cut_text("Found responsible:").1 else panic("it names somebody")
  for person in Person.all {
    is_guilty = acts.any(act => {
      evening.doer(act) == person and evening.causes.any(cause => cause.acts().has(act.fact()))
    })

    expect names.contains(person.title) == is_guilty
  }
}

test "each cause comes with its chain" {
  text = told(Evening(7), [:alone(Detail.bass.fact()), :alone(Detail.wine.fact())])
  expect text.contains("Missed: Ines rearranged the place cards by colour [cards].")
  expect text.contains("cards > uncles > quarrel > din > buzzer > soaking")
  expect text.contains("Half right: Felix parked the double bass case")
  expect text.contains("bass > aisle > trolley > alarm > soaking table > aisle >")
  expect text.contains("You score 3 out of 10.")
}

fn acts_of(evening: Evening) -> List<Detail> {
  Detail.all.filter(detail => detail.is_act() and evening.happened(detail))
}

test "each guilty act has a printed chain, whose every link is real by the table of details" {
  evening = Evening(u64(each(0..40)))
  chains = told(evening, []).replace(" > ", ">").words().filter(word => word.has('>')).map(word => {
    word.split('>').map(name => Detail.from_name(name) else panic("a chain is made of names"))
  })

  expect chains.map(chain => chain[0].fact()) == evening.causes.flat_map(cause => cause.acts())
  for chain in chains {
    expect chain.last() == :soaking and chain.all(detail => evening.happened(detail))
    for index in 1..chain.size {
      expect chain[index].entry.ways.any(way => {
        way.has(chain[index - 1]) and way.all(part => evening.happened(part))
      })
    }
  }
}
