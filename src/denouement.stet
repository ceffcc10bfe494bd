// The last chapter: tells the verdict, and how each cause led to the soaking.
import ./causes { Cause }
import ./details { Detail }
import ./evening { Evening }
import ./prose { headed, paragraph }
import ./staff { Person }
import ./verdict { Ruling, Verdict }

pub fn tell(evening: Evening, outcome: Verdict) -> List<Text> {
  proved require outcome.rulings.all(ruling => evening.causes.has(ruling.cause))

  prose.sections(
    [paragraph("You gather the staff in the wet dining room, and the owner reads your report.")]
      + outcome.rulings.map(ruling => explain(evening, ruling))
      + [
        headed("Wrongly blamed:", outcome.cleared.flat_map(act => clear(evening, Detail.all[act]))),
        paragraph("Found responsible: {responsible(evening, outcome).join(", ")}."),
        paragraph(
          "You score {outcome.score()} out of {outcome.best_score()}. {reception(outcome)}"
        ),
      ]
  )
}

// States a cause, whether it's a real one or only the player's.
pub fn describe(evening: Evening, cause: Cause) -> Text {
  acts = cause.acts().map(act => prose.tagged(evening, Detail.all[act])).join(", and ")
  if cause is :either(..) { "{acts}. Either would have been enough." } else { "{acts}." }
}

fn explain(evening: Evening, ruling: Ruling) -> List<Text> {
  proved require evening.causes.has(ruling.cause)

  (label, remark) = match (ruling.credit, ruling.cause) {
    (:full, _) => ("Right:", "")
    (:half, :alone(_)) => ("Half right:", " That was a cause by itself, and not half of a pair.")
    (:half, :either(..)) => ("Half right:", " Your report didn't put the two together.")
    (:missed, _) => ("Missed:", "")
  }

  chains = ruling.cause.acts().flat_map(act => {
    links = causes.chain(evening.world, ruling.cause, act, Detail.soaking.fact())
    paragraph(links.map(fact => Detail.all[fact].name).join(" > "), " ".repeat(label_width))
  })

  paragraph("{describe(evening, ruling.cause)}{remark}", label.pad_end(label_width)) + chains
}

const label_width = 12

fn clear(evening: Evening, act: Detail) -> List<Text> {
  understudy = Detail.all.first_where(detail => {
    detail.ingredients().has(act)
      and not evening.happened(detail)
      and not detail.entry.unless.is_empty()
  })

  reason = if understudy is some(detail) {
    "It could only have mattered if {prose.tag(detail)} had happened, and it never did."
  } else {
    "It made no difference to the soaking, alone or with any other act."
  }

  paragraph("{prose.tagged(evening, act)}. {reason}", "  - ")
}

fn responsible(evening: Evening, outcome: Verdict) -> List<Str> {
  acts = outcome.rulings.flat_map(ruling => ruling.cause.acts())
  Person.all
    .filter(person => acts.any(act => evening.doer(Detail.all[act]) == person))
    .map(person => person.title)
}

fn reception(outcome: Verdict) -> Str {
  if outcome.score() == outcome.best_score() {
    "The owner has your report framed, and the staff begin calling you Inspector."
  } else if not outcome.cleared.is_empty() {
    "You owe an apology, and your coffee will be cold for a month."
  } else if 2 * outcome.score() >= outcome.best_score() {
    "It's a fair report, though somebody is whistling on the way home."
  } else {
    "The owner suggests that you stick to reading mysteries."
  }
}
