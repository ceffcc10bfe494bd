// Gives each member of staff a voice. The manners here state no facts: those all come from
// testimony.stet.
import ./details { Detail }
import ./evening { Evening }
import ./prose { tagged }
import ./staff { Person }
import ./testimony { Account, Answer }

data Voice { entrance: Text, accuses: Text, knows_nothing: Text, fidgets: Text }

table voice(person: Person) -> Voice {
  :odile => Voice {
    entrance: "Odile does not stop sharpening her knife.",
    accuses: "You want a culprit? Go and shout at",
    knows_nothing: "I cook. I do not keep a diary.",
    fidgets: "She becomes very interested in the edge of the knife.",
  }
  :benno => Voice {
    entrance: "Benno is sitting beside what remains of his meringue.",
    accuses: "I name no names, but I shall never forgive",
    knows_nothing: "Please. It is all a blur to me.",
    fidgets: "He starts to add something, and eats a cherry instead.",
  }
  :ravi  => Voice {
    entrance: "Ravi is drying a glass with a wet towel.",
    accuses: "Between you and me, boss, I'd have a word with",
    knows_nothing: "Can't help you there, boss.",
    fidgets: "He polishes the same spot for some time.",
  }
  :ines  => Voice {
    entrance: "Ines stands perfectly straight, dripping.",
    accuses: "It is not my place to say so, but the fault lies with",
    knows_nothing: "I regret that I can add nothing.",
    fidgets: "She straightens a fork that was already straight.",
  }
  :felix => Voice {
    entrance: "Felix asks whether he needs a lawyer.",
    accuses: "I don't want to get anyone in trouble, but it's got to be",
    knows_nothing: "Um. Sorry. Is this a test?",
    fidgets: "His ears have gone pink.",
  }
  :marta => Voice {
    entrance: "Marta leans on her mop.",
    accuses: "Nobody asks the porter, but my money's on",
    knows_nothing: "Search me.",
    fidgets: "She mops a patch of floor that is quite dry.",
  }
}

pub fn speak_account(evening: Evening, person: Person, account: Account) -> Text {
  accused = evening.doer(account.accusation) else panic("only acts are grounds for an accusation")
  speech = recollections(evening, account.told) + [
    "{voice(person).accuses} {accused.title}.",
    "At {account.accusation.entry.time}, {tagged(evening, account.accusation)}.",
  ]

  "{voice(person).entrance} \"{speech.join(" ")}\""
}

// `referral` is someone who could say more.
pub fn speak_answer(
  evening: Evening,
  person: Person,
  subject: Detail,
  answer: Answer,
  referral: Person?,
) -> Text {
  var speech = List<Text>()
  if answer.confirms { speech.push(confirmation(evening, person, subject)) }
  if not answer.told.is_empty() {
    speech.push(prose.vary(lead_ins, subject.fact() + Int(person)))
    speech.append(recollections(evening, answer.told))
  }

  if speech.is_empty() { speech.push(voice(person).knows_nothing) }
  if referral is some(other) { speech.push("You might ask {other.title} about it.") }

  spoken = "{person.title}: \"{speech.join(" ")}\""
  if answer.is_holding_back { "{spoken} {voice(person).fidgets}" } else { spoken }
}

const lead_ins: List<Str> = [
  "This may have nothing to do with it.",
  "I can tell you this much.",
  "Make of this what you will.",
  "Now that you ask, I do remember something.",
]

fn confirmation(evening: Evening, person: Person, subject: Detail) -> Text {
  fact = tagged(evening, subject, person)
  if subject.entry.kind is :act(_, excuse) and evening.doer(subject) == person {
    return "All right, {fact}. {excuse}"
  }

  "Yes, {fact}."
}

fn recollections(evening: Evening, told: [Detail]) -> List<Text> {
  told.map(detail => "At {detail.entry.time}, {tagged(evening, detail)}.")
}
