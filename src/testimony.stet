// What the staff are willing to say. Putting it into words is left to interview.stet.
import random
import ./details { Detail }
import ./evening { Evening }
import ./staff { Person }

const details_volunteered = 2

// What someone says before they're asked about anything in particular.
pub data Account { told: List<Detail>, accusation: Detail }

pub fn account(evening: Evening, person: Person) -> Account {
  claim every detail in result.told { evening.happened(detail) and evening.saw(person, detail) }
  claim evening.happened(result.accusation) and evening.saw(person, result.accusation)
  claim result.accusation.is_act() and evening.doer(result.accusation) != person
  claim every detail in result.told { evening.doer(detail) != person }

  var rng = random.stream(evening.number, Int(person))
  acts = evening.acts_seen_by(person)
  accusation = rng.choice(acts) else panic("an evening gives everyone somebody to blame")
  gossip = Detail.all.filter(detail => {
    volunteers(evening, person, detail) and detail != accusation and not detail.is_public()
  })

  chosen = rng.sample(gossip, min(details_volunteered, gossip.size))
  Account { told: gossip.filter(detail => chosen.has(detail)), accusation }
}

// What someone says about one detail.
pub data Answer {
  confirms: Bool,         // They saw it happen, or own up to it.
  told: List<Detail>,     // What they saw earlier that might have a bearing on it.
  is_holding_back: Bool,  // They did something that might have a bearing, and leave it out.
}

pub fn answer(evening: Evening, person: Person, subject: Detail) -> Answer {
  claim if result.confirms { evening.happened(subject) and evening.saw(person, subject) }
  claim every detail in result.told { evening.happened(detail) and evening.saw(person, detail) }

  // They never bring up an act of their own, and only fidget if there really is one.
  claim every detail in result.told { evening.doer(detail) != person }
  claim if result.is_holding_back {
    any detail: Detail { evening.happened(detail) and evening.doer(detail) == person }
  }

  background = background_to(evening, subject)
  Answer {
    confirms: evening.saw(person, subject),
    told: background.filter(detail => volunteers(evening, person, detail)),
    is_holding_back: background.any(detail => evening.doer(detail) == person),
  }
}

// Somebody who'd add to what's `known` if they were asked about the subject.
pub fn best_to_ask(evening: Evening, subject: Detail, known: Set<Detail>) -> Person? {
  news = Person.all.map(person => {
    answer(evening, person, subject).told.count(detail => not known.has(detail))
  })

  best = try news.find_max_by(count => count)
  if news[best] > 0 { Person.all[best] } else { none }
}

// A question that's still worth asking.
pub data Lead { person: Person, subject: Detail }

// The latest subject comes first.
pub fn leads(evening: Evening, known: Set<Detail>) -> List<Lead> {
  Detail.all.reversed().filter_map(subject => {
    if not known.has(subject) { return none }
    Lead { person: try best_to_ask(evening, subject, known), subject }
  })
}

// Nobody brings up their own mistakes.
fn volunteers(evening: Evening, person: Person, detail: Detail) -> Bool {
  evening.saw(person, detail) and evening.doer(detail) != person
}

// The nearest real details that could have led to the subject, whether or not they did. Staff know
// what they saw, but not what mattered, so this looks past the ingredients that never happened.
fn background_to(evening: Evening, subject: Detail) -> List<Detail> {
  var related = Set.of(subject.ingredients())
  for detail in Detail.all.reversed() {
    if related.has(detail) and not evening.happened(detail) { related.extend(detail.ingredients()) }
  }

  Detail.all.filter(detail => related.has(detail) and evening.happened(detail))
}
