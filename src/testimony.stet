// What the staff are willing to say. Putting it into words is left to interview.stet.
import random
import ./details { Detail }
import ./evening { Evening }
import ./staff { Person }

const details_volunteered = 2

// What someone says before they're asked about anything in particular.
pub data Account { told: List<Detail>, accusation: Detail }

pub fn account(evening: Evening, person: Person) -> Account {
  claim every detail in result.told { evening.happened(detail) and evening.saw(person, detail) }
  claim evening.happened(result.accusation) and evening.saw(person, result.accusation)
  claim result.accusation.is_act() and evening.doer(result.accusation) != person
  claim every detail in result.told { evening.doer(detail) != person }

  var rng = random.stream(evening.number, Int(person))
  acts = evening.acts_seen_by(person)
  accusation = rng.choice(acts) else panic("an evening gives everyone somebody to blame")
  gossip = Detail.all.filter(detail => {
    volunteers(evening, person, detail) and detail != accusation and not detail.is_public()
  })

  chosen = rng.sample(gossip, min(details_volunteered, gossip.size))
  Account { told: gossip.filter(detail => chosen.has(detail)), accusation }
}

// What someone says about one detail.
pub data Answer {
  confirms: Bool,         // They saw it happen, or own up to it.
  told: List<Detail>,     // What they saw earlier that might have a bearing on it.
  is_holding_back: Bool,  // They did something that might have a bearing, and leave it out.
}

pub fn answer(evening: Evening, person: Person, subject: Detail) -> Answer {
  claim if result.confirms { evening.happened(subject) and evening.saw(person, subject) }
  claim every detail in result.told { evening.happened(detail) and evening.saw(person, detail) }

  // They never bring up an act of their own, and only fidget if there really is one.
  claim every detail in result.told { evening.doer(detail) != person }
  claim if result.is_holding_back {
    any detail: Detail { evening.happened(detail) and evening.doer(detail) == person }
  }

  background = background_to(evening, subject)
  Answer {
    confirms: evening.saw(person, subject),
    told: background.filter(detail => volunteers(evening, person, detail)),
    is_holding_back: background.any(detail => evening.doer(detail) == person),
  }
}

// Somebody who'd add to what's `known` if they were asked about the subject.
pub fn best_to_ask(evening: Evening, subject: Detail, known: Set<Detail>) -> Person? {
  claim (result is none) == every person: Person { news_from(evening, person, subject, known) == 0 }
  claim if result is some(person) { tells_most(evening, person, subject, known) }

  news = Person.all.map(person => {
    answer(evening, person, subject).told.count(detail => not known.has(detail))
  })

  prove every person: Person { Person.all[Int(person)] == person }
  prove every person: Person {
    news[Int(person)] == news_from(evening, person, subject, known)
  }

  best = try news.find_max_by(count => count)
  prove Int(Person.all[best]) == best
  prove news[best] == news_from(evening, Person.all[best], subject, known)
  if news[best] > 0 { Person.all[best] } else { none }
}

// How many details this person would add to what's `known`.
spec fn news_from(evening: Evening, person: Person, subject: Detail, known: Set<Detail>) -> Int {
  answer(evening, person, subject).told.count(detail => not known.has(detail))
}

// They'd add something, nobody would add more, and nobody before them would add as much.
spec fn tells_most(evening: Evening, person: Person, subject: Detail, known: Set<Detail>) -> Bool {
  most = news_from(evening, person, subject, known)
  most > 0 and every other: Person {
    news = news_from(evening, other, subject, known)
    news < most or (news == most and Int(person) <= Int(other))
  }
}

// A question that's still worth asking.
pub data Lead { person: Person, subject: Detail }

pub fn leads(evening: Evening, known: Set<Detail>) -> List<Lead> {
  claim every lead in result { known.has(lead.subject) }
  claim every lead in result { tells_most(evening, lead.person, lead.subject, known) }

  // None is missed.
  claim every subject: Detail, person: Person {
    if known.has(subject) and news_from(evening, person, subject, known) > 0 {
      result.any(lead => lead.subject == subject)
    }
  }

  // The latest subject comes first, and none comes twice.
  claim every below in 0..result.size {
    every above in 0..below { Int(result[above].subject) > Int(result[below].subject) }
  }

  proof details.all_are_in_order()
  var found = List<Lead>()
  for at, subject in reverse Detail.all {
    invariant every lead in found { Int(lead.subject) >= at }
    invariant every later: Detail, person: Person {
      if Int(later) >= at and known.has(later) and news_from(evening, person, later, known) > 0 {
        found.any(lead => lead.subject == later)
      }
    }

    if known.has(subject) and best_to_ask(evening, subject, known) is some(person) {
      found.push(Lead { person, subject })
    }
  }

  found
}

// Nobody brings up their own mistakes.
fn volunteers(evening: Evening, person: Person, detail: Detail) -> Bool {
  evening.saw(person, detail) and evening.doer(detail) != person
}

// The nearest real details that could have led to the subject, whether or not they did. Staff know
// what they saw, but not what mattered, so this looks past the ingredients that never happened.
fn background_to(evening: Evening, subject: Detail) -> List<Detail> {
  var related = Set.of(subject.ingredients())
  for detail in Detail.all.reversed() {
    if related.has(detail) and not evening.happened(detail) { related.extend(detail.ingredients()) }
  }

  Detail.all.filter(detail => related.has(detail) and evening.happened(detail))
}
