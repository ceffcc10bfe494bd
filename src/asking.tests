// What an ask is taken to be about, and what comes of the answer.
import ./command { Command, Confusion, parse }
import ./details { Detail }
import ./evening { Evening }
import ./game { Game }
import ./helpers { fresh_reply, parsed, say }
import ./guessing { Unclear }
import ./scope { Scope }
import ./staff { Person }

test "a question needs a person, and may have a subject" {
  expect parsed(each("ask Marta", "marta", "ask Marta what she saw", "talk to the porter"))
    == :interview(:marta)
  expect parsed(each("ask marta about the door", "Marta, [door]?", "ask the porter about onions"))
    == :ask(:marta, :door)
  expect parsed(each("ask", "ask about Marta", "ask the cat")) fails Confusion.no_person
  expect parsed("ask Marta about") fails Unclear { candidates: [] }
}

test "what the staff say goes in the notebook" {
  var game = Game(Evening(1))
  expect not say(edit game, "notes").contains("[alarm]")
  for person in Person.all { _ = say(edit game, "ask {person.name} about the sprinklers") }
  expect say(edit game, "notes").contains("9:31 [alarm] the alarm tripped")
}

test "someone who knows nothing points to someone who does" {
  var game = Game(Evening(1))
  expect say(edit game, "ask Odile about soaking").contains("You might ask")
}

test "a subject counts however I begin my question" {
  person = each(Person.all)
  for who in [person.title, "the {person.job}"] {
    for start in ["", "ask", "question", "interview", "talk to"] {
      expect fresh_reply("{start} {who} [soaking]")
        == fresh_reply("ask {person.title} about soaking")
    }
  }
}

test "a plain question gets the general account, though it has a job or an again" {
  (number, earlier, line, plain) = each(
    (7, "ask Ravi", "ask Ines the head waiter", "ask Ines"),
    (7, "ask Ravi", "ask Ines the waiter", "ask Ines"),
    (7, "ask Ravi", "ask Felix the junior waiter", "ask Felix"),
    (7, "ask Ravi", "ask Ines what she saw as a waiter", "ask Ines"),
    (7, "ask Ravi", "ask Ines the head waiter about flame", "ask Ines about flame"),
    (0, "what if soup", "ask Marta again", "ask Marta"),
  )
  var game = Game(Evening(u64(number)))
  for before in [earlier, "ask Marta"] { _ = say(edit game, before) }
  var asked_plainly = copy game
  expect say(edit game, line) == say(edit asked_plainly, plain)
}

// Words that only say whom I'm asking, or that I've asked before.
fn asides_for(person: Person) -> List<Text> {
  var asides: List<Text> = ["", "again", ", again,", "the {person.job} again"]
  for word in person.job.words().list() + [person.job] {
    asides.append(["the {word}", "as a {word}", "the {word}, again", "again, the {word}"])
  }

  asides
}

test "whatever is in my notes, an aside is no subject, and changes none that I give" {
  (evening, person) = (Evening(7), each(Person.all))
  for detail in Detail.all {
    for scope in [Scope(evening, Set.of([detail])), Scope(evening, Set.of([detail]), true)] {
      for aside in asides_for(person) {
        line = "ask {person.title} {aside}"
        expect (line, parse(line, scope)) == (line, some(Command.interview(person)))
        expect (line, parse("{line} about {detail.name}", scope))
          == (line, some(Command.ask(person, detail)))
      }
    }
  }
}

test "a job or an again that isn't an aside gets the best match" {
  expect parsed("ask Ravi the waiter") == :ask(:ravi, :flame)
  expect parsed("ask Ines about the waiter") == :ask(:ines, :flame)
  expect parsed("ask Marta what was made again") == :ask(:marta, :soup)
  expect parsed("ask the porter again about the sprinklers") == :ask(:marta, :soaking)
  expect parsed("ask Marta about it again") fails Unclear { candidates: [] }
}

test "a person's own name is no subject" {
  expect fresh_reply("ask Ravi what Ravi did") == fresh_reply("ask Ravi")
}
