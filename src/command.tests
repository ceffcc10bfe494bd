import ./evening { Evening }
import ./helpers { parsed }

expect parsed(" \t") == none
expect parsed("NOTES") == :notes
expect parsed("dance") fails Confusion.unknown_command

test "questions" {
  expect parsed(each("ask Marta", "marta", "ask Marta what she saw", "talk to the porter"))
    == :interview(:marta)
  expect parsed(each("ask marta about the door", "Marta, [door]?", "ask the porter about onions"))
    == :ask(:marta, :door)
  expect parsed(each("ask", "ask about Marta", "ask the cat")) fails Confusion.no_person
  expect parsed("ask Marta about") fails naming.Unclear { candidates: [] }
}

// The what-if that the words settle, if they do. Only those can get "In fact, …".
pub fn settled(question: Str, evening: Evening, known: [Detail] = Detail.all) -> WhatIf? {
  scope = Scope(evening, Set.of(known))
  match parse("what if {question}", scope) {
    some(:what_if(asked)) => asked
    some(:guess(asked)) => if wishes_in([], naming.tokens_of(question), scope).are_settled() {
      asked
    } else {
      none
    }
    else => none
  }
}

test "whoever is mentioned first is the one who's asked" {
  evening = Evening(7)
  for asked in Person.all {
    for other in Person.all {
      for first in [asked.title, "the {asked.job}"] {
        for second in [other.title, "the {other.job}"] {
          line = "ask {first} whether {second} is lying"
          expect parse(line, Scope(evening, Set())) == :interview(asked)
        }
      }
    }
  }
}

// Words that only say whom I'm asking, or that I've asked before.
fn asides_for(person: Person) -> List<Text> {
  var asides: List<Text> = ["", "again", ", again,", "the {person.job} again"]
  for word in person.job.words().list() + [person.job] {
    asides.append(["the {word}", "as a {word}", "the {word}, again", "again, the {word}"])
  }

  asides
}

test "whatever is in my notes, an aside is no subject, and changes none that I give" {
  (evening, person) = (Evening(7), each(Person.all))
  for detail in Detail.all {
    for scope in [Scope(evening, Set.of([detail])), Scope(evening, Set.of([detail]), true)] {
      for aside in asides_for(person) {
        line = "ask {person.title} {aside}"
        expect (line, parse(line, scope)) == (line, some(Command.interview(person)))
        expect (line, parse("{line} about {detail.name}", scope))
          == (line, some(Command.ask(person, detail)))
      }
    }
  }
}

test "other words still get the best match" {
  expect parsed("ask Ravi the waiter") == :ask(:ravi, :flame)
  expect parsed("ask Ines about the waiter") == :ask(:ines, :flame)
  expect parsed("ask Marta what was made again") == :ask(:marta, :soup)
  expect parsed("ask the porter again about the sprinklers") == :ask(:marta, :soaking)
  expect parsed("ask Marta about it again") fails naming.Unclear { candidates: [] }
}
