// `leads` lists the questions that are still worth asking.
import ./command { Command, parse }
import ./details { Detail }
import ./evening { Evening }
import ./game { Game, learn }
import ./helpers { say }
import ./scope { Scope }
import ./staff { Person }

// The reply to `leads` that lists these questions.
fn worth_asking(questions_left: [Str]) -> List<Text> {
  var lines: List<Text> = ["Worth asking:"]
  for question in questions_left { lines.push("  ask {question}") }
  lines
}

test "a lead names whoever would tell me most, or the first of the staff in a tie" {
  (number, question) = each((7, "Ravi about soaking"), (1, "Felix about soaking"))
  var game = Game(Evening(u64(number)))
  expect game.respond("leads") == worth_asking([question])
}

test "leads come and go as I ask, with the latest detail first" {
  var game = Game(Evening(7))
  _ = say(edit game, "ask Ines about soaking")
  expect game.respond("leads") == worth_asking(["Ravi about soaking", "Felix about buzzer"])

  _ = say(edit game, "ask Ravi about soaking")
  expect game.respond("leads")
    == ["Worth asking:", "  ask Ravi about alarm", "  ask Felix about buzzer"]
}

test "a story's details are leads, whether they happened or not" {
  var game = Game(Evening(7))
  _ = say(edit game, "what if lamp")
  expect game.respond("leads") == worth_asking([
    "Ines about soaking",
    "Ravi about alarm",
    "Odile about flame",
    "Odile about fumes",
  ])

  game = Game(Evening(7))
  _ = say(edit game, "what if measure")
  expect game.respond("leads")
    == worth_asking(["Ravi about soaking", "Odile about fuel", "Odile about splash"])
  expect not game.evening.happened(:fuel) and not game.evening.happened(:splash)
}

test "following the first lead each time uses them all up" {
  var game = Game(Evening(7)), asked = List<Text>()
  while game.respond("leads") is ["Worth asking:", first, ..] {
    _ = say(edit game, first)
    asked.push(first)
  }

  expect asked.size == 21 and asked.last() == "  ask Ines about napkin"
  expect game.respond("leads") == ["You have no leads left."]
  expect say(edit game, "hint").starts_with("You've heard it all")
}

test "leads leaves my notes and report alone, and drops a read-back" {
  var game = Game(Evening(7))
  for line in ["ask Marta", "blame lamp"] { _ = say(edit game, line) }
  papers = (say(edit game, "notes"), say(edit game, "report"))
  listed = worth_asking(["Ravi about soaking", "Ines about napkin"])
  expect game.respond("leads") == listed and game.respond("leads") == listed
  expect (say(edit game, "notes"), say(edit game, "report")) == papers

  expect say(edit game, "what if the lamp had been broken").ends_with(`Type "yes" to hear it.`)
  expect game.respond("leads") == listed
  expect say(edit game, "yes") == "There's no question waiting for a yes or a no."
}

// What `leads` should print, worked out by putting every question to a copy of the game.
fn leads_by_asking(game: Game) -> List<Text> {
  var lines = List<Text>()
  for subject in reverse Detail.all {
    if not game.known.has(subject) { continue }

    var most = 0, best: Text? = none
    for person in Person.all {
      question = "ask {person.title} about {subject.name}"
      var trial = copy game
      reply = say(edit trial, question)
      news =
        Detail.all.count(detail => not game.known.has(detail) and reply.contains("[{detail.name}]"))
      if news > most { (most, best) = (news, question) }
    }

    if best is some(question) { lines.push("  {question}") }
  }

  if lines.is_empty() { ["You have no leads left."] } else { ["Worth asking:"] + lines }
}

test "leads agrees with asking everyone about all that's in my notes, and changes nothing" (
  number: u64,
  heard: List<Detail>,
) {
  set_time_limit(120s)
  var game = Game(Evening(number))
  learn(edit game, heard)
  before = game
  expect game.respond("leads") == leads_by_asking(before)
  expect game == before
}

test "any lead can be typed just as it's printed, with or without the clock" {
  (evening, is_limited, knows_the_rest) = (Evening(7), each(true, false), each(true, false))
  for subject in Detail.all {
    known = if knows_the_rest { Set.of(Detail.all) } else { Set.of([subject]) }
    scope = Scope(evening, known, is_limited)
    for person in Person.all {
      expect parse("  ask {person.title} about {subject.name}", scope)
        == Command.ask(person, subject)
    }
  }
}
