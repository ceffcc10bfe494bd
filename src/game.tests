import ./helpers { fresh_reply, say, timed, well_informed }

// Puts details in the notes without asking anyone. Only this file's helpers can change a game other
// than by playing it.
pub fn learn(edit game: Game, heard: [Detail]) { game.known.extend(heard) }

pub fn drop_read_back(edit game: Game) { game.offered = none }

test "any line gets a reply that fits the screen" (lines: List<Text>) {
  var game = each(Game(Evening(1)), Game.against_the_clock(Evening(1)))
  expect game.introduction().all(line => line.char_count() <= 78)
  for line in lines {
    expect game.respond(line).all(reply => reply.char_count() <= 78)
  }
}

test "a what-if leaves the real evening in the notebook, and in what the staff say" {
  var game = Game(Evening(1))
  before = say(edit game, "ask Ravi")
  _ = say(edit game, "what if the dessert had been served unlit")
  expect say(edit game, "yes").ends_with("[dessert]: dry.")
  expect say(edit game, "ask Ravi") == before

  notes = say(edit game, "notes")
  expect notes.contains("[alarm] the alarm tripped") and notes.contains("the sprinklers opened")
  expect notes.ends_with("What if: => Changing [dessert]: dry.")
}

test "the notebook gives each detail as it really was, under the right heading" {
  var game = well_informed()
  _ = say(edit game, "what if lamp and rain")
  (went_on, rest) = say(edit game, "notes").cut_text("What didn't go wrong")
  for detail in Detail.all {
    happened = game.evening.happened(detail)
    section = if happened { went_on } else { rest else panic("not everything happens") }
    label = if game.evening.doer(detail) is some(doer) {
      "* [{detail.name}] {doer.title}"
    } else {
      "[{detail.name}]"
    }

    words = if happened { detail.entry.yes } else { detail.entry.no }
    expect section.contains("{detail.entry.time} {label} {words}")
    expect went_on.contains("[{detail.name}]") == happened
  }
}

test "submitting or giving up ends the game with the verdict" {
  var game = well_informed()
  _ = say(edit game, "blame cards, wine, lamp and cloche")
  _ = say(edit game, "blame table or bass")
  expect say(edit game, each("submit", "give up")).contains("You score 10 out of 10.")
    and game.is_over
}

// The names in brackets on the lines that mark an act, in the notebook's section with this heading.
fn acts_noted(edit game: Game, heading: Str) -> List<Text> {
  sections = game.respond("notes").join("\n")
  section =
    sections.split_text("\n\n").first_where(part => part.starts_with(heading)) else return []
  section.lines().filter_map(line => "{(try line.cut_text("* [").1).cut(']').0}")
}

// If an understudy steps in, asks again with every act that never happened kept out.
fn stays_dry(edit game: Game, acts: Str) -> Bool {
  var tale = say(edit game, "what if {acts}")
  if tale.contains("understudy") {
    tale =
      say(edit game, "what if {acts} but not {acts_noted(edit game, "What didn't").join(", ")}")
  }

  tale.ends_with(": dry.")
}

test "a player who only reads the screen can earn full marks" (number: u64) {
  set_time_limit(120s)
  expect_solvable(number)
}

test "that's so when an understudy appears only once both of a pair are undone" {
  expect_solvable(1820330344)
}

fn expect_solvable(number: u64) {
  evening = Evening(number)
  var game = Game(evening)
  while say(edit game, "hint").cut_text("Try: ").1 is some(suggestion) {
    _ = say(edit game, suggestion)
  }

  acts = acts_noted(edit game, "What went on")
  var harmless_alone = List<Text>()
  for act in acts {
    if stays_dry(edit game, act) {
      _ = say(edit game, "blame {act}")
      continue
    }

    for other in harmless_alone {
      if stays_dry(edit game, "{act} and {other}") { _ = say(edit game, "blame {act} or {other}") }
    }

    harmless_alone.push(act)
  }

  expect say(edit game, "submit").contains("has your report framed")
  expect game.evening == evening
}

test "words that fit several details get a choice, and change nothing" {
  var game = well_informed()
  _ = say(edit game, "blame door")
  before = game
  expect say(edit game, "{each("blame", "withdraw", "what if", "ask Marta about")} door window")
    == "Do you mean [door] or [window]? Ask again with the word in brackets."
  expect game == before
}

test "a summary that ends soaked names the understudy, and so do the notes" {
  var game = Game(Evening(7))
  for line in ["what if measure", "notes"] {
    expect game.respond(line).last() == "=> Changing [measure]: still soaked. Understudy: [splash]."
  }

  expect say(edit game, "what if measure but not splash")
    .ends_with("but not [splash]: still soaked.")
  expect say(edit game, "what if measure and flame").ends_with("[measure] and [flame]: dry.")
}

test "several understudies are named earliest first" {
  var game = Game(Evening(52))
  expect game.respond("what if coats and measure").last_items(2)
    == ["=> Changing [coats] and [measure]: still soaked. Understudy: [splash] and", "   [stack]."]
}

test "a summary names just the understudies that its story tells of" {
  evening = Evening(u64(each(0..12)))
  for detail in Detail.all {
    var game = Game(evening)
    (tale, some(summary)) = say(edit game, "what if {detail.name}").cut_text("=> ") else {
      panic("a story has a summary")
    }

    stand_ins = tale.split_text("an understudy.")
      .list()[1..]
      .filter_map(rest => { "[{(try rest.cut('[').1).cut(']').0}]" })

    if summary.contains("soaked") and not stand_ins.is_empty() {
      expect summary.ends_with(": still soaked. Understudy: {stand_ins.join(" and ")}.")
    } else {
      expect summary.ends_with(": still soaked.") or summary.ends_with(": dry.")
    }
  }
}

test "the introduction and help explain the clock, or else mention the option" {
  is_timed = each(true, false)
  var game = if is_timed { timed() } else { Game(Evening(7)) }
  for text in [game.introduction().join(" "), say(edit game, "help")] {
    expect text.contains("until 6:00 am") == is_timed and text.contains("--clock") != is_timed
  }
}

// The reply to `leads` that lists these questions.
fn worth_asking(questions_left: [Str]) -> List<Text> {
  var lines: List<Text> = ["Worth asking:"]
  for question in questions_left { lines.push("  ask {question}") }
  lines
}

test "a lead names whoever would tell me most, or the first of the staff in a tie" {
  (number, question) = each((7, "Ravi about soaking"), (1, "Felix about soaking"))
  var game = Game(Evening(u64(number)))
  expect game.respond("leads") == worth_asking([question])
}

test "leads come and go as I ask, with the latest detail first" {
  var game = Game(Evening(7))
  _ = say(edit game, "ask Ines about soaking")
  expect game.respond("leads") == worth_asking(["Ravi about soaking", "Felix about buzzer"])

  _ = say(edit game, "ask Ravi about soaking")
  expect game.respond("leads")
    == ["Worth asking:", "  ask Ravi about alarm", "  ask Felix about buzzer"]
}

test "a story's details are leads, whether they happened or not" {
  var game = Game(Evening(7))
  _ = say(edit game, "what if lamp")
  expect game.respond("leads") == worth_asking([
    "Ines about soaking",
    "Ravi about alarm",
    "Odile about flame",
    "Odile about fumes",
  ])

  game = Game(Evening(7))
  _ = say(edit game, "what if measure")
  expect game.respond("leads")
    == worth_asking(["Ravi about soaking", "Odile about fuel", "Odile about splash"])
  expect not game.evening.happened(:fuel) and not game.evening.happened(:splash)
}

test "following the first lead each time uses them all up" {
  var game = Game(Evening(7)), asked = List<Text>()
  while game.respond("leads") is ["Worth asking:", first, ..] {
    _ = say(edit game, first)
    asked.push(first)
  }

  expect asked.size == 21 and asked.last() == "  ask Ines about napkin"
  expect game.respond("leads") == ["You have no leads left."]
  expect say(edit game, "hint").starts_with("You've heard it all")
}

test "leads leaves my notes and report alone, and drops a read-back" {
  var game = Game(Evening(7))
  for line in ["ask Marta", "blame lamp"] { _ = say(edit game, line) }
  papers = (say(edit game, "notes"), say(edit game, "report"))
  listed = worth_asking(["Ravi about soaking", "Ines about napkin"])
  expect game.respond("leads") == listed and game.respond("leads") == listed
  expect (say(edit game, "notes"), say(edit game, "report")) == papers

  expect say(edit game, "what if the lamp had been broken").ends_with(`Type "yes" to hear it.`)
  expect game.respond("leads") == listed
  expect say(edit game, "yes") == "There's no question waiting for a yes or a no."
}

test "help gives the rule for what-ifs" {
  expect fresh_reply("help").contains("A what-if runs at once only if it's a list of names")
}

test "the introduction and help list leads" {
  var game = each(Game(Evening(7)), timed())
  for lines in [game.introduction(), game.respond("help")] {
    expect lines.any(line => line.starts_with("leads "))
  }
}

// What `leads` should print, worked out by putting every question to a copy of the game.
fn leads_by_asking(game: Game) -> List<Text> {
  var lines = List<Text>()
  for subject in reverse Detail.all {
    if not game.known.has(subject) { continue }

    var most = 0, best: Text? = none
    for person in Person.all {
      question = "ask {person.title} about {subject.name}"
      var trial = copy game
      reply = say(edit trial, question)
      news =
        Detail.all.count(detail => not game.known.has(detail) and reply.contains("[{detail.name}]"))
      if news > most { (most, best) = (news, question) }
    }

    if best is some(question) { lines.push("  {question}") }
  }

  if lines.is_empty() { ["You have no leads left."] } else { ["Worth asking:"] + lines }
}

test "leads agrees with asking everyone about all that's in my notes, and changes nothing" (
  number: u64,
  heard: List<Detail>,
) {
  set_time_limit(120s)
  var game = Game(Evening(number))
  learn(edit game, heard)
  before = game
  expect game.respond("leads") == leads_by_asking(before)
  expect game == before
}

test "any lead can be typed just as it's printed, with or without the clock" {
  (evening, is_limited, knows_the_rest) = (Evening(7), each(true, false), each(true, false))
  for subject in Detail.all {
    known = if knows_the_rest { Set.of(Detail.all) } else { Set.of([subject]) }
    scope = Scope(evening, known, is_limited)
    for person in Person.all {
      expect command.parse("  ask {person.title} about {subject.name}", scope)
        == Command.ask(person, subject)
    }
  }
}
