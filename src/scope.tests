// Against the clock, I can only name what's in my notes, and no free reply gives away the rest.
import ./countdown { Countdown }
import ./game { Game, drop_read_back, learn }
import ./helpers { say, timed }
import ./prose
import ./tokenizer { words_of }

test "against the clock, a question about what I haven't heard of is refused for free" {
  (line, name) = each(
    ("what if lamp", "lamp"),
    ("ask Benno about lamp", "lamp"),
    ("what if dessert but not lamp", "lamp"),
    ("what if cloche and lamp", "lamp"),
    ("what if no brandy", "brandy"),
    ("Benno lamp", "lamp"),
    ("ask the porter about cloche, lamp", "lamp"),
    ("ask Marta about lamp and heat", "heat"),
    ("what if door window", "door"),
    ("what if lamp but not rain", "rain"),
    ("what if no lamp and it had rained", "rain"),
    ("what if the dessert had been set alight and no lamp", "lamp"),
    ("what would have happened with no lamp if dessert", "lamp"),
    ("what if the moon was blue and lamp", "lamp"),
    ("what if lamp but not lamp", "lamp"),
    ("what if dessert but lamp", "lamp"),
    ("what if [heat] lamp", "heat"),
  )
  var game = timed()
  expect game.respond(line) == ["You've heard nothing about [{name}] yet."]
  expect game == timed() and game.known == Set.of([Detail.dessert, :soaking])
}

test "a detail that a story brings up may be named, though it never happened" {
  var game = timed(["ask Marta"])
  learn(edit game, [:measure])
  expect say(edit game, "what if measure but not splash")
    == "You've heard nothing about [splash] yet."
  expect say(edit game, "what if measure").contains("Understudy: [splash]. Time: 10:15 pm")
  expect say(edit game, "what if measure but not splash").contains("still soaked. Time: 10:25 pm")
  expect say(edit game, "ask Odile about splash").contains("Time: 10:30 pm")
}

test "a choice offers only what's in my notes" {
  var game = timed(["ask Marta"])
  expect say(
    edit game,
    each("blame lamp door", "withdraw door lamp", "ask Marta about lamps doors"),
  ) == "Do you mean [lamp]? Ask again with the word in brackets."
  expect say(edit game, "blame door window").starts_with("Which detail?")
}

test "a doer's name doesn't turn an act that I haven't heard of into a detail that I have" {
  var game = timed()
  doer = each("", "Benno", "Ravi's")
  expect say(edit game, "ask Marta about {doer} covering the dessert")
    == "You've heard nothing about [cloche] yet."
}

// Ways to bring up a detail in a question, and the questions.
fn wordings_of(detail: Detail, evening: Evening) -> List<Text> {
  [detail.name, "the {detail.name}", detail.entry.yes, detail.entry.no]
    + [true, false].map(happens => prose.clause(evening, detail, happens))
}

const questions: List<Str> = ["ask Marta about", "what if", "what if soaking but not"]

test "no wording of a detail that I haven't heard of gets an answer, or has it offered" {
  (evening, start) = (Evening(7), timed())
  knows_the_rest = each(true, false)
  for detail in Detail.all.filter(detail => not detail.is_public()) {
    var before = copy start
    if knows_the_rest {
      learn(edit before, Detail.all.filter(other => other != detail))
    }

    for question in questions {
      for wording in wordings_of(detail, evening) {
        var game = copy before
        reply = say(edit game, "{question} {wording}")
        is_question_back = reply.starts_with("Do you mean") or reply.starts_with("Which detail?")
        expect (wording, reply) == (wording, "You've heard nothing about [{detail.name}] yet.")
          or (is_question_back and not reply.contains("[{detail.name}]"))
        drop_read_back(edit game)
        expect game == before
      }
    }
  }
}

test "a detail in my notes can be described, though its words name others that aren't" {
  evening = Evening(7)
  for detail in Detail.all {
    for question in questions {
      for wording in wordings_of(detail, evening) {
        line = "{question} {wording}"
        var game = Game.against_the_clock(evening), untimed = Game(evening)
        learn(edit game, [detail])
        learn(edit untimed, [detail])
        expect (line, say(edit game, line).cut_text(" Time: ").0) == (line, say(edit untimed, line))
      }
    }
  }
}

test "against the clock, guessing who did something tells me nothing" {
  line = each(
    "what if the wine had been watered",
    "what if Felix had lent the ladder",
    "ask Marta about Felix",
    "blame Benno's lamp",
  )
  var first = Game.against_the_clock(Evening(1)), second = timed()
  reply = say(edit first, line)
  expect reply == say(edit second, line)
  expect reply.starts_with("You've heard nothing") or reply.starts_with("Which detail?")
  expect say(edit first, "time") == "Time: 10:00 pm (480 minutes left)." and second == timed()
}

// A line that tries to find out who did something, or whether it happened.
data Probe { frame: Size, person: Person, detail: Detail, other: Detail, wording: Size }

const probe_frames: List<Str> = [
  "what if WHO had X",
  "what if WHO hadn't X",
  "what if WHO's X",
  "what if X, WHO's Y",
  "what if no X and Y",
  "what if dessert but not WHO X",
  "what if X but not Y",
  "ask Ravi about WHO",
  "ask Ravi about WHO X",
  "Ravi WHO X",
  "blame WHO's X",
  "blame WHO X",
  "blame X Y",
  "blame WHO X, Y",
  "withdraw WHO's X",
  "withdraw WHO X",
  "notes",
  "report",
  "leads",
]

fn Probe.line(self) -> Text {
  words = words_of("{@detail.entry.yes} {@detail.entry.no}")
  wordings: List<Text> = [
    @detail.name,
    @detail.entry.yes,
    @detail.entry.no,
    words[@wording / 4 % words.size],
  ]
  probe_frames[@frame % probe_frames.size]
    .replace("WHO", @person.title)
    .replace("X", wordings[@wording % 4])
    .replace("Y", @other.name)
}

// If two evenings look alike in the notes, a free reply can't tell them apart.
fn expect_no_leak(first: Evening, second: Evening, heard: [Detail], probes: [Probe]) {
  known = Set.of((heard + [:dessert, :soaking]).filter(detail => {
    first.happened(detail) == second.happened(detail) and first.doer(detail) == second.doer(detail)
  }))

  for probe in probes {
    line = probe.line()
    var game = Game.against_the_clock(first), twin = Game.against_the_clock(second)
    learn(edit game, known.keys())
    learn(edit twin, known.keys())
    (reply, twins_reply) = (say(edit game, line), say(edit twin, line))
    expect (line, game.countdown) == (line, twin.countdown)
    if game.countdown != Countdown() { continue }

    expect (line, reply) == (line, twins_reply)
    expect game.known == known
    expect reply.starts_with("You've heard nothing")
      or Detail.all.all(detail => known.has(detail) or not reply.contains("[{detail.name}]"))
  }
}

test "a free reply is the same in any evening that fits my notes" (
  numbers: (u64, u64),
  heard: List<Detail>,
  probes: List<Probe>,
) {
  set_time_limit(120s)
  expect_no_leak(Evening(numbers.0), Evening(numbers.1), heard, probes)
}

test "a free reply gives nothing away, however I pin an act on its real doer" {
  (first, second) = (Evening(7), Evening(1))
  heard = each(List<Detail>(), copy Detail.all[..])
  for detail in Detail.all {
    person = first.doer(detail) else continue
    for frame in 0..probe_frames.size {
      probes = [0, 1, 2, 3].map(wording => Probe { frame, person, detail, other: :lamp, wording })
      expect_no_leak(first, second, heard, probes)
    }
  }
}
