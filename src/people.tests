// A person may be called by name, by job or by both.
import ./command { parse }
import ./details { Detail }
import ./evening { Evening }
import ./game { Game, learn }
import ./helpers { fresh_reply, say, timed }
import ./prose
import ./scope { Scope }

fn by_name(line: Str) -> List<Text> { with_names_for_jobs(words_of(line)) }

expect by_name("Odile, the head waiter and chef Benno") == ["odile", ",", "ines", "and", "benno"]

expect by_name("the head waiter Ines, the waiter") == ["ines"]
expect person_in(by_name("to Marta")) == (:marta, 2)
expect person_in(by_name("the head waiter")) == (:ines, 1)
expect person_in(by_name("the chef of pastry today")) == (:benno, 4)
expect person_in(by_name("the chef")) == none

// Typed words are matched against the descriptions once their jobs have become names.
test "no description has a job in it" {
  for description in Detail.all.flat_map(detail => [detail.entry.yes, detail.entry.no]) {
    expect by_name(description) == words_of(description)
  }
}

test "whoever is mentioned first is the one who's asked" {
  evening = Evening(7)
  for asked in Person.all {
    for other in Person.all {
      for first in [asked.title, "the {asked.job}"] {
        for second in [other.title, "the {other.job}"] {
          line = "ask {first} whether {second} is lying"
          expect parse(line, Scope(evening, Set())) == :interview(asked)
        }
      }
    }
  }
}

test "the porter answers when I ask her what Benno did" {
  expect fresh_reply("ask the porter what Benno did").starts_with("Marta leans on her mop.")
}

test "calling someone by their job keeps my subject" {
  line = each(
    "ask the bartender why the sprinklers opened",
    "ask the bartender [soaking]",
    "ask Ravi the bartender [soaking]",
  )
  expect fresh_reply(line) == fresh_reply("ask Ravi about soaking")
  expect fresh_reply(line).contains("[alarm]")

  var game = timed()
  expect say(edit game, "ask the bartender [lamp]") == "You've heard nothing about [lamp] yet."
  expect game == timed()
}

const ways_to_call: List<Str> = [
  "JOB",
  "the JOB",
  "our JOB",
  "NAME the JOB",
  "NAME, the JOB",
  "NAME (JOB)",
  "the JOB NAME",
  "the JOB, NAME",
]

// Each has somebody who's asked, who's asked about, or who did something.
const calling_frames: List<Str> = [
  "ask WHO X",
  "ask WHO about X",
  "ask WHO why X",
  "ask WHO what she saw of the lamp, about X",
  "WHO, X?",
  "talk to WHO X",
  "talk to WHO about X",
  "ask Marta about WHO X",
  "what if WHO X",
  "what if WHO hadn't X",
  "blame WHO X",
  "blame lamp, WHO's X",
  "withdraw WHO's X",
]

data Calling { frame: Size, person: Person, way: Size, detail: Detail, wording: Size }

test "a name, a job or both get the same reply, at the same price" (
  is_timed: Bool,
  heard: List<Detail>,
  calls: List<Calling>,
) {
  set_time_limit(120s)
  var game = if is_timed { timed() } else { Game(Evening(7)) }
  learn(edit game, heard)
  var named = copy game
  for call in calls {
    (person, detail) = (call.person, call.detail)
    words = words_of(detail.entry.yes)
    subjects: List<Text> = [
      "",
      prose.tag(detail),
      detail.entry.yes,
      words[call.wording / 4 % words.size],
    ]
    frame =
      calling_frames[call.frame % calling_frames.size].replace("X", subjects[call.wording % 4])
    who = ways_to_call[call.way % ways_to_call.size]
      .replace("NAME", person.title)
      .replace("JOB", person.job)
    line = frame.replace("WHO", who)
    expect (line, say(edit game, line))
      == (line, say(edit named, frame.replace("WHO", person.title)))
    expect game == named
  }
}

test "half of a job is nobody, unless a name or the other half comes with it" {
  for line in ["ask the chef", "ask the waiter"] {
    expect fresh_reply(line) == `Ask whom? Type "staff" to see who's here.`
  }

  for line in ["ask chef Benno", "ask the chef of pastry"] {
    expect fresh_reply(line) == fresh_reply("ask Benno")
  }
}
