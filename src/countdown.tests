// What each line costs against the clock, and what happens when time runs out.
import ./details { Detail }
import ./evening { Evening }
import ./game { Game, learn }
import ./helpers { fresh_reply, say, timed }
import ./staff { Person }

test "the clock shows each time from 10:00 pm to 6:00 am, and stops there" {
  var countdown = Countdown(), left = 480
  for hour in [10, 11, 12, 1, 2, 3, 4, 5] {
    half = if hour is 10 | 11 { "pm" } else { "am" }
    for minute in 0..60 by 5 {
      expect countdown.time_line()
        == "Time: {hour}:{minute.zero_pad(2)} {half} ({left} minutes left)."
      expect countdown.spend(5)
      left -= 5
    }
  }

  expect not countdown.spend(5)
  expect countdown.time_line() == "Time: 6:00 am (0 minutes left)."
}

test "an ask takes 5 minutes, a hint or a new story 10, and the rest is free" {
  var game = timed()
  expect game.respond("time") == ["Time: 10:00 pm (480 minutes left)."]
  expect say(edit game, "ask Marta")
    == "{fresh_reply("ask Marta")} Time: 10:05 pm (475 minutes left)."
  expect say(edit game, "what if lamp and cloche")
    .ends_with("dry. Time: 10:15 pm (465 minutes left).")
  expect say(edit game, "what if cloche and lamp")
    .ends_with("=> Changing [lamp] and [cloche]: dry.")
  expect game.respond("what if lamp but not cloche").last() == "Time: 10:25 pm (455 minutes left)."
  expect game.respond("hint").last() == "Time: 10:35 pm (445 minutes left)."
  for line in ["notes", "blame lamp", "report", "help"] {
    expect not say(edit game, line).contains("Time:")
  }

  expect game.respond("time") == ["Time: 10:35 pm (445 minutes left)."]
}

test "a read-back is free, and its yes pays once" {
  var game = timed(["ask Marta"])
  expect say(edit game, "what if the jug had been under the lamp")
    == fresh_reply("what if the jug had been under the lamp")
  for ending in [" Time: 10:15 pm (465 minutes left).", ""] {
    expect say(edit game, "what if the lamp had been broken")
      .ends_with(`[lamp]? Type "yes" to hear it.`)
    expect say(edit game, "yes").ends_with("=> Changing [lamp]: dry.{ending}")
  }
}

test "against the clock, leads takes as long as a hint, since it tells me who knows more" {
  var game = timed()
  expect say(edit game, "leads") == "{fresh_reply("leads")} Time: 10:10 pm (470 minutes left)."

  learn(edit game, Detail.all)
  expect game.respond("leads") == ["You have no leads left.", "Time: 10:20 pm (460 minutes left)."]

  for _ in 0..91 { _ = say(edit game, "ask Marta") }
  expect game.respond("leads") == ["There isn't time for that.", "Time: 5:55 am (5 minutes left)."]
}

test "what would end after 6:00 am is refused, and the game goes on" {
  var game = timed()
  times = List.filled_by(95, _ => game.respond("ask Marta").last() else panic("she answers"))
  expect times[23] == "Time: 12:00 am (360 minutes left)."
  expect times[94] == "Time: 5:55 am (5 minutes left)."

  before = game
  for line in ["what if lamp", "hint"] {
    expect game.respond(line) == ["There isn't time for that.", times[94]] and game == before
  }

  expect say(edit game, "what if rum") == "You've heard nothing about [rum] yet."

  last_time = "Time: 6:00 am (0 minutes left)."
  expect say(edit game, "ask Odile")
    == "{fresh_reply("ask Odile")} The owner is at the door. {last_time}"
  expect game.respond("ask Ravi") == ["There isn't time for that.", last_time]
  expect game.respond("time") == [last_time]

  _ = say(edit game, "blame lamp")
  ending = game.respond(each("submit", "give up"))
  expect ending.any(line => line.starts_with("You score 2 out of 10."))
  expect ending.last() == "Finished at 6:00 am."
}

test "evening 7 can be solved by 11:05 pm" {
  var game = timed([
    "ask Marta",
    "ask Ines about soaking",
    "ask Ravi about soaking",
    "ask Felix about buzzer",
    "ask Felix about din",
    "ask Felix about quarrel",
    "ask Odile about quarrel",
    "ask Felix about uncles",
    "ask Ines about alarm",
    "ask Ines about trolley",
    "ask Benno about aisle",
    "what if bass and table",
    "blame cards",
    "blame wine",
    "blame lamp",
    "blame cloche",
    "blame bass or table",
  ])
  ending = say(edit game, "submit")
  expect ending.contains("You score 10 out of 10.") and ending.ends_with("Finished at 11:05 pm.")
}

test "without the clock, time is no command, and the verdict gives none" {
  expect fresh_reply("time") == fresh_reply("dance")
  expect not fresh_reply("give up").contains("Finished")
}

// Few details, so that questions often repeat.
type Topic = dessert | soaking | lamp | cloche

type Play =
  | ask(Person, Topic)
  | hint
  | leads
  | what_if(Topic, Topic)
  | keep(Topic, Topic)
  | guess(is_accepted: Bool)
  | free(Size)

const free_lines: List<Str> = [
  "notes",
  "report",
  "blame lamp",
  "withdraw lamp",
  "staff",
  "yes",
  "no",
  "dance",
  "ask",
  "what if moon",
  "ask Marta about",
  "what if the jug had been under the lamp",
]

// The same lines go to a game without the clock, unless there's no time for them.
test "the clock agrees with a plain model, and changes no answer" (delay: u8, plays: List<Play>) {
  var game = timed(), untimed = Game(Evening(7)), left = 480, heard = List<(Set<Topic>, Topic?)>()
  for _ in 0..96 - delay % 96 {
    (_, _) = (say(edit game, "ask Marta"), say(edit untimed, "ask Marta"))
    left -= 5
  }

  for play in plays {
    (line, cost, story): (Text, Int, (Set<Topic>, Topic?)?) = match play {
      :ask(person, topic) => ("ask {person.title} about {topic.name}", 5, none)
      :hint => ("hint", 10, none)
      :leads => ("leads", 10, none)
      :what_if(a, b) => ("what if {a.name} and {b.name}", 10, (Set.of([a, b]), none))
      :keep(a, b) if a == b => ("what if {a.name} but not {b.name}", 0, none)
      :keep(a, b) => ("what if {a.name} but not {b.name}", 10, (Set.of([a]), b))
      :guess(is_accepted) => {
        guess = "what if the lamp had been broken"
        expect game.respond(guess) == untimed.respond(guess)
        if is_accepted { ("yes", 10, (Set.of([Topic.lamp]), none)) } else { ("no", 0, none) }
      }
      :free(pick) => (free_lines[pick % free_lines.size], 0, none)
    }

    price = if story is some(question) and heard.has(question) { 0 } else { cost }
    var expected: List<Text> = ["There isn't time for that."]
    if price <= left {
      expected = untimed.respond(line)
      left -= price
      if story is some(question) { heard.push(question) }
      if price > 0 and left == 0 { expected.push("The owner is at the door.") }
    }

    reply = game.respond(line)
    [time_line] = game.respond("time") else panic("the time is one line")
    if price > 0 { expected.push(time_line) }
    expect (line, reply) == (line, expected)
    expect time_line.ends_with("({left} minutes left).")
    expect game.respond("notes") == untimed.respond("notes") and game.report == untimed.report
  }
}
