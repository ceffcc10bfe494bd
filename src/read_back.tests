// A what-if that isn't a list of names is read back, and waits for a "yes".
import ./command { Command, parse }
import ./details { Detail }
import ./evening { Evening }
import ./game { Game }
import ./helpers { fresh_reply, full_scope, say, timed }
import ./prose
import ./replies { guess_dropped, nothing_waiting }
import ./story { WhatIf }

const watered = "what if the wine had been watered?"

test "a guess is read back, and a yes runs it once" {
  var game = Game(Evening(7))
  expect say(edit game, watered)
    == `Do you mean: what if Ravi poured the wine by the measure [wine]? Type "yes" to hear it.`
  expect say(edit game, "") == "" and say(edit game, " \t") == ""

  tale = say(edit game, each("yes", "Y"))
  expect tale == fresh_reply("what if wine") and tale.ends_with("=> Changing [wine]: dry.")
  expect say(edit game, "yes") == nothing_waiting and say(edit game, "no") == nothing_waiting
}

test "any other line drops a guess, which leaves nothing in the notes" {
  var game = Game(Evening(7))
  notes = say(edit game, "notes")
  _ = say(edit game, watered)
  line = each("no", "staff", "dance", "?", "yes and no", "what if rum but splash", "what if moon")
  expect say(edit game, line) == if line == "no" { guess_dropped } else { fresh_reply(line) }
  expect say(edit game, "yes") == nothing_waiting and say(edit game, "notes") == notes
}

test "a read-back gives each detail the other way, and those that are kept" {
  var game = Game(Evening(7))
  _ = say(edit game, watered)
  expect say(edit game, "what if the lamp was hot and it rained hard, but not wave or splash")
    == """
      Do you mean: what if the rain set in for the night [rain] and Benno kept the dessert's jug away
      from the lamp [lamp] but not [splash] or [wave]? Type "yes" to hear it.
      """.replace("\n", " ")
  expect say(edit game, "yes") == fresh_reply("what if rain and lamp but not splash or wave")
  expect say(edit game, "what if bass but not the silly wave").starts_with("Do you mean: what if")
}

test "a yes to a plain question tells just what its name would" {
  (number, question, name) = each(
    (7, "it had rained?", "rain"),
    (2, "there had been a draught?", "draught"),
    (0, "there had been an extra table?", "table"),
    (7, "the jug hadn't been under the lamp?", "lamp"),
    (7, "no lamp", "lamp"),
    (7, "the door had been shut?", "door"),
  )
  var game = Game(Evening(u64(number)))
  expect say(edit game, "what if {question}").ends_with("[{name}]? Type \"yes\" to hear it.")
  tale = say(edit game, "yes")
  expect tale == fresh_reply("what if {name}", u64(number))
  expect tale.ends_with(
    "=> Changing [{name}]: {if name == "lamp" { "dry" } else { "still soaked" }}."
  )
}

test "a yes tells the story that was read back, and against the clock it's the yes that pays" {
  line = each(
    "what if Benno had kept the jug by the lamp",
    "what if no lamp",
    "what if heat lamp",
    "what if the jug hadn't been under the lamp?",
  )
  (game_start, time) =
    each((Game(Evening(7)), ""), (timed(["ask Marta"]), " Time: 10:15 pm (465 minutes left)."))
  var game = copy game_start, by_name = copy game_start
  expect say(edit game, line)
    == `Do you mean: what if Benno kept the dessert's jug away from the lamp [lamp]? Type "yes" to hear it.`
  tale = say(edit game, "yes")
  expect tale == say(edit by_name, "what if lamp")
    and tale.ends_with("=> Changing [lamp]: dry.{time}")
}

test "each of the game's own sentences is read back, with or without its name in brackets" {
  evening = Evening(u64(each(0, 7)))
  scope = full_scope(evening)
  for detail in Detail.all {
    line = "what if {prose.clause(evening, detail, not evening.happened(detail))}"
    for said in [line, "{line} {prose.tag(detail)}"] {
      expect (said, parse(said, scope)) == (said, some(Command.guess(WhatIf { flipped: [detail] })))
    }
  }
}

test "a sentence is read back, so it can't run the wrong way or on another detail" {
  (number, question) = each(
    (7, "Benno had kept the jug by the lamp"),
    (7, "Marta had been fired"),
    (7, "the lobby had been empty"),
    (2, "no extractor"),
    (11, "measure and the splash as it was"),
  )
  var game = Game(Evening(u64(number)))
  notes = say(edit game, "notes")
  reply = say(edit game, "what if {question}")
  expect game.trials == []
  expect reply.starts_with("Do you mean: what if") and say(edit game, "notes") == notes
}

test "a question about the cloche or the blaze doesn't change the dessert or the garlands" {
  (number, line) = each(
    (7, "what if the dessert hadn't been covered?"),
    (0, "what if the garlands hadn't caught fire?"),
  )
  var game = Game(Evening(u64(number)))
  notes = say(edit game, "notes")
  reply = say(edit game, line)
  expect game.trials == []
  expect reply.starts_with("Do you mean") and say(edit game, "notes") == notes
}

test "a question that could be taken for its opposite, or lose a change, tells no story" {
  line = each(
    "what if the door hadn't been propped open or the window opened?",  // A shared denial.
    "what if Felix had instead closed the window?",  // An "instead" that denies nothing.
    "what if the alarm hadn't been cancelled?",  // The alarm still trips.
    "What would have happened with no lamp if it had rained?",  // A change before the "if".
  )
  var game = Game(Evening(7))
  reply = say(edit game, line)
  expect game.trials == []
  expect reply.starts_with("Do you mean")
}
