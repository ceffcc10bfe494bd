// A what-if that asks for what was already so gets "In fact, …".
import ./evening { Evening }
import ./game { Game }
import ./helpers { fresh_reply, say }

test "asking for what was already so gets the facts, either way round" {
  expect fresh_reply("what if the jug had been under the lamp?")
    == "In fact, Benno stood the dessert's jug under the heat lamp [lamp]. To suppose otherwise, ask: what if lamp"
  expect fresh_reply("what if the door had been propped open?")
    .starts_with("In fact, Marta propped")
  expect fresh_reply("what if no window").starts_with("In fact, Felix left")
}

test "wishing away what never happened doesn't make it happen" {
  var game = Game(Evening(7))
  wish = each("the window had been closed", "nobody had opened the window", "no window")
  expect say(edit game, "what if {wish}")
    .starts_with("In fact, Felix left the big sash window closed")
  expect say(edit game, "what if window")
    .contains("This time, Felix threw open the big sash window")
  _ = say(edit game, "what if the window had been open")
  expect say(edit game, "yes").contains("This time, Felix threw open the big sash window")
}

test "being set straight adds one note, and leaves the report and the what-ifs alone" {
  var game = Game(Evening(7))
  _ = say(edit game, "what if lamp")
  report = say(edit game, "blame lamp")
  notes = game.respond("notes")
  expect say(edit game, "what if the jug had been under the lamp").starts_with("In fact,")
  expect game.respond("notes") == notes

  expect say(edit game, "what if no cloche and the door had been open")
    .starts_with("In fact, Marta")
  expect game.respond("notes").filter(line => line.has('[') and not notes.has(line)) is [added]
    and added.contains("[door]")
  expect say(edit game, "report") == report and report.contains("[lamp]")
}

test "a sentence that has its detail's name in brackets gets the facts too" {
  expect fresh_reply("what if the jug had been under the heat [lamp]")
    == "In fact, Benno stood the dessert's jug under the heat lamp [lamp]. To suppose otherwise, ask: what if lamp"
}
