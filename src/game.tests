import ./helpers { rejoined, say, well_informed }

// Puts details in the notes without asking anyone. Only this file's helpers can change a game other
// than by playing it.
pub fn learn(edit game: Game, heard: [Detail]) { game.known.extend(heard) }

pub fn drop_read_back(edit game: Game) { game.offered = none }

test "any line gets a reply that fits the screen" (lines: List<Text>) {
  var game = each(Game(Evening(1)), Game.against_the_clock(Evening(1)))
  expect game.introduction().all(line => line.char_count() <= 78)
  for line in lines {
    expect game.respond(line).all(reply => reply.char_count() <= 78)
  }
}

test "a what-if leaves the real evening in the notebook, and in what the staff say" {
  var game = Game(Evening(1))
  before = say(edit game, "ask Ravi")
  _ = say(edit game, "what if the dessert had been served unlit")
  expect say(edit game, "yes").ends_with("[dessert]: dry.")
  expect say(edit game, "ask Ravi") == before

  notes = say(edit game, "notes")
  expect notes.contains("[alarm] the alarm tripped") and notes.contains("the sprinklers opened")
  expect notes.ends_with("What if: => Changing [dessert]: dry.")
}

test "submitting or giving up ends the game with the verdict" {
  var game = well_informed()
  _ = say(edit game, "blame cards, wine, lamp and cloche")
  _ = say(edit game, "blame table or bass")
  expect say(edit game, each("submit", "give up")).contains("You score 10 out of 10.")
    and game.is_over
}

test "whatif, notebook, accuse and submit report do just what the usual words do" {
  var game = Game(Evening(7)), usual = Game(Evening(7))
  for (line, usual_line) in [
    ("whatif lamp", "what if lamp"),
    ("notebook", "notes"),
    ("accuse lamp", "blame lamp"),
  ] {
    expect game.respond(line) == usual.respond(usual_line)
  }

  ending = game.respond("submit report")
  expect ending == usual.respond("submit") and rejoined(ending).contains("You score 2 out of 10.")
}

test "exit ends the game without the answer" {
  var game = Game(Evening(7))
  expect game.respond("exit") == ["You leave the mystery of evening 7 for another day."]
  expect game.is_over
}
