import ./helpers { fresh_reply, say, timed, well_informed }

// Puts details in the notes without asking anyone. Only this file's helpers can change a game other
// than by playing it.
pub fn learn(edit game: Game, heard: [Detail]) { game.known.extend(heard) }

pub fn drop_read_back(edit game: Game) { game.offered = none }

test "any line gets a reply that fits the screen" (lines: List<Text>) {
  var game = each(Game(Evening(1)), Game.against_the_clock(Evening(1)))
  expect game.introduction().all(line => line.char_count() <= 78)
  for line in lines {
    expect game.respond(line).all(reply => reply.char_count() <= 78)
  }
}

test "a what-if leaves the real evening in the notebook, and in what the staff say" {
  var game = Game(Evening(1))
  before = say(edit game, "ask Ravi")
  _ = say(edit game, "what if the dessert had been served unlit")
  expect say(edit game, "yes").ends_with("[dessert]: dry.")
  expect say(edit game, "ask Ravi") == before

  notes = say(edit game, "notes")
  expect notes.contains("[alarm] the alarm tripped") and notes.contains("the sprinklers opened")
  expect notes.ends_with("What if: => Changing [dessert]: dry.")
}

test "the notebook gives each detail as it really was, under the right heading" {
  var game = well_informed()
  _ = say(edit game, "what if lamp and rain")
  (went_on, rest) = say(edit game, "notes").cut_text("What didn't go wrong")
  for detail in Detail.all {
    happened = game.evening.happened(detail)
    section = if happened { went_on } else { rest else panic("not everything happens") }
    label = if game.evening.doer(detail) is some(doer) {
      "* [{detail.name}] {doer.title}"
    } else {
      "[{detail.name}]"
    }

    words = if happened { detail.entry.yes } else { detail.entry.no }
    expect section.contains("{detail.entry.time} {label} {words}")
    expect went_on.contains("[{detail.name}]") == happened
  }
}

test "submitting or giving up ends the game with the verdict" {
  var game = well_informed()
  _ = say(edit game, "blame cards, wine, lamp and cloche")
  _ = say(edit game, "blame table or bass")
  expect say(edit game, each("submit", "give up")).contains("You score 10 out of 10.")
    and game.is_over
}

test "words that fit several details get a choice, and change nothing" {
  var game = well_informed()
  _ = say(edit game, "blame door")
  before = game
  expect say(edit game, "{each("blame", "withdraw", "what if", "ask Marta about")} door window")
    == "Do you mean [door] or [window]? Ask again with the word in brackets."
  expect game == before
}

test "a summary that ends soaked names the understudy, and so do the notes" {
  var game = Game(Evening(7))
  for line in ["what if measure", "notes"] {
    expect game.respond(line).last() == "=> Changing [measure]: still soaked. Understudy: [splash]."
  }

  expect say(edit game, "what if measure but not splash")
    .ends_with("but not [splash]: still soaked.")
  expect say(edit game, "what if measure and flame").ends_with("[measure] and [flame]: dry.")
}

test "several understudies are named earliest first" {
  var game = Game(Evening(52))
  expect game.respond("what if coats and measure").last_items(2)
    == ["=> Changing [coats] and [measure]: still soaked. Understudy: [splash] and", "   [stack]."]
}

test "a summary names just the understudies that its story tells of" {
  evening = Evening(u64(each(0..12)))
  for detail in Detail.all {
    var game = Game(evening)
    (tale, some(summary)) = say(edit game, "what if {detail.name}").cut_text("=> ") else {
      panic("a story has a summary")
    }

    stand_ins = tale.split_text("an understudy.")
      .list()[1..]
      .filter_map(rest => { "[{(try rest.cut('[').1).cut(']').0}]" })

    if summary.contains("soaked") and not stand_ins.is_empty() {
      expect summary.ends_with(": still soaked. Understudy: {stand_ins.join(" and ")}.")
    } else {
      expect summary.ends_with(": still soaked.") or summary.ends_with(": dry.")
    }
  }
}

test "the introduction and help explain the clock, or else mention the option" {
  is_timed = each(true, false)
  var game = if is_timed { timed() } else { Game(Evening(7)) }
  for text in [game.introduction().join(" "), say(edit game, "help")] {
    expect text.contains("until 6:00 am") == is_timed and text.contains("--clock") != is_timed
  }
}

test "help gives the rule for what-ifs" {
  expect fresh_reply("help").contains("A what-if runs at once only if it's a list of names")
}

test "the introduction and help list leads" {
  var game = each(Game(Evening(7)), timed())
  for lines in [game.introduction(), game.respond("help")] {
    expect lines.any(line => line.starts_with("leads "))
  }
}
