// The notes, and the summary that each story leaves in them.
import ./game { Game }
import ./helpers { say, well_informed }

test "the notebook gives each detail as it really was, under the right heading" {
  var game = well_informed()
  _ = say(edit game, "what if lamp and rain")
  (went_on, rest) = say(edit game, "notes").cut_text("What didn't go wrong")
  for detail in Detail.all {
    happened = game.evening.happened(detail)
    section = if happened { went_on } else { rest else panic("not everything happens") }
    label = if game.evening.doer(detail) is some(doer) {
      "* [{detail.name}] {doer.title}"
    } else {
      "[{detail.name}]"
    }

    words = if happened { detail.entry.yes } else { detail.entry.no }
    expect section.contains("{detail.entry.time} {label} {words}")
    expect went_on.contains("[{detail.name}]") == happened
  }
}

test "a summary that ends soaked names the understudy, and so do the notes" {
  var game = Game(Evening(7))
  for line in ["what if measure", "notes"] {
    expect game.respond(line).last() == "=> Changing [measure]: still soaked. Understudy: [splash]."
  }

  expect say(edit game, "what if measure but not splash")
    .ends_with("but not [splash]: still soaked.")
  expect say(edit game, "what if measure and flame").ends_with("[measure] and [flame]: dry.")
}

test "several understudies are named earliest first" {
  var game = Game(Evening(52))
  expect game.respond("what if coats and measure").last_items(2)
    == ["=> Changing [coats] and [measure]: still soaked. Understudy: [splash] and", "   [stack]."]
}

test "a summary names just the understudies that its story tells of" {
  evening = Evening(u64(each(0..12)))
  for detail in Detail.all {
    var game = Game(evening)
    (tale, some(summary)) = say(edit game, "what if {detail.name}").cut_text("=> ") else {
      panic("a story has a summary")
    }

    stand_ins = tale.split_text("an understudy.")
      .list()[1..]
      .filter_map(rest => { "[{(try rest.cut('[').1).cut(']').0}]" })

    if summary.contains("soaked") and not stand_ins.is_empty() {
      expect summary.ends_with(": still soaked. Understudy: {stand_ins.join(" and ")}.")
    } else {
      expect summary.ends_with(": still soaked.") or summary.ends_with(": dry.")
    }
  }
}
