// Following the hints leads to all that a report needs.
import ./evening { Evening }
import ./game { Game }
import ./helpers { say }

test "hints suggest questions, then what-ifs, and at last how to judge them" {
  var game = Game(Evening(7)), hints = List<Text>()
  loop {
    hint = say(edit game, "hint")
    hints.push(hint)
    _ = say(edit game, hint.cut_text("Try: ").1 else break)
  }

  expect hints.size == 35
  expect hints[0] == "There's more to hear. Try: ask Ravi about soaking"
  expect hints[21] == "You've heard it all, so find out what mattered. Try: what if ladder"
  expect hints[33].ends_with("Try: what if measure")
  expect hints[34].starts_with("Where undoing an act left the banquet dry, blame it.")
}

// The names in brackets on the lines that mark an act, in the notebook's section with this heading.
fn acts_noted(edit game: Game, heading: Str) -> List<Text> {
  sections = game.respond("notes").join("\n")
  section =
    sections.split_text("\n\n").first_where(part => part.starts_with(heading)) else return []
  section.lines().filter_map(line => "{(try line.cut_text("* [").1).cut(']').0}")
}

// If an understudy steps in, asks again with every act that never happened kept out.
fn stays_dry(edit game: Game, acts: Str) -> Bool {
  var tale = say(edit game, "what if {acts}")
  if tale.contains("understudy") {
    tale =
      say(edit game, "what if {acts} but not {acts_noted(edit game, "What didn't").join(", ")}")
  }

  tale.ends_with(": dry.")
}

fn expect_solvable(number: u64) {
  evening = Evening(number)
  var game = Game(evening)
  while say(edit game, "hint").cut_text("Try: ").1 is some(suggestion) {
    _ = say(edit game, suggestion)
  }

  acts = acts_noted(edit game, "What went on")
  var harmless_alone = List<Text>()
  for act in acts {
    if stays_dry(edit game, act) {
      _ = say(edit game, "blame {act}")
      continue
    }

    for other in harmless_alone {
      if stays_dry(edit game, "{act} and {other}") { _ = say(edit game, "blame {act} or {other}") }
    }

    harmless_alone.push(act)
  }

  expect say(edit game, "submit").contains("has your report framed")
  expect game.evening == evening
}

test "a player who only reads the screen can earn full marks" (number: u64) {
  set_time_limit(120s)
  expect_solvable(number)
}

test "full marks can be earned when an understudy appears only once both of a pair are undone" {
  expect_solvable(1820330344)
}
