// Plays the games that README.md shows.
import ./evening { Evening }
import ./game { Game }

const readme: [u8] = embed "../README.md"

test "each game in README.md runs as shown" {
  text = readme.utf8() else panic("README.md is text")
  examples = text.split_text("```\n$ tmp/main ").list()[1..]
  expect not examples.is_empty()

  for example in examples {
    [options, ..] = example.lines() else panic("an example begins with its command")
    number = options.trim_prefix("--clock ").to_u64() else panic("an example gives its evening")
    evening = Evening(number)
    var game = if options.starts_with("--clock") {
      Game.against_the_clock(evening)
    } else {
      Game(evening)
    }

    for turn in example.cut_text("```").0.split_text("\n> ").list()[1..] {
      (typed, shown) = turn.cut('\n')
      expect (typed, shown?.trim_end()) == (typed, game.respond(typed).join("\n"))
    }
  }
}
