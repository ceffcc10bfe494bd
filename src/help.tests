// The introduction and the help.
import ./evening { Evening }
import ./game { Game }
import ./helpers { fresh_reply, say, timed }

test "help gives the rule for what-ifs" {
  expect fresh_reply("help").contains("A what-if runs at once only if it's a list of names")
}

test "the introduction and help list leads" {
  var game = each(Game(Evening(7)), timed())
  for lines in [game.introduction(), game.respond("help")] {
    expect lines.any(line => line.starts_with("leads "))
  }
}

test "the introduction and help explain the clock, or else mention the option" {
  is_timed = each(true, false)
  var game = if is_timed { timed() } else { Game(Evening(7)) }
  for text in [game.introduction().join(" "), say(edit game, "help")] {
    expect text.contains("until 6:00 am") == is_timed and text.contains("--clock") != is_timed
  }
}
