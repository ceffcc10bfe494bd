// In a what-if, one "but not" comes between what changes and what's kept.
import ./command { Confusion, parse }
import ./details { Detail }
import ./evening { Evening }
import ./game { Game }
import ./guessing { Unclear }
import ./helpers { fresh_reply, full_scope, parsed, say }
import ./replies { nothing_waiting }
import ./story { WhatIf }

test "a but not needs different details on its two sides" {
  expect parsed("what if measure and rum, but not splash, wave")
    == :what_if(WhatIf { flipped: [:rum, :measure], kept: [:splash, :wave] })
  expect parsed("what if rum but not rum") fails Confusion.flipped_and_kept
  expect parsed(
    each("what if", "what if but not rum", "what if rum but not", "what if rum but not wave, not")
  ) fails Unclear { .. }

  expect parsed(each("what if but rum", "what if rum but")) fails Confusion.stray_but
  expect parsed(
    "what happens, but not to the fan, if rum but not splash"
  ) fails Confusion.second_but_not
}

test "a detail is kept after but not, and after no other but" {
  scope = full_scope(Evening(1))
  start = each("what if rain", "what if rain but not wind")
  for detail in Detail.all[2..] {
    line = "{start} but not {detail.name}"
    if start.ends_with("wind") {
      expect parse(line, scope) fails Confusion.second_but_not
    } else {
      expect parse(line, scope) == :what_if(WhatIf { flipped: [:rain], kept: [detail] })
    }

    for wording in ["{detail.name}", "no {detail.name}", detail.entry.yes, detail.entry.no] {
      if wording.starts_with("not ") { continue }
      expect parse("{start} but {wording}", scope) fails Confusion(_)
    }
  }
}

test "a plain but doesn't keep a detail" {
  var game = Game(Evening(7))
  refusal = say(edit game, "what if no lamp but the window was open")
  expect game.trials == []
  expect refusal.contains("but not")
  expect say(edit game, "what if bass and table but not wave")
    .ends_with("=> Changing [bass] and [table] but not [wave]: dry.")
}

test "a change between two but nots isn't kept" {
  (number, line) = each(
    (46, "what if measure but not splash and coats but not stack"),
    (7, "what if bass but not wave, and table but not wave"),
  )
  var game = Game(Evening(u64(number)))
  notes = say(edit game, "notes")
  refusal = game.respond(line)
  expect game.trials == []
  expect refusal.any(shown => shown.contains(`"what if door and rum but not fan or splash"`))
  expect say(edit game, "yes") == nothing_waiting and say(edit game, "notes") == notes
  expect fresh_reply("what if measure and coats but not splash or stack", 46)
    .ends_with("=> Changing [coats] and [measure] but not [splash] or [stack]: dry.")
}
