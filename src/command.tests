fn read(line: Str) -> Command? { parse(line, Evening(1), Set.of(Detail.all)) }

expect read(" \t") == none
expect read("NOTES") == :notes
expect read("dance") fails Confusion.unknown_command

test "questions" {
  expect read(each("ask Marta", "marta", "ask Marta what she saw", "talk to the porter"))
    == :interview(:marta)
  expect read(each("ask marta about the door", "Marta, [door]?", "ask the porter about onions"))
    == :ask(:marta, :door)
  expect read(each("ask", "ask about Marta", "ask the cat")) fails Confusion.no_person
  expect read("ask Marta about") fails naming.Unclear { candidates: [] }
}

test "what-ifs" {
  expect read(
    each(
      "what if door",
      "What if the door had been shut?",
      "suppose [door]",
      "what would have happened if no door",
    )
  ) == :what_if(WhatIf { flipped: [:door] })
  expect read("what if measure and rum, but not splash, wave")
    == :what_if(WhatIf { flipped: [:rum, :measure], kept: [:splash, :wave] })
  expect read("what if rum but not rum") fails Confusion.flipped_and_kept
  expect read(each("what if", "what if but not rum", "what if rum but not")) fails naming.Unclear {
    ..,
  }

  expect read(each("what if but rum", "what if rum but")) fails Confusion.stray_but
}

test "findings" {
  (door, fan) = (Detail.door.fact(), Detail.fan.fact())
  expect read("blame fan and door") == :blame([:alone(door), :alone(fan)])
  expect read(each("blame fan or door", "blame either the door or the fan", "blame pair door, fan"))
    == :blame([:either(door, fan)])
  expect read(each("blame fan or fan", "blame fan or door or rum")) fails Confusion.not_a_pair
}

test "any act can be blamed or withdrawn in the words that the game prints for it" {
  for act in Detail.all.filter(detail => detail.is_act()) {
    expect read("blame {act.entry.yes}") == :blame([:alone(act.fact())])
    expect read("withdraw {act.entry.yes}") == :withdraw([act])
  }
}

test "a detail is kept after but not, and after no other but" {
  (evening, known) = (Evening(1), Set.of(Detail.all))
  start = each("what if rain", "what if rain but not wind")
  for detail in Detail.all[2..] {
    expect parse("{start} but not {detail.name}", evening, known) is some(:what_if(question))
      and question.flipped == [:rain]
      and question.kept == if start.ends_with("wind") { [:wind, detail] } else { [detail] }

    for wording in ["{detail.name}", "no {detail.name}", detail.entry.yes, detail.entry.no] {
      if wording.starts_with("not ") { continue }
      expect parse("{start} but {wording}", evening, known) fails Confusion(_)
    }
  }
}
