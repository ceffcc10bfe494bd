// A blame or a withdraw that denies or excepts an act is refused.
import ./evening { Evening }
import ./game { Game }
import ./helpers { alone, real_acts, say, well_informed }

test "an act that I excuse is neither blamed nor withdrawn" {
  var game = Game(Evening(7))
  _ = say(edit game, "ask Marta")
  refusal = say(edit game, "blame lamp, not cloche")
  expect game.report.findings == []
  expect refusal.contains("\"blame lamp\"")

  _ = say(edit game, "blame lamp and cloche")
  expect say(edit game, "withdraw lamp, not cloche").contains("\"withdraw lamp\"")
  expect game.report.findings == [alone(:lamp), alone(:cloche)]
}

// Ways to pick out act A, and to let act B off.
const ways_to_excuse: List<Str> = [
  "A, not B",
  "A and not the B",
  "not B, A",
  "A but not B",
  "A or not B",
  "A and never B",
  "A, no B",
  "A, it wasn't B",
  "A and it wasn’t B",
  "A and B didnt matter",
  "A, without B",
  "A and nothing to do with B",
  "A and all but B",
  "A and everything except B",
  "A and the rest, apart from B",
  "A and anything other than B",
  "A instead of B",
  "A rather than B",
  "A, excluding B",
  "A and leave out B",
  "A and keep B",
  "A and B is innocent",
]

test "however I excuse an act, the report stays as it was" (by_name: Bool, picks: (Size, Size)) {
  var game = well_informed()
  acts = real_acts(game.evening)
  (chosen, excused) = (acts[picks.0 % acts.size], acts[picks.1 % acts.size])
  wording = if by_name { "{excused.name}" } else { excused.entry.yes }
  for verb in ["blame", "withdraw"] {
    report = game.report.findings
    for excuse in ways_to_excuse {
      line = "{verb} {excuse.replace("A", chosen.name).replace("B", wording)}"
      _ = say(edit game, line)
      expect (line, game.report.findings) == (line, report)
    }

    _ = say(edit game, "blame {chosen.name} and {excused.name}")
  }
}
