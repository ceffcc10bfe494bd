// Blaming and withdrawing acts.
import ./command { Command, Confusion, parse }
import ./details { Detail }
import ./evening { Evening }
import ./game { Game, learn }
import ./helpers {
  all_acts, alone, easily_lost_pairs, either, full_scope, parsed, say, well_informed,
}
import ./guessing { Unclear }
import ./prose

test "a blame gives a finding for each act, or one for a pair" {
  expect parsed("blame fan and door") == :blame([alone(:door), alone(:fan)])
  expect parsed(
    each("blame fan or door", "blame either the door or the fan", "blame pair door, fan")
  ) == :blame([either(:door, :fan)])
  expect parsed(each("blame fan or fan", "blame fan or door or rum")) fails Confusion.not_a_pair
}

test "each act that I list goes in the report" {
  var game = well_informed()
  _ = say(edit game, "blame the place cards, the wine and the lamp")
  expect game.report.findings == [alone(:cards), alone(:wine), alone(:lamp)]
}

test "any act can be blamed or withdrawn in the words that the game prints for it" {
  for act in all_acts() {
    expect parsed("blame {act.entry.yes}") == :blame([alone(act)])
    expect parsed("withdraw {act.entry.yes}") == :withdraw([act])
  }
}

test "only an act that's known to have happened can be blamed" {
  var game = Game(Evening(7))
  expect say(edit game, "blame lamp") == "You've heard nothing about [lamp] yet."

  game = well_informed()
  expect say(edit game, "blame lamp and wind").starts_with("You can only blame somebody's act")
  expect say(edit game, "blame lamp or rum").starts_with("That never happened")
  expect say(edit game, "submit").starts_with("Your report is empty") and not game.is_over
}

test "a report can't hedge, since each act is in one finding at most" {
  var game = well_informed()
  for line in [
    "blame bass",
    "blame table or lamp",
    "blame wine",
    "blame table or bass",
    "blame wine",
  ] {
    _ = say(edit game, line)
  }

  expect game.report.findings == [either(:bass, :table), alone(:wine)]
  _ = say(edit game, "withdraw table")
  expect game.report.findings == [alone(:wine)]
}

test "a blame that takes a guess gets a question, and blames nobody" {
  var game = well_informed()
  reply = say(
    edit game,
    each("blame lamp and pardon cloche", "blame lamp—not cloche", "blame Felix for cloche"),
  )
  expect game.report.findings == []
  expect reply == "Do you mean [cloche]? Ask again with the word in brackets."
}

test "nobody is blamed for an act by the words for not doing it" {
  var game = well_informed()
  for act in Detail.all {
    _ = say(edit game, "blame {act.entry.no}")
    expect (act, game.report.findings) == (act, [])
  }
}

// Ways to point to an act.
fn mentions_of(act: Detail, evening: Evening) -> List<Text> {
  doer = evening.doer(act) else panic("an act has a doer")
  [act.name, "the {act.name}", "{doer.title}'s {act.name}", prose.clause(evening, act, true)]
}

test "a list of acts is reported in full, or gets a question" {
  evening = Evening(7)
  for (first, second) in easily_lost_pairs(all_acts()) {
    both = [first, second].sorted_by(act => act.fact())
    for before in mentions_of(first, evening) {
      for after in mentions_of(second, evening) {
        for line in ["withdraw {before}, {after}", "withdraw {after}, {before}"] {
          order = parse(line, full_scope(evening)) catch Unclear(_) { continue }

          expect (line, order) == (line, some(Command.withdraw(both)))
        }
      }
    }
  }
}

test "a word that isn't the act's own leaves the report as it was" {
  var game = well_informed()
  stray = each("pardon", "acquit", "absolve", "cant", "hardly", "let", "lamp—not", "Odile")
  for verb in ["blame", "withdraw"] {
    report = game.report.findings
    for act in [Detail.cards, :wine, :table, :cloche] {
      for mention in mentions_of(act, game.evening) {
        for line in ["{verb} lamp and {stray} {mention}", "{verb} {mention} {stray}"] {
          _ = say(edit game, line)
          expect (line, game.report.findings) == (line, report)
        }
      }
    }

    _ = say(edit game, "blame lamp, cards, wine, table and cloche")
  }
}

// Few details of evening 7, so that moves often overlap. They're two lone causes, a pair, two
// innocent acts, an act that never happened, and a mishap.
type Pick = cards | wine | bass | table | napkin | kirsch | rum | din

type Move = learn(Pick) | blame(Pick, Pick) | blame_pair(Pick, Pick) | withdraw(Pick)

// The names in each finding that's on the screen.
fn findings_shown(edit game: Game) -> List<Set<Pick>> {
  say(edit game, "report").split_text(" - ").list()[1..].map(finding => {
    Set.of(Pick.all.filter(pick => finding.contains("[{pick.name}]")))
  })
}

// The rule for points in README.md.
fn points_for(findings: [Set<Pick>]) -> Int {
  var points = -2 * [Pick.napkin, :kirsch].count(act => findings.any(finding => finding.has(act)))
  for cause in [Set.of([Pick.cards]), Set.of([Pick.wine]), Set.of([Pick.bass, :table])] {
    if findings.has(cause) {
      points += 2
    } else if findings.any(finding => finding.has_any(cause)) {
      points += 1
    }
  }

  points
}

test "the report and the score on the screen agree with a plain model" (
  is_informed: Bool,
  moves: List<Move>,
) {
  var game = if is_informed { well_informed() } else { Game(Evening(7)) }
  var findings = List<Set<Pick>>()
  for move in moves {
    notes = say(edit game, "notes")
    blamable = Pick.all.filter(pick => pick is not :rum | :din and notes.contains("[{pick.name}]"))
    match move {
      :learn(pick) => _ = say(edit game, "what if {pick.name}")
      :blame(first, second) => {
        _ = say(edit game, "blame {first.name} and {second.name}")
        if blamable.has(first) and blamable.has(second) {
          findings.retain(finding => not finding.has(first) and not finding.has(second))
          for act in Set.of([first, second]) { findings.push(Set.of([act])) }
        }
      }
      :blame_pair(first, second) => {
        _ = say(edit game, "blame {first.name} or {second.name}")
        if blamable.has(first) and blamable.has(second) and first != second {
          findings.retain(finding => not finding.has(first) and not finding.has(second))
          findings.push(Set.of([first, second]))
        }
      }
      :withdraw(pick) => {
        _ = say(edit game, "withdraw {pick.name}")
        findings.retain(finding => not finding.has(pick))
      }
    }

    shown = findings_shown(edit game)
    expect shown.size == findings.size and findings.all(finding => shown.has(finding))
  }

  expect say(edit game, "give up").contains("You score {points_for(findings)} out of 10.")
}

test "a withdraw takes out only what's in the report, and an act needs its own doer" {
  var game = Game(Evening(7))
  _ = say(edit game, "ask Marta")
  both = say(edit game, "blame both lamp and cloche")
  expect game.report.findings == [alone(:lamp), alone(:cloche)]
  expect say(edit game, "withdraw wine") == both and say(edit game, "withdraw rain") == both

  one = say(edit game, "withdraw the pastry chef's lamp")
  expect game.report.findings == [alone(:cloche)]
  expect say(edit game, "blame the bartender's lamp")
    == "Do you mean [lamp]? Ask again with the word in brackets."
  expect say(edit game, "report") == one
}
