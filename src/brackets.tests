// Every name in brackets counts as a detail of its own, or the line is refused.
import ./command { parse }
import ./details { Detail }
import ./evening { Evening }
import ./game { Game }
import ./helpers { alone, easily_lost_pairs, fresh_reply, full_scope, say }
import ./prose
import ./scope { Scope }
import ./tokenizer { words_of }

test "a name in brackets isn't taken for part of another's description" {
  gap = each(" with ", " - ")
  var game = Game(Evening(11))
  refusal = say(edit game, "what if [wine]{gap}[measure] but not [splash]")
  expect game == Game(Evening(11))
  expect refusal.starts_with("Each name in brackets is a separate detail.")

  game = Game(Evening(0))
  _ = say(edit game, "what if band and amplifier")
  expect say(edit game, "blame [band]{gap}[amplifier]") == refusal and game.report.findings == []
  report = say(edit game, "blame band and amplifier")
  expect say(edit game, "withdraw [band]{gap}[amplifier]") == refusal
    and say(edit game, "report") == report
}

// Those of `named` that the line passes over, though it's read back or carried out.
fn left_out(line: Str, named: [Detail], scope: Scope) -> List<Detail> {
  order = parse(line, scope) catch _ { return [] }
  counted = match order {
    some(:what_if(asked) | :guess(asked)) => asked.flipped + asked.kept
    some(:blame(findings)) =>
      findings.flat_map(finding => finding.acts()).map(act => Detail.all[act])
    some(:withdraw(acts)) => acts
    else => panic("{line} is no what-if, blame or withdraw")
  }

  named.filter(detail => not counted.has(detail))
}

test "every name in brackets counts, whatever comes between them" {
  scope = full_scope(Evening(7))
  frame = each(
    "what if X GAP Y",
    "what if soaking but not X GAP Y",
    "what happens to X if GAP Y",
    "blame X GAP Y",
    "blame urn or X GAP Y",
    "withdraw X GAP Y",
  )
  for (first, second) in easily_lost_pairs(Detail.all) {
    for gap in ["", "with", "-", "the", "'s", "zzz", "\u{a0}"] {
      for (x, y) in [(first, second), (second, first)] {
        line = frame.replace("X", prose.tag(x)).replace("Y", prose.tag(y)).replace("GAP", gap)
        expect (line, left_out(line, [x, y], scope)) == (line, [])
      }
    }
  }
}

test "a name counts if it's put in brackets inside another detail's description" {
  (evening, verb) = (Evening(7), each("what if", "what if soaking but not", "blame", "withdraw"))
  scope = full_scope(evening)
  for detail in Detail.all {
    for happens in [true, false] {
      clause = prose.clause(evening, detail, happens)
      words = words_of(clause)
      for other in Detail.all.filter(each => each != detail and words.has(each.name)) {
        line = "{verb} {clause.replace(other.name, prose.tag(other))} {prose.tag(detail)}"
        expect (line, left_out(line, [detail, other], scope)) == (line, [])
      }
    }
  }
}

test "any spaces or tabs between names in brackets read as one space" {
  gap = each("  ", "\t", " \t ")
  expect fresh_reply("what if [wine]{gap}[measure] but not [splash]", 11)
    .ends_with("=> Changing [wine] and [measure] but not [splash]: dry.")

  var game = Game(Evening(0))
  _ = say(edit game, "what if band and amplifier")
  _ = say(edit game, "blame [band]{gap}[amplifier]")
  expect game.report.findings == [alone(:amplifier), alone(:band)]
}

type Blank = space | tab

test "a run of spaces and tabs reads as one space" (pieces: List<(Size, Blank, List<Blank>)>) {
  choices: List<Str> = ["[wine]", "[measure]", "the", "[", "]", "&", ",", "lamp"]
  var plain = "", spaced = ""
  for (pick, blank, more) in pieces {
    piece = choices[pick % choices.size]
    plain.add("{piece} ")
    spaced.add(piece)
    for next in [blank] + more {
      spaced.add(if next is :space { " " } else { "\t" })
    }
  }

  expect words_of(spaced) == words_of(plain)
}

test "a name in brackets that wouldn't count is refused, even where the rest was already so" {
  var game = Game(Evening(7))
  notes = game.respond("notes")
  line = each("what if [heat lamp]", "what if the jug had been under the [heat] lamp")
  expect say(edit game, line).starts_with("Each name in brackets is a separate detail.")
  expect game.respond("notes") == notes
}
