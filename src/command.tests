import ./evening { Evening }
import ./helpers { all_acts, alone, easily_lost_pairs, either, full_scope, parsed }
import ./prose

expect parsed(" \t") == none
expect parsed("NOTES") == :notes
expect parsed("dance") fails Confusion.unknown_command

test "questions" {
  expect parsed(each("ask Marta", "marta", "ask Marta what she saw", "talk to the porter"))
    == :interview(:marta)
  expect parsed(each("ask marta about the door", "Marta, [door]?", "ask the porter about onions"))
    == :ask(:marta, :door)
  expect parsed(each("ask", "ask about Marta", "ask the cat")) fails Confusion.no_person
  expect parsed("ask Marta about") fails naming.Unclear { candidates: [] }
}

test "what-ifs with a but" {
  expect parsed("what if measure and rum, but not splash, wave")
    == :what_if(WhatIf { flipped: [:rum, :measure], kept: [:splash, :wave] })
  expect parsed("what if rum but not rum") fails Confusion.flipped_and_kept
  expect parsed(
    each("what if", "what if but not rum", "what if rum but not", "what if rum but not wave, not")
  ) fails naming.Unclear { .. }

  expect parsed(each("what if but rum", "what if rum but")) fails Confusion.stray_but
  expect parsed(
    "what happens, but not to the fan, if rum but not splash"
  ) fails Confusion.second_but_not
}

test "findings" {
  expect parsed("blame fan and door") == :blame([alone(:door), alone(:fan)])
  expect parsed(
    each("blame fan or door", "blame either the door or the fan", "blame pair door, fan")
  ) == :blame([either(:door, :fan)])
  expect parsed(each("blame fan or fan", "blame fan or door or rum")) fails Confusion.not_a_pair
}

test "any act can be blamed or withdrawn in the words that the game prints for it" {
  for act in all_acts() {
    expect parsed("blame {act.entry.yes}") == :blame([alone(act)])
    expect parsed("withdraw {act.entry.yes}") == :withdraw([act])
  }
}

test "a detail is kept after but not, and after no other but" {
  scope = full_scope(Evening(1))
  start = each("what if rain", "what if rain but not wind")
  for detail in Detail.all[2..] {
    line = "{start} but not {detail.name}"
    if start.ends_with("wind") {
      expect parse(line, scope) fails Confusion.second_but_not
    } else {
      expect parse(line, scope) == :what_if(WhatIf { flipped: [:rain], kept: [detail] })
    }

    for wording in ["{detail.name}", "no {detail.name}", detail.entry.yes, detail.entry.no] {
      if wording.starts_with("not ") { continue }
      expect parse("{start} but {wording}", scope) fails Confusion(_)
    }
  }
}

// The what-if that the words settle, if they do. Only those can get "In fact, …".
pub fn settled(question: Str, evening: Evening, known: [Detail] = Detail.all) -> WhatIf? {
  scope = Scope(evening, Set.of(known))
  match parse("what if {question}", scope) {
    some(:what_if(asked)) => asked
    some(:guess(asked)) => if wishes_in([], naming.tokens_of(question), scope).are_settled() {
      asked
    } else {
      none
    }
    else => none
  }
}

test "each of the game's own sentences is read back, with or without its name in brackets" {
  evening = Evening(u64(each(0, 7)))
  scope = full_scope(evening)
  for detail in Detail.all {
    line = "what if {prose.clause(evening, detail, not evening.happened(detail))}"
    for said in [line, "{line} {prose.tag(detail)}"] {
      expect (said, parse(said, scope)) == (said, some(Command.guess(WhatIf { flipped: [detail] })))
    }
  }
}

test "whoever is mentioned first is the one who's asked" {
  evening = Evening(7)
  for asked in Person.all {
    for other in Person.all {
      for first in [asked.title, "the {asked.job}"] {
        for second in [other.title, "the {other.job}"] {
          line = "ask {first} whether {second} is lying"
          expect parse(line, Scope(evening, Set())) == :interview(asked)
        }
      }
    }
  }
}

// Those of `named` that the line passes over, though it's read back or carried out.
fn left_out(line: Str, named: [Detail], scope: Scope) -> List<Detail> {
  order = parse(line, scope) catch _ { return [] }
  counted = match order {
    some(:what_if(asked) | :guess(asked)) => asked.flipped + asked.kept
    some(:blame(findings)) =>
      findings.flat_map(finding => finding.acts()).map(act => Detail.all[act])
    some(:withdraw(acts)) => acts
    else => panic("{line} is no what-if, blame or withdraw")
  }

  named.filter(detail => not counted.has(detail))
}

test "every name in brackets counts, whatever comes between them" {
  scope = full_scope(Evening(7))
  frame = each(
    "what if X GAP Y",
    "what if soaking but not X GAP Y",
    "what happens to X if GAP Y",
    "blame X GAP Y",
    "blame urn or X GAP Y",
    "withdraw X GAP Y",
  )
  for (first, second) in easily_lost_pairs(Detail.all) {
    for gap in ["", "with", "-", "the", "'s", "zzz", "\u{a0}"] {
      for (x, y) in [(first, second), (second, first)] {
        line = frame.replace("X", prose.tag(x)).replace("Y", prose.tag(y)).replace("GAP", gap)
        expect (line, left_out(line, [x, y], scope)) == (line, [])
      }
    }
  }
}

test "so does a name that's put in brackets inside another detail's description" {
  (evening, verb) = (Evening(7), each("what if", "what if soaking but not", "blame", "withdraw"))
  scope = full_scope(evening)
  for detail in Detail.all {
    for happens in [true, false] {
      clause = prose.clause(evening, detail, happens)
      words = naming.words_of(clause)
      for other in Detail.all.filter(each => each != detail and words.has(each.name)) {
        line = "{verb} {clause.replace(other.name, prose.tag(other))} {prose.tag(detail)}"
        expect (line, left_out(line, [detail, other], scope)) == (line, [])
      }
    }
  }
}

type Blank = space | tab

test "a run of spaces and tabs reads as one space" (pieces: List<(Size, Blank, List<Blank>)>) {
  choices: List<Str> = ["[wine]", "[measure]", "the", "[", "]", "&", ",", "lamp"]
  var plain = "", spaced = ""
  for (pick, blank, more) in pieces {
    piece = choices[pick % choices.size]
    plain.add("{piece} ")
    spaced.add(piece)
    for next in [blank] + more {
      spaced.add(if next is :space { " " } else { "\t" })
    }
  }

  expect naming.words_of(spaced) == naming.words_of(plain)
}

// Words that only say whom I'm asking, or that I've asked before.
fn asides_for(person: Person) -> List<Text> {
  var asides: List<Text> = ["", "again", ", again,", "the {person.job} again"]
  for word in person.job.words().list() + [person.job] {
    asides.append(["the {word}", "as a {word}", "the {word}, again", "again, the {word}"])
  }

  asides
}

test "whatever is in my notes, an aside is no subject, and changes none that I give" {
  (evening, person) = (Evening(7), each(Person.all))
  for detail in Detail.all {
    for scope in [Scope(evening, Set.of([detail])), Scope(evening, Set.of([detail]), true)] {
      for aside in asides_for(person) {
        line = "ask {person.title} {aside}"
        expect (line, parse(line, scope)) == (line, some(Command.interview(person)))
        expect (line, parse("{line} about {detail.name}", scope))
          == (line, some(Command.ask(person, detail)))
      }
    }
  }
}

test "other words still get the best match" {
  expect parsed("ask Ravi the waiter") == :ask(:ravi, :flame)
  expect parsed("ask Ines about the waiter") == :ask(:ines, :flame)
  expect parsed("ask Marta what was made again") == :ask(:marta, :soup)
  expect parsed("ask the porter again about the sprinklers") == :ask(:marta, :soaking)
  expect parsed("ask Marta about it again") fails naming.Unclear { candidates: [] }
}
