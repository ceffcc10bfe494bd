import ./evening { Evening }
import ./helpers { all_acts, alone, easily_lost_pairs, either, full_scope, read }
import ./prose

expect read(" \t") == none
expect read("NOTES") == :notes
expect read("dance") fails Confusion.unknown_command

test "questions" {
  expect read(each("ask Marta", "marta", "ask Marta what she saw", "talk to the porter"))
    == :interview(:marta)
  expect read(each("ask marta about the door", "Marta, [door]?", "ask the porter about onions"))
    == :ask(:marta, :door)
  expect read(each("ask", "ask about Marta", "ask the cat")) fails Confusion.no_person
  expect read("ask Marta about") fails naming.Unclear { candidates: [] }
}

test "what-ifs" {
  expect read(each("what if door", "What if the door?", "suppose [door]", "if the [door]."))
    == :what_if(WhatIf { flipped: [:door] })
}

test "what-ifs that aren't quite lists" {
  expect read(
    each(
      "What if the door had been shut?",
      "what would have happened if no door",
      "what if doors",
      "what if door and",
      "what if or door",
    )
  ) == :guess(WhatIf { flipped: [:door] })
}

test "what-ifs with a but" {
  expect read("what if measure and rum, but not splash, wave")
    == :what_if(WhatIf { flipped: [:rum, :measure], kept: [:splash, :wave] })
  expect read("what if rum but not rum") fails Confusion.flipped_and_kept
  expect read(
    each("what if", "what if but not rum", "what if rum but not", "what if rum but not wave, not")
  ) fails naming.Unclear { .. }

  expect read(each("what if but rum", "what if rum but")) fails Confusion.stray_but
  expect read(
    "what happens, but not to the fan, if rum but not splash"
  ) fails Confusion.second_but_not
}

test "findings" {
  expect read("blame fan and door") == :blame([alone(:door), alone(:fan)])
  expect read(each("blame fan or door", "blame either the door or the fan", "blame pair door, fan"))
    == :blame([either(:door, :fan)])
  expect read(each("blame fan or fan", "blame fan or door or rum")) fails Confusion.not_a_pair
}

test "any act can be blamed or withdrawn in the words that the game prints for it" {
  for act in all_acts() {
    expect read("blame {act.entry.yes}") == :blame([alone(act)])
    expect read("withdraw {act.entry.yes}") == :withdraw([act])
  }
}

test "a detail is kept after but not, and after no other but" {
  scope = full_scope(Evening(1))
  start = each("what if rain", "what if rain but not wind")
  for detail in Detail.all[2..] {
    line = "{start} but not {detail.name}"
    if start.ends_with("wind") {
      expect parse(line, scope) fails Confusion.second_but_not
    } else {
      expect parse(line, scope) == :what_if(WhatIf { flipped: [:rain], kept: [detail] })
    }

    for wording in ["{detail.name}", "no {detail.name}", detail.entry.yes, detail.entry.no] {
      if wording.starts_with("not ") { continue }
      expect parse("{start} but {wording}", scope) fails Confusion(_)
    }
  }
}

// The what-if that the words settle, if they do. Only those can get "In fact, …".
pub fn settled(question: Str, evening: Evening, known: [Detail] = Detail.all) -> WhatIf? {
  scope = Scope(evening, Set.of(known))
  match parse("what if {question}", scope) {
    some(:what_if(asked)) => asked
    some(:guess(asked)) => if wishes_in([], naming.tokens_of(question), scope).are_settled() {
      asked
    } else {
      none
    }
    else => none
  }
}

test "a what-if that runs at once leaves out no detail that's named" {
  scope = full_scope(Evening(7))
  frame = each(
    "what would have happened with no X if Y",
    "what about X, if Y",
    "what if X & Y",
    "what if X+Y",
    "what if X; Y",
    "what if X/Y",
    "what if [X] [Y]",
    "what if [X][Y]",
  )
  for (first, second) in easily_lost_pairs(Detail.all) {
    line = frame.replace("X", first.name).replace("Y", second.name)
    order = parse(line, scope)
    if frame.starts_with("what if") {
      expect (line, order) == (line, parse("what if {first.name} and {second.name}", scope))
    } else {
      expect (line, order) is (_, some(:guess(_)))
    }
  }
}

test "words and marks around a line that name nothing make no difference" {
  expect read(each("what happens if lamp", "What'd have changed, then, if lamp", "what if lamp;"))
    == read("what if lamp")
  expect read(each("/help", "help;")) == :help
}

test "each of the game's own sentences is read back, with or without its name in brackets" {
  evening = Evening(u64(each(0, 7)))
  scope = full_scope(evening)
  for detail in Detail.all {
    line = "what if {prose.clause(evening, detail, not evening.happened(detail))}"
    for said in [line, "{line} {prose.tag(detail)}"] {
      expect (said, parse(said, scope)) == (said, some(Command.guess(WhatIf { flipped: [detail] })))
    }
  }
}

test "whoever is mentioned first is the one who's asked" {
  evening = Evening(7)
  for asked in Person.all {
    for other in Person.all {
      for first in [asked.title, "the {asked.job}"] {
        for second in [other.title, "the {other.job}"] {
          line = "ask {first} whether {second} is lying"
          expect parse(line, Scope(evening, Set())) == :interview(asked)
        }
      }
    }
  }
}

table Joint     | text: Str    | begins_keeps: Bool {
  and_word      | " and "      | false
  or_word       | " or "       | false
  comma         | ", "         | false
  comma_and     | ", and "     | false
  ampersand     | " & "        | false
  plus          | "+"          | false
  slash         | "/"          | false
  semicolon     | "; "         | false
  but_not       | " but not "  | true
  comma_but_not | ", but not " | true
}

// A name, as it may stand in a list.
data Name { detail: Detail, has_brackets: Bool, has_the: Bool }

fn Name.text(self) -> Text {
  name = if @has_brackets { prose.tag(@detail) } else { "{@detail.name}" }
  if @has_the { "the {name}" } else { name }
}

fn in_order(named: Set<Detail>) -> List<Detail> { Detail.all.filter(detail => named.has(detail)) }

test "a list runs at once, changing all before its only but not, and keeping all after it" (
  first: Name,
  rest: List<(Joint?, Name)>,
) {
  scope = full_scope(Evening(7))
  var line = "what if {first.text()}", last = first, turns = 0
  var changes = Set.of([first.detail]), keeps = Set<Detail>()
  for (joint, name) in rest {
    gap = if last.has_brackets and name.has_brackets { " " } else { " and " }
    line.add("{joint?.text else gap}{name.text()}")
    last = name
    if joint?.begins_keeps == true { turns += 1 }
    if turns == 0 { changes.add(name.detail) } else { keeps.add(name.detail) }

    if turns > 1 or changes.has_any(keeps) {
      expect parse(line, scope) fails Confusion(_)
    } else {
      asked = WhatIf { flipped: in_order(changes), kept: in_order(keeps) }
      expect (line, parse(line, scope)) == (line, some(Command.what_if(asked)))
    }
  }
}

// Those of `named` that the line passes over, though it's read back or carried out.
fn left_out(line: Str, named: [Detail], scope: Scope) -> List<Detail> {
  order = parse(line, scope) catch _ { return [] }
  counted = match order {
    some(:what_if(asked) | :guess(asked)) => asked.flipped + asked.kept
    some(:blame(findings)) =>
      findings.flat_map(finding => finding.acts()).map(act => Detail.all[act])
    some(:withdraw(acts)) => acts
    else => panic("{line} is no what-if, blame or withdraw")
  }

  named.filter(detail => not counted.has(detail))
}

test "every name in brackets counts, whatever comes between them" {
  scope = full_scope(Evening(7))
  frame = each(
    "what if X GAP Y",
    "what if soaking but not X GAP Y",
    "what happens to X if GAP Y",
    "blame X GAP Y",
    "blame urn or X GAP Y",
    "withdraw X GAP Y",
  )
  for (first, second) in easily_lost_pairs(Detail.all) {
    for gap in ["", "with", "-", "the", "'s", "zzz", "\u{a0}"] {
      for (x, y) in [(first, second), (second, first)] {
        line = frame.replace("X", prose.tag(x)).replace("Y", prose.tag(y)).replace("GAP", gap)
        expect (line, left_out(line, [x, y], scope)) == (line, [])
      }
    }
  }
}

test "so does a name that's put in brackets inside another detail's description" {
  (evening, verb) = (Evening(7), each("what if", "what if soaking but not", "blame", "withdraw"))
  scope = full_scope(evening)
  for detail in Detail.all {
    for happens in [true, false] {
      clause = prose.clause(evening, detail, happens)
      words = naming.words_of(clause)
      for other in Detail.all.filter(each => each != detail and words.has(each.name)) {
        line = "{verb} {clause.replace(other.name, prose.tag(other))} {prose.tag(detail)}"
        expect (line, left_out(line, [detail, other], scope)) == (line, [])
      }
    }
  }
}

type Blank = space | tab

test "a run of spaces and tabs reads as one space" (pieces: List<(Size, Blank, List<Blank>)>) {
  choices: List<Str> = ["[wine]", "[measure]", "the", "[", "]", "&", ",", "lamp"]
  var plain = "", spaced = ""
  for (pick, blank, more) in pieces {
    piece = choices[pick % choices.size]
    plain.add("{piece} ")
    spaced.add(piece)
    for next in [blank] + more {
      spaced.add(if next is :space { " " } else { "\t" })
    }
  }

  expect naming.words_of(spaced) == naming.words_of(plain)
}

fn runs_at_once(question: Str, scope: Scope) -> Bool {
  order = parse("what if {question}", scope) catch _ { return false }
  order is some(:what_if(_))
}

test "no word of a detail's own, beside its name, lets a what-if run at once" {
  (evening, frame) = (Evening(7), each("X", "soaking and X", "soaking but not X"))
  scope = full_scope(evening)
  for detail in Detail.all {
    clauses = [true, false].map(happens => prose.clause(evening, detail, happens))
    var wordings = copy clauses[..]
    for word in Set.of(naming.words_of("no {clauses.join(" ")}")) {
      if word is "the" | "," { continue }
      wordings.append(["{word} {detail.name}", "{prose.tag(detail)} {word}"])
    }

    for wording in wordings {
      question = frame.replace("X", wording)
      expect (question, runs_at_once(question, scope)) == (question, false)
    }
  }
}

test "nor does any other word or mark, wherever it comes before a name" (
  names: List<(Name, Joint)>,
  last: Name,
  place: Size,
  pick: Size,
) {
  strays: List<Str> = ["no", "a", "with", "had", "Benno", "either", "to", "-", "!", "~", "=", "'"]
  var pieces = names.map(((name, joint)) => "{name.text()}{joint.text}") + [last.text()]
  pieces.insert(place % pieces.size, "{strays[pick % strays.size]} ")
  expect not runs_at_once(pieces.join(""), full_scope(Evening(7)))
}

// Words that only say whom I'm asking, or that I've asked before.
fn asides_for(person: Person) -> List<Text> {
  var asides: List<Text> = ["", "again", ", again,", "the {person.job} again"]
  for word in person.job.words().list() + [person.job] {
    asides.append(["the {word}", "as a {word}", "the {word}, again", "again, the {word}"])
  }

  asides
}

test "whatever is in my notes, an aside is no subject, and changes none that I give" {
  (evening, person) = (Evening(7), each(Person.all))
  for detail in Detail.all {
    for scope in [Scope(evening, Set.of([detail])), Scope(evening, Set.of([detail]), true)] {
      for aside in asides_for(person) {
        line = "ask {person.title} {aside}"
        expect (line, parse(line, scope)) == (line, some(Command.interview(person)))
        expect (line, parse("{line} about {detail.name}", scope))
          == (line, some(Command.ask(person, detail)))
      }
    }
  }
}

test "other words still get the best match" {
  expect read("ask Ravi the waiter") == :ask(:ravi, :flame)
  expect read("ask Ines about the waiter") == :ask(:ines, :flame)
  expect read("ask Marta what was made again") == :ask(:marta, :soup)
  expect read("ask the porter again about the sprinklers") == :ask(:marta, :soaking)
  expect read("ask Marta about it again") fails naming.Unclear { candidates: [] }
}
