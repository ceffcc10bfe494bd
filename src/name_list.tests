// Only a what-if that is a list of names runs at once.
import ./command { Command, Confusion, parse }
import ./evening { Evening }
import ./helpers { easily_lost_pairs, fresh_reply, full_scope, parsed }
import ./prose
import ./scope { Scope }
import ./tokenizer { words_of }

test "a single name is a list" {
  expect parsed(each("what if door", "What if the door?", "suppose [door]", "if the [door]."))
    == :what_if(WhatIf { flipped: [:door] })
}

test "a list of names runs at once" {
  (question, named) = each(
    ("the lamp", "[lamp]"),
    ("bass, table", "[bass] and [table]"),
    ("[bass] [table]", "[bass] and [table]"),
    ("bass & table but not wave", "[bass] and [table] but not [wave]"),
  )
  expect fresh_reply("what if {question}").ends_with("=> Changing {named}: dry.")
}

test "names that are joined by a sign, or only by their brackets, all count" {
  expect fresh_reply("what if {each("wine & measure", "[wine] [measure]")}")
    == fresh_reply("what if wine and measure")
}

test "a what-if that runs at once leaves out no detail that's named" {
  scope = full_scope(Evening(7))
  frame = each(
    "what would have happened with no X if Y",
    "what about X, if Y",
    "what if X & Y",
    "what if X+Y",
    "what if X; Y",
    "what if X/Y",
    "what if [X] [Y]",
    "what if [X][Y]",
  )
  for (first, second) in easily_lost_pairs(Detail.all) {
    line = frame.replace("X", first.name).replace("Y", second.name)
    order = parse(line, scope)
    if frame.starts_with("what if") {
      expect (line, order) == (line, parse("what if {first.name} and {second.name}", scope))
    } else {
      expect (line, order) is (_, some(:guess(_)))
    }
  }
}

test "words and marks around a line that name nothing make no difference" {
  expect parsed(each("what happens if lamp", "What'd have changed, then, if lamp", "what if lamp;"))
    == parsed("what if lamp")
  expect parsed(each("/help", "help;")) == :help
}

table Joint     | text: Str    | begins_keeps: Bool {
  and_word      | " and "      | false
  or_word       | " or "       | false
  comma         | ", "         | false
  comma_and     | ", and "     | false
  ampersand     | " & "        | false
  plus          | "+"          | false
  slash         | "/"          | false
  semicolon     | "; "         | false
  but_not       | " but not "  | true
  comma_but_not | ", but not " | true
}

// A name, as it may stand in a list.
data Name { detail: Detail, has_brackets: Bool, has_the: Bool }

fn Name.text(self) -> Text {
  name = if @has_brackets { prose.tag(@detail) } else { "{@detail.name}" }
  if @has_the { "the {name}" } else { name }
}

fn in_order(named: Set<Detail>) -> List<Detail> { Detail.all.filter(detail => named.has(detail)) }

test "a list runs at once, changing all before its only but not, and keeping all after it" (
  first: Name,
  rest: List<(Joint?, Name)>,
) {
  scope = full_scope(Evening(7))
  var line = "what if {first.text()}", last = first, turns = 0
  var changes = Set.of([first.detail]), keeps = Set<Detail>()
  for (joint, name) in rest {
    gap = if last.has_brackets and name.has_brackets { " " } else { " and " }
    line.add("{joint?.text else gap}{name.text()}")
    last = name
    if joint?.begins_keeps == true { turns += 1 }
    if turns == 0 { changes.add(name.detail) } else { keeps.add(name.detail) }

    if turns > 1 or changes.has_any(keeps) {
      expect parse(line, scope) fails Confusion(_)
    } else {
      asked = WhatIf { flipped: in_order(changes), kept: in_order(keeps) }
      expect (line, parse(line, scope)) == (line, some(Command.what_if(asked)))
    }
  }
}

test "a what-if that isn't quite a list is only a guess" {
  expect parsed(
    each(
      "What if the door had been shut?",
      "what would have happened if no door",
      "what if doors",
      "what if door and",
      "what if or door",
    )
  ) == :guess(WhatIf { flipped: [:door] })
}

fn runs_at_once(question: Str, scope: Scope) -> Bool {
  order = parse("what if {question}", scope) catch _ { return false }
  order is some(:what_if(_))
}

test "no word of a detail's own, beside its name, lets a what-if run at once" {
  (evening, frame) = (Evening(7), each("X", "soaking and X", "soaking but not X"))
  scope = full_scope(evening)
  for detail in Detail.all {
    clauses = [true, false].map(happens => prose.clause(evening, detail, happens))
    var wordings = copy clauses[..]
    for word in Set.of(words_of("no {clauses.join(" ")}")) {
      if word is "the" | "," { continue }
      wordings.append(["{word} {detail.name}", "{prose.tag(detail)} {word}"])
    }

    for wording in wordings {
      question = frame.replace("X", wording)
      expect (question, runs_at_once(question, scope)) == (question, false)
    }
  }
}

test "a stray word or mark before any name keeps a what-if from running at once" (
  names: List<(Name, Joint)>,
  last: Name,
  place: Size,
  pick: Size,
) {
  strays: List<Str> = ["no", "a", "with", "had", "Benno", "either", "to", "-", "!", "~", "=", "'"]
  var pieces = names.map(((name, joint)) => "{name.text()}{joint.text}") + [last.text()]
  pieces.insert(place % pieces.size, "{strays[pick % strays.size]} ")
  expect not runs_at_once(pieces.join(""), full_scope(Evening(7)))
}

test "names that are joined by and/or are a list" {
  expect fresh_reply("what if lamp and/or cloche") == fresh_reply("what if lamp and cloche")
}

test "a name in parentheses, or two with nothing between them, is read back as one detail" {
  (question, guess) = each(
    ("(lamp)", "Benno kept the dessert's jug away from the lamp [lamp]"),
    ("kirsch splash", "Felix gave the dessert a long splash of kirsch for luck [splash]"),
  )
  expect fresh_reply("what if {question}")
    == "Do you mean: what if {guess}? Type \"yes\" to hear it."
}
