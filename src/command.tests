import ./evening { Evening }
import ./helpers { all_acts, alone, easily_lost_pairs, either, full_scope, read }
import ./prose

expect read(" \t") == none
expect read("NOTES") == :notes
expect read("dance") fails Confusion.unknown_command

test "questions" {
  expect read(each("ask Marta", "marta", "ask Marta what she saw", "talk to the porter"))
    == :interview(:marta)
  expect read(each("ask marta about the door", "Marta, [door]?", "ask the porter about onions"))
    == :ask(:marta, :door)
  expect read(each("ask", "ask about Marta", "ask the cat")) fails Confusion.no_person
  expect read("ask Marta about") fails naming.Unclear { candidates: [] }
}

test "what-ifs" {
  expect read(each("what if door", "What if the door?", "suppose [door]", "if the [door]."))
    == :what_if(WhatIf { flipped: [:door] })
}

test "what-ifs that aren't quite lists" {
  expect read(
    each(
      "What if the door had been shut?",
      "what would have happened if no door",
      "what if doors",
      "what if door and",
      "what if or door",
    )
  ) == :guess(WhatIf { flipped: [:door] })
}

test "what-ifs with a but" {
  expect read("what if measure and rum, but not splash, wave")
    == :what_if(WhatIf { flipped: [:rum, :measure], kept: [:splash, :wave] })
  expect read("what if rum but not rum") fails Confusion.flipped_and_kept
  expect read(
    each("what if", "what if but not rum", "what if rum but not", "what if rum but not wave, not")
  ) fails naming.Unclear { .. }

  expect read(each("what if but rum", "what if rum but")) fails Confusion.stray_but
  expect read(
    "what happens, but not to the fan, if rum but not splash"
  ) fails Confusion.second_but_not
}

test "findings" {
  expect read("blame fan and door") == :blame([alone(:door), alone(:fan)])
  expect read(each("blame fan or door", "blame either the door or the fan", "blame pair door, fan"))
    == :blame([either(:door, :fan)])
  expect read(each("blame fan or fan", "blame fan or door or rum")) fails Confusion.not_a_pair
}

test "any act can be blamed or withdrawn in the words that the game prints for it" {
  for act in all_acts() {
    expect read("blame {act.entry.yes}") == :blame([alone(act)])
    expect read("withdraw {act.entry.yes}") == :withdraw([act])
  }
}

test "a detail is kept after but not, and after no other but" {
  scope = full_scope(Evening(1))
  start = each("what if rain", "what if rain but not wind")
  for detail in Detail.all[2..] {
    line = "{start} but not {detail.name}"
    if start.ends_with("wind") {
      expect parse(line, scope) fails Confusion.second_but_not
    } else {
      expect parse(line, scope) == :what_if(WhatIf { flipped: [:rain], kept: [detail] })
    }

    for wording in ["{detail.name}", "no {detail.name}", detail.entry.yes, detail.entry.no] {
      if wording.starts_with("not ") { continue }
      expect parse("{start} but {wording}", scope) fails Confusion(_)
    }
  }
}

// The what-if that the words settle, if they do. Only those can get "In fact, …".
fn settled(question: Str, evening: Evening, known: [Detail] = Detail.all) -> WhatIf? {
  scope = Scope(evening, Set.of(known))
  match parse("what if {question}", scope) {
    some(:what_if(asked)) => asked
    some(:guess(asked)) => if wishes_in([], naming.tokens_of(question), scope).are_settled() {
      asked
    } else {
      none
    }
    else => none
  }
}

fn settled_changes(question: Str, evening: Evening) -> List<Detail> {
  asked = settled(question, evening) catch _ { return [] }
  asked?.flipped else []
}

test "a word that isn't the detail's own leaves a what-if unsettled" {
  evening = Evening(7)
  stray = each("watered", "almost", "on", "off", "up", "down", "out", "onions", "Odile", "Felix")
  for detail in Detail.all {
    (yes, no) = (prose.clause(evening, detail, true), prose.clause(evening, detail, false))
    if naming.words_of("{yes} {no}").has(stray.lower_ascii()) { continue }
    for wording in ["the {detail.name} had been", yes, no] {
      expect (wording, settled_changes("{wording} {stray}", evening)) == (wording, [])
    }
  }
}

// The longer words of grammar that the descriptions use.
const grammar = """
  about anybody could from have instead into just never nobody nothing nowhere only than there with
  without
  """

test "a word from one detail's descriptions never changes another that they mention" {
  evening = Evening(7)
  for detail in Detail.all {
    words = Set.of(naming.words_of("{detail.entry.yes} {detail.entry.no}"))
    for other in Detail.all.filter(each => each != detail and words.has(each.name)) {
      for word in words {
        is_shared = "{other.name} {other.entry.yes} {other.entry.no}".contains(word.first_bytes(4))
        if word.size <= 3 or is_shared or grammar.words().has(word) { continue }
        question =
          "the {other.name} {if evening.happened(other) { "hadn't" } else { "had" }} been {word}"
        expect (question, settled_changes(question, evening).has(other)) == (question, false)
      }
    }
  }
}

// Each wish is a detail, and whether it's to happen. They're in the order of time.
fn expect_granted(question: Str, wishes: [(Detail, Bool)], evening: Evening) {
  if wishes.first_where(((detail, happens)) => evening.happened(detail) == happens)
      is some((real, _)) {
    expect parse("what if {question}", Scope(evening, Set())) fails AlreadySo { detail: real }
  } else {
    expect (question, settled_changes(question, evening)) == (question, wishes.map(wish => wish.0))
  }
}

test "each detail goes just the way that it's described" {
  evening = Evening(u64(each(0, 2, 7)))
  for detail in Detail.all {
    expect settled_changes(detail.name, evening) == [detail]
    expect_granted("no {detail.name}", [(detail, false)], evening)
    expect_granted(detail.entry.yes, [(detail, true)], evening)
    expect_granted(detail.entry.no, [(detail, false)], evening)
    for happens in [true, false] {
      expect_granted(prose.clause(evening, detail, happens), [(detail, happens)], evening)
    }
  }
}

test "so does each of two details" (pairs: List<((Detail, Bool), (Detail, Bool))>) {
  evening = Evening(7)
  for (first, second) in pairs {
    if first.0 == second.0 { continue }
    clauses = [first, second].map(((detail, happens)) => prose.clause(evening, detail, happens))
    expect_granted(clauses.join(" and "), [first, second].sorted_by(wish => wish.0.fact()), evening)
  }
}

test "a description that's denied never comes true" {
  evening = Evening(u64(each(0, 2, 7)))
  for detail in Detail.all {
    change = prose.clause(evening, detail, not evening.happened(detail))
    for denial in ["not", "never", "it wasn't so that", "it hadnt been that"] {
      expect (change, settled_changes("{denial} {change}", evening)) == (change, [])
    }
  }
}

test "everyday questions are settled" {
  evening = Evening(u64(each(0, 7)))
  cases: List<(Str, Detail, Bool)> = [
    ("it had been windy", :wind, true),
    ("there had been a breath of wind", :wind, true),
    ("it hadnt rained", :rain, false),
    ("the rain hadn’t held off", :rain, true),
    ("someone had used tape instead of nails", :tape, true),
    ("they didn't use tape on the garlands", :tape, false),
    ("the extractor had been off", :extractor, true),
    ("the cousins hadn't turned up", :cousins, false),
    ("the door had been left open", :door, true),
    ("the door hadn't been shut", :door, true),
    ("nobody had propped it open", :door, false),
    ("no one had propped the door open", :door, false),
    ("there had been no silver cloche", :cloche, false),
    ("there had been a big floor fan", :fan, true),
    ("there had been a theft", :theft, true),
    ("the lid had been on the urn", :urn, false),
    ("the lid had been off the urn", :urn, true),
    ("the band had taken a break", :band, false),
    ("it hadn't been for the lamp", :lamp, false),
    ("the cloche hadn't been on the dessert", :cloche, false),
    ("the dessert gave off fumes", :fumes, true),
    ("nobody had waved the trolley", :wave, false),
    ("somebody had heard the buzzer", :buzzer, false),
  ]
  for (question, detail, happens) in cases {
    expect_granted(question, [(detail, happens)], evening)
  }
}

fn expect_guesses(questions: [Str]) {
  evening = Evening(7)
  for question in questions {
    expect (question, parse("what if {question}", full_scope(evening))) is (_, some(:guess(_)))
    expect (question, settled(question, evening)) is (_, none)
  }
}

test "a detail's own words don't always settle it" {
  expect_guesses([
    "oven",
    "Ravi had poured the wine",
    "Ravi hadn't poured the wine",
    "they had poured no wine",
    "the door had been propped shut",
    "there hadn't been no rain",
    "the dessert had been without rum",
    "rain instead",
    "dessert not cloche",
    "the fan had been down",
    "there had been no dining",
    "there had been no brandy",
    "there had been a ladder",
    "it had been in the soup",
    "the cloche had been left on",
    "the urn had been off",
    "the cat had stayed in",
    "the dessert had been served",
    "the band hadn't turned up",
    "it had been locked",
    "lamp but not the door open",
    "lamp but not no cloche",
    "lamp but not wave and it had rained",
  ])
  expect read("what if the dessert hadn't been on the trolley") fails naming.Unclear { .. }
}

test "each of several details is read by itself" {
  evening = Evening(7)
  expect_granted("no lamp and it rained", [(:rain, true), (:lamp, false)], evening)
  expect_granted("rain and no lamp", [(:rain, true), (:lamp, false)], evening)
  expect_granted("no lamp, no cloche", [(:lamp, false), (:cloche, false)], evening)
  expect_granted("lamp, and the door had been shut", [(:door, false), (:lamp, false)], evening)
  expect_granted("door shut and window open", [(:door, false), (:window, true)], evening)
  expect_granted("the heat lamp or the cloche", [(:lamp, false), (:cloche, false)], evening)
  expect_granted(
    "it had rained, the door had been shut, and the window open",
    [(:rain, true), (:door, false), (:window, true)],
    evening,
  )
  expect_granted(
    "the main course escaped theft and no cat",
    [(:cat, false), (:theft, false)],
    evening,
  )
  expect settled("no bass, but not the trolley waved into the middle", evening, [])
    == WhatIf { flipped: [:bass], kept: [:wave] }
}

test "one detail in doubt leaves the whole question unsettled" {
  expect_guesses([
    "lamp and the wine had been watered",
    "the door had been open and the wine had been watered",
    "no lamp or window",
    "lamp, not cloche",
    "there had been rain and wind",
    "the door and the window had been closed",
    "fan and extractor had been off",
    "the extra table and the bass had been stowed",
    "Felix hadn't lent the ladder or opened the window",
  ])
}

// The way that the game takes the detail to be asked for, if the words settle it.
fn way_taken(question: Str, detail: Detail, evening: Evening) -> Bool? {
  reading = settled(question, evening) catch e {
    return if e is AlreadySo(already) and already.detail == detail {
      evening.happened(detail)
    } else {
      none
    }
  }

  if reading is some(asked) and asked.flipped.has(detail) {
    not evening.happened(detail)
  } else {
    none
  }
}

// Evening 7's door really was open, so each frame asks for a change, and denies X along with it.
test "an act that shares a denial with another phrase is never taken to happen" {
  evening = Evening(7)
  frame = each(
    "the door hadn't been open or X",
    "the door wasn't open or X",
    "Marta had not propped the door open or X",
    "nobody had propped the door open, or X",
    "X and the open door hadn't been there",
  )
  for act in all_acts().filter(detail => detail != :door) {
    doer = evening.doer(act) else panic("an act has a doer")
    words = naming.words_of(act.entry.yes)
    var phrases: List<Text> = [act.name, act.entry.yes, prose.clause(evening, act, true)]
    if frame.ends_with("X") { phrases.push("had {act.entry.yes}") }
    for word in [words[0], words[words.size - 1]] {
      phrases.append(["the {act.name} {word}", "{doer.title}'s {word} {act.name}"])
    }

    for phrase in phrases {
      question = frame.replace("X", phrase)
      expect (question, way_taken(question, act, evening)) != (question, true)
    }
  }
}

test "a phrase with its own verb or its own denial shares neither" {
  evening = Evening(7)
  wishes = [(Detail.door, false), (Detail.window, true)]
  expect_granted("the door hadn't been open and the window had been opened", wishes, evening)
  expect_granted("Felix had opened the window, or Marta hadn't propped the door", wishes, evening)
  expect_granted("no door and Felix opened the window", wishes, evening)
  for question in ["lamp and the door hadn't been open", "the door wasn't open and no lamp"] {
    expect_granted(question, [(:door, false), (:lamp, false)], evening)
  }
}

// Each frame has a denial that says nothing against "the NAME had been WORD".
test "a denial of something else never reverses a question" {
  evening = Evening(7)
  frames = [
    "the NAME had instead been WORD",
    "instead the NAME had been WORD",
    "the NAME had been WORD instead",
    "the NAME that wasn't WORD had been WORD",
    "the NAME nobody had WORD was WORD",
    "without DOER the NAME had been WORD",
    "instead of DOER the NAME had been WORD",
  ]
  for detail in Detail.all {
    doer = evening.doer(detail)?.title else "it"
    for word in Set.of(naming.words_of("{detail.entry.yes} {detail.entry.no}")) {
      if word.size <= 3 or grammar.words().has(word) { continue }
      way = way_taken("the {detail.name} had been {word}", detail, evening) else continue
      for frame in frames {
        question = frame.replace("NAME", detail.name).replace("WORD", word).replace("DOER", doer)
        expect (question, way_taken(question, detail, evening)) != (question, not way)
      }
    }
  }
}

// No detail is the cancelling itself, though the descriptions of two mention it.
test "a question about cancelling never settles whether the alarm trips" {
  evening = Evening(7)
  for subject in ["I had", "nobody had", "we hadn't", "there had been no one to"] {
    for verb in ["cancel", "cancelled", "canceled", "been cancelling"] {
      for object in ["alarm", "the alarm", "the tripped alarm", "it in thirty seconds"] {
        for question in ["{subject} {verb} {object}", "{object} {subject} {verb}"] {
          expect (question, way_taken(question, :alarm, evening)) is (_, none)
        }
      }
    }
  }
}

test "a what-if that runs at once leaves out no detail that's named" {
  scope = full_scope(Evening(7))
  frame = each(
    "what would have happened with no X if Y",
    "what about X, if Y",
    "what if X & Y",
    "what if X+Y",
    "what if X; Y",
    "what if X/Y",
    "what if [X] [Y]",
    "what if [X][Y]",
  )
  for (first, second) in easily_lost_pairs(Detail.all) {
    line = frame.replace("X", first.name).replace("Y", second.name)
    order = parse(line, scope)
    if frame.starts_with("what if") {
      expect (line, order) == (line, parse("what if {first.name} and {second.name}", scope))
    } else {
      expect (line, order) is (_, some(:guess(_)))
    }
  }
}

test "words and marks around a line that name nothing make no difference" {
  expect read(each("what happens if lamp", "What'd have changed, then, if lamp", "what if lamp;"))
    == read("what if lamp")
  expect read(each("/help", "help;")) == :help
}

test "anything more before the if leaves a question unsettled" {
  expect read("what would have happened if the door had been open") fails AlreadySo {
    detail: :door,
  }

  expect read("what would have happened with no lamp if the door had been open") is some(:guess(_))
}

test "each of the game's own sentences is read back, with or without its name in brackets" {
  evening = Evening(u64(each(0, 7)))
  scope = full_scope(evening)
  for detail in Detail.all {
    line = "what if {prose.clause(evening, detail, not evening.happened(detail))}"
    for said in [line, "{line} {prose.tag(detail)}"] {
      expect (said, parse(said, scope)) == (said, some(Command.guess(WhatIf { flipped: [detail] })))
    }
  }
}

test "whoever is mentioned first is the one who's asked" {
  evening = Evening(7)
  for asked in Person.all {
    for other in Person.all {
      for first in [asked.title, "the {asked.job}"] {
        for second in [other.title, "the {other.job}"] {
          line = "ask {first} whether {second} is lying"
          expect parse(line, Scope(evening, Set())) == :interview(asked)
        }
      }
    }
  }
}

table Joint     | text: Str    | begins_keeps: Bool {
  and_word      | " and "      | false
  or_word       | " or "       | false
  comma         | ", "         | false
  comma_and     | ", and "     | false
  ampersand     | " & "        | false
  plus          | "+"          | false
  slash         | "/"          | false
  semicolon     | "; "         | false
  but_not       | " but not "  | true
  comma_but_not | ", but not " | true
}

// A name, as it may stand in a list.
data Name { detail: Detail, has_brackets: Bool, has_the: Bool }

fn Name.text(self) -> Text {
  name = if @has_brackets { prose.tag(@detail) } else { "{@detail.name}" }
  if @has_the { "the {name}" } else { name }
}

fn in_order(named: Set<Detail>) -> List<Detail> { Detail.all.filter(detail => named.has(detail)) }

test "a list runs at once, changing all before its only but not, and keeping all after it" (
  first: Name,
  rest: List<(Joint?, Name)>,
) {
  scope = full_scope(Evening(7))
  var line = "what if {first.text()}", last = first, turns = 0
  var changes = Set.of([first.detail]), keeps = Set<Detail>()
  for (joint, name) in rest {
    gap = if last.has_brackets and name.has_brackets { " " } else { " and " }
    line.add("{joint?.text else gap}{name.text()}")
    last = name
    if joint?.begins_keeps == true { turns += 1 }
    if turns == 0 { changes.add(name.detail) } else { keeps.add(name.detail) }

    if turns > 1 or changes.has_any(keeps) {
      expect parse(line, scope) fails Confusion(_)
    } else {
      asked = WhatIf { flipped: in_order(changes), kept: in_order(keeps) }
      expect (line, parse(line, scope)) == (line, some(Command.what_if(asked)))
    }
  }
}

// Those of `named` that the line passes over, though it's read back or carried out.
fn left_out(line: Str, named: [Detail], scope: Scope) -> List<Detail> {
  order = parse(line, scope) catch _ { return [] }
  counted = match order {
    some(:what_if(asked) | :guess(asked)) => asked.flipped + asked.kept
    some(:blame(findings)) =>
      findings.flat_map(finding => finding.acts()).map(act => Detail.all[act])
    some(:withdraw(acts)) => acts
    else => panic("{line} is no what-if, blame or withdraw")
  }

  named.filter(detail => not counted.has(detail))
}

test "every name in brackets counts, whatever comes between them" {
  scope = full_scope(Evening(7))
  frame = each(
    "what if X GAP Y",
    "what if soaking but not X GAP Y",
    "what happens to X if GAP Y",
    "blame X GAP Y",
    "blame urn or X GAP Y",
    "withdraw X GAP Y",
  )
  for (first, second) in easily_lost_pairs(Detail.all) {
    for gap in ["", "with", "-", "the", "'s", "zzz", "\u{a0}"] {
      for (x, y) in [(first, second), (second, first)] {
        line = frame.replace("X", prose.tag(x)).replace("Y", prose.tag(y)).replace("GAP", gap)
        expect (line, left_out(line, [x, y], scope)) == (line, [])
      }
    }
  }
}

test "so does a name that's put in brackets inside another detail's description" {
  (evening, verb) = (Evening(7), each("what if", "what if soaking but not", "blame", "withdraw"))
  scope = full_scope(evening)
  for detail in Detail.all {
    for happens in [true, false] {
      clause = prose.clause(evening, detail, happens)
      words = naming.words_of(clause)
      for other in Detail.all.filter(each => each != detail and words.has(each.name)) {
        line = "{verb} {clause.replace(other.name, prose.tag(other))} {prose.tag(detail)}"
        expect (line, left_out(line, [detail, other], scope)) == (line, [])
      }
    }
  }
}

type Blank = space | tab

test "a run of spaces and tabs reads as one space" (pieces: List<(Size, Blank, List<Blank>)>) {
  choices: List<Str> = ["[wine]", "[measure]", "the", "[", "]", "&", ",", "lamp"]
  var plain = "", spaced = ""
  for (pick, blank, more) in pieces {
    piece = choices[pick % choices.size]
    plain.add("{piece} ")
    spaced.add(piece)
    for next in [blank] + more {
      spaced.add(if next is :space { " " } else { "\t" })
    }
  }

  expect naming.words_of(spaced) == naming.words_of(plain)
}

fn runs_at_once(question: Str, scope: Scope) -> Bool {
  order = parse("what if {question}", scope) catch _ { return false }
  order is some(:what_if(_))
}

test "no word of a detail's own, beside its name, lets a what-if run at once" {
  (evening, frame) = (Evening(7), each("X", "soaking and X", "soaking but not X"))
  scope = full_scope(evening)
  for detail in Detail.all {
    clauses = [true, false].map(happens => prose.clause(evening, detail, happens))
    var wordings = copy clauses[..]
    for word in Set.of(naming.words_of("no {clauses.join(" ")}")) {
      if word is "the" | "," { continue }
      wordings.append(["{word} {detail.name}", "{prose.tag(detail)} {word}"])
    }

    for wording in wordings {
      question = frame.replace("X", wording)
      expect (question, runs_at_once(question, scope)) == (question, false)
    }
  }
}

test "nor does any other word or mark, wherever it comes before a name" (
  names: List<(Name, Joint)>,
  last: Name,
  place: Size,
  pick: Size,
) {
  strays: List<Str> = ["no", "a", "with", "had", "Benno", "either", "to", "-", "!", "~", "=", "'"]
  var pieces = names.map(((name, joint)) => "{name.text()}{joint.text}") + [last.text()]
  pieces.insert(place % pieces.size, "{strays[pick % strays.size]} ")
  expect not runs_at_once(pieces.join(""), full_scope(Evening(7)))
}

// Words that only say whom I'm asking, or that I've asked before.
fn asides_for(person: Person) -> List<Text> {
  var asides: List<Text> = ["", "again", ", again,", "the {person.job} again"]
  for word in person.job.words().list() + [person.job] {
    asides.append(["the {word}", "as a {word}", "the {word}, again", "again, the {word}"])
  }

  asides
}

test "whatever is in my notes, an aside is no subject, and changes none that I give" {
  (evening, person) = (Evening(7), each(Person.all))
  for detail in Detail.all {
    for scope in [Scope(evening, Set.of([detail])), Scope(evening, Set.of([detail]), true)] {
      for aside in asides_for(person) {
        line = "ask {person.title} {aside}"
        expect (line, parse(line, scope)) == (line, some(Command.interview(person)))
        expect (line, parse("{line} about {detail.name}", scope))
          == (line, some(Command.ask(person, detail)))
      }
    }
  }
}

test "other words still get the best match" {
  expect read("ask Ravi the waiter") == :ask(:ravi, :flame)
  expect read("ask Ines about the waiter") == :ask(:ines, :flame)
  expect read("ask Marta what was made again") == :ask(:marta, :soup)
  expect read("ask the porter again about the sprinklers") == :ask(:marta, :soaking)
  expect read("ask Marta about it again") fails naming.Unclear { candidates: [] }
}
