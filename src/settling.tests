// What the words of a what-if settle: which details, and which way.
import ./command { AlreadySo, parse }
import ./evening { Evening }
import ./helpers { all_acts, full_scope, parsed }
import ./prose
import ./sentence { Sentence }
import ./story { WhatIf }

// No two names have the same root.
expect names.size == Detail.all.size

// The what-if that the words settle, if they do. Only those can get "In fact, …".
fn settled(question: Str, evening: Evening, known: [Detail] = Detail.all) -> WhatIf? {
  scope = Scope(evening, Set.of(known))
  match parse("what if {question}", scope) {
    some(:what_if(asked)) => asked
    some(:guess(asked)) => {
      wishes = Sentence([], tokenizer.tokens_of(question)).wishes(scope)
      if wishes.are_settled() { asked } else { none }
    }
    else => none
  }
}

fn settled_changes(question: Str, evening: Evening) -> List<Detail> {
  asked = settled(question, evening) catch _ { return [] }
  asked?.flipped else []
}

// Each wish is a detail, and whether it's to happen. They're in the order of time.
fn expect_granted(question: Str, wishes: [(Detail, Bool)], evening: Evening) {
  if wishes.first_where(((detail, happens)) => evening.happened(detail) == happens)
      is some((real, _)) {
    expect parse("what if {question}", Scope(evening, Set())) fails AlreadySo { detail: real }
  } else {
    expect (question, settled_changes(question, evening)) == (question, wishes.map(wish => wish.0))
  }
}

fn expect_guesses(questions: [Str]) {
  evening = Evening(7)
  for question in questions {
    expect (question, parse("what if {question}", full_scope(evening))) is (_, some(:guess(_)))
    expect (question, settled(question, evening)) is (_, none)
  }
}

// The way that the game takes the detail to be asked for, if the words settle it.
fn way_taken(question: Str, detail: Detail, evening: Evening) -> Bool? {
  reading = settled(question, evening) catch e {
    return if e is AlreadySo(already) and already.detail == detail {
      evening.happened(detail)
    } else {
      none
    }
  }

  if reading is some(asked) and asked.flipped.has(detail) {
    not evening.happened(detail)
  } else {
    none
  }
}

// The longer words of grammar that the descriptions use.
const grammar = """
  about anybody could from have instead into just never nobody nothing nowhere only than there with
  without
  """

test "each detail goes just the way that it's described" {
  evening = Evening(u64(each(0, 2, 7)))
  for detail in Detail.all {
    expect settled_changes(detail.name, evening) == [detail]
    expect_granted("no {detail.name}", [(detail, false)], evening)
    expect_granted(detail.entry.yes, [(detail, true)], evening)
    expect_granted(detail.entry.no, [(detail, false)], evening)
    for happens in [true, false] {
      expect_granted(prose.clause(evening, detail, happens), [(detail, happens)], evening)
    }
  }
}

test "each of two details goes just the way that it's described" (
  pairs: List<((Detail, Bool), (Detail, Bool))>,
) {
  evening = Evening(7)
  for (first, second) in pairs {
    if first.0 == second.0 { continue }
    clauses = [first, second].map(((detail, happens)) => prose.clause(evening, detail, happens))
    expect_granted(clauses.join(" and "), [first, second].sorted_by(wish => wish.0.fact()), evening)
  }
}

test "everyday questions are settled" {
  evening = Evening(u64(each(0, 7)))
  cases: List<(Str, Detail, Bool)> = [
    ("it had been windy", :wind, true),
    ("there had been a breath of wind", :wind, true),
    ("it hadnt rained", :rain, false),
    ("the rain hadn’t held off", :rain, true),
    ("someone had used tape instead of nails", :tape, true),
    ("they didn't use tape on the garlands", :tape, false),
    ("the extractor had been off", :extractor, true),
    ("the cousins hadn't turned up", :cousins, false),
    ("the door had been left open", :door, true),
    ("the door hadn't been shut", :door, true),
    ("nobody had propped it open", :door, false),
    ("no one had propped the door open", :door, false),
    ("there had been no silver cloche", :cloche, false),
    ("there had been a big floor fan", :fan, true),
    ("there had been a theft", :theft, true),
    ("the lid had been on the urn", :urn, false),
    ("the lid had been off the urn", :urn, true),
    ("the band had taken a break", :band, false),
    ("it hadn't been for the lamp", :lamp, false),
    ("the cloche hadn't been on the dessert", :cloche, false),
    ("the dessert gave off fumes", :fumes, true),
    ("nobody had waved the trolley", :wave, false),
    ("somebody had heard the buzzer", :buzzer, false),
  ]
  for (question, detail, happens) in cases {
    expect_granted(question, [(detail, happens)], evening)
  }
}

test "a word that isn't the detail's own leaves a what-if unsettled" {
  evening = Evening(7)
  stray = each("watered", "almost", "on", "off", "up", "down", "out", "onions", "Odile", "Felix")
  for detail in Detail.all {
    (yes, no) = (prose.clause(evening, detail, true), prose.clause(evening, detail, false))
    if words_of("{yes} {no}").has(stray.lower_ascii()) { continue }
    for wording in ["the {detail.name} had been", yes, no] {
      expect (wording, settled_changes("{wording} {stray}", evening)) == (wording, [])
    }
  }
}

test "a word from one detail's descriptions never changes another that they mention" {
  evening = Evening(7)
  for detail in Detail.all {
    words = Set.of(words_of("{detail.entry.yes} {detail.entry.no}"))
    for other in Detail.all.filter(each => each != detail and words.has(each.name)) {
      for word in words {
        is_shared = "{other.name} {other.entry.yes} {other.entry.no}".contains(word.first_bytes(4))
        if word.size <= 3 or is_shared or grammar.words().has(word) { continue }
        question =
          "the {other.name} {if evening.happened(other) { "hadn't" } else { "had" }} been {word}"
        expect (question, settled_changes(question, evening).has(other)) == (question, false)
      }
    }
  }
}

test "a detail's own words don't always settle it" {
  expect_guesses([
    "oven",
    "Ravi had poured the wine",
    "Ravi hadn't poured the wine",
    "they had poured no wine",
    "the door had been propped shut",
    "there hadn't been no rain",
    "the dessert had been without rum",
    "rain instead",
    "dessert not cloche",
    "the fan had been down",
    "there had been no dining",
    "there had been no brandy",
    "there had been a ladder",
    "it had been in the soup",
    "the cloche had been left on",
    "the urn had been off",
    "the cat had stayed in",
    "the dessert had been served",
    "the band hadn't turned up",
    "it had been locked",
    "lamp but not the door open",
    "lamp but not no cloche",
    "lamp but not wave and it had rained",
  ])
  expect parsed("what if the dessert hadn't been on the trolley") fails Unclear { .. }
}

// No detail is the cancelling itself, though the descriptions of two mention it.
test "a question about cancelling never settles whether the alarm trips" {
  evening = Evening(7)
  for subject in ["I had", "nobody had", "we hadn't", "there had been no one to"] {
    for verb in ["cancel", "cancelled", "canceled", "been cancelling"] {
      for object in ["alarm", "the alarm", "the tripped alarm", "it in thirty seconds"] {
        for question in ["{subject} {verb} {object}", "{object} {subject} {verb}"] {
          expect (question, way_taken(question, :alarm, evening)) is (_, none)
        }
      }
    }
  }
}

test "each of several details is read by itself" {
  evening = Evening(7)
  expect_granted("no lamp and it rained", [(:rain, true), (:lamp, false)], evening)
  expect_granted("rain and no lamp", [(:rain, true), (:lamp, false)], evening)
  expect_granted("no lamp, no cloche", [(:lamp, false), (:cloche, false)], evening)
  expect_granted("lamp, and the door had been shut", [(:door, false), (:lamp, false)], evening)
  expect_granted("door shut and window open", [(:door, false), (:window, true)], evening)
  expect_granted("the heat lamp or the cloche", [(:lamp, false), (:cloche, false)], evening)
  expect_granted(
    "it had rained, the door had been shut, and the window open",
    [(:rain, true), (:door, false), (:window, true)],
    evening,
  )
  expect_granted(
    "the main course escaped theft and no cat",
    [(:cat, false), (:theft, false)],
    evening,
  )
  expect settled("no bass, but not the trolley waved into the middle", evening, [])
    == WhatIf { flipped: [:bass], kept: [:wave] }
}

test "one detail in doubt leaves the whole question unsettled" {
  expect_guesses([
    "lamp and the wine had been watered",
    "the door had been open and the wine had been watered",
    "no lamp or window",
    "lamp, not cloche",
    "there had been rain and wind",
    "the door and the window had been closed",
    "fan and extractor had been off",
    "the extra table and the bass had been stowed",
    "Felix hadn't lent the ladder or opened the window",
  ])
}

test "anything more before the if leaves a question unsettled" {
  expect parsed("what would have happened if the door had been open") fails AlreadySo {
    detail: :door,
  }

  expect parsed("what would have happened with no lamp if the door had been open")
    is some(:guess(_))
}

test "a description that's denied never comes true" {
  evening = Evening(u64(each(0, 2, 7)))
  for detail in Detail.all {
    change = prose.clause(evening, detail, not evening.happened(detail))
    for denial in ["not", "never", "it wasn't so that", "it hadnt been that"] {
      expect (change, settled_changes("{denial} {change}", evening)) == (change, [])
    }
  }
}

// Each frame has a denial that says nothing against "the NAME had been WORD".
test "a denial of something else never reverses a question" {
  evening = Evening(7)
  frames = [
    "the NAME had instead been WORD",
    "instead the NAME had been WORD",
    "the NAME had been WORD instead",
    "the NAME that wasn't WORD had been WORD",
    "the NAME nobody had WORD was WORD",
    "without DOER the NAME had been WORD",
    "instead of DOER the NAME had been WORD",
  ]
  for detail in Detail.all {
    doer = evening.doer(detail)?.title else "it"
    for word in Set.of(words_of("{detail.entry.yes} {detail.entry.no}")) {
      if word.size <= 3 or grammar.words().has(word) { continue }
      way = way_taken("the {detail.name} had been {word}", detail, evening) else continue
      for frame in frames {
        question = frame.replace("NAME", detail.name).replace("WORD", word).replace("DOER", doer)
        expect (question, way_taken(question, detail, evening)) != (question, not way)
      }
    }
  }
}

// Evening 7's door really was open, so each frame asks for a change, and denies X along with it.
test "an act that shares a denial with another phrase is never taken to happen" {
  evening = Evening(7)
  frame = each(
    "the door hadn't been open or X",
    "the door wasn't open or X",
    "Marta had not propped the door open or X",
    "nobody had propped the door open, or X",
    "X and the open door hadn't been there",
  )
  for act in all_acts().filter(detail => detail != :door) {
    doer = evening.doer(act) else panic("an act has a doer")
    words = words_of(act.entry.yes)
    var phrases: List<Text> = [act.name, act.entry.yes, prose.clause(evening, act, true)]
    if frame.ends_with("X") { phrases.push("had {act.entry.yes}") }
    for word in [words[0], words[words.size - 1]] {
      phrases.append(["the {act.name} {word}", "{doer.title}'s {word} {act.name}"])
    }

    for phrase in phrases {
      question = frame.replace("X", phrase)
      expect (question, way_taken(question, act, evening)) != (question, true)
    }
  }
}

test "a phrase with its own verb or its own denial shares neither" {
  evening = Evening(7)
  wishes = [(Detail.door, false), (Detail.window, true)]
  expect_granted("the door hadn't been open and the window had been opened", wishes, evening)
  expect_granted("Felix had opened the window, or Marta hadn't propped the door", wishes, evening)
  expect_granted("no door and Felix opened the window", wishes, evening)
  for question in ["lamp and the door hadn't been open", "the door wasn't open and no lamp"] {
    expect_granted(question, [(:door, false), (:lamp, false)], evening)
  }
}
