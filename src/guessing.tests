import ./evening { Evening }
import ./helpers { say, well_informed }

fn named(phrase: Str, known: [Detail] = Detail.all) -> List<Detail> {
  (words, evening) = (words_of(phrase), Evening(1))
  guesses = split_at_and_or(words).map(part => {
    best_match(part, Scope(evening, Set.of(known)), is_whole: part.size == words.size)
  })

  Detail.all.filter(detail => guesses.has(detail))
}

test "a detail answers to its name and to both of its descriptions" {
  detail = each(Detail.all)
  expect named(detail.name, []) == [detail]
  expect named(detail.entry.yes) == [detail]
  expect named(detail.entry.no) == [detail]
}

test "a sentence names one detail, though it mentions others" {
  expect named("the dessert had had no rum in it") == [:rum]
  expect named("the heat lamp had been off") == [:lamp]
  expect named("nobody had thought to prop it open") == [:door]
  expect named("the band's amplifier was quieter") == [:amplifier]
}

test "several details are joined by and, or, or commas" {
  expect named("the fan had been off and the door shut") == [:door, :fan]
  expect named("fan, door, or window") == [:door, :window, :fan]
  expect named("fan and fan") == [:fan]
}

test "a doer's name picks out what they're known to have done" {
  expect named("Odile", [:sauce, :rain, :rounds]) == [:sauce]
  expect named("Odile", [:rain]) fails Unclear { candidates: [] }
}

test "unclear words offer only details that the player knows or typed" {
  expect named("the panel", [:palm, :coats, :rain]) fails Unclear { candidates: [:palm, :coats] }
  expect named("the panel", [:rain]) fails Unclear { candidates: [] }
  expect named("door window", [:door]) fails Unclear { candidates: [:door, :window] }
  expect named(each("", "and", "the moon was blue")) fails Unclear { candidates: [] }
}

test "a stray word never names a detail" {
  expect named("the door was shut and locked") fails Unclear { candidates: [:kirsch] }
  expect named("Odile had sung an aria", [:sauce]) fails Unclear { candidates: [:sauce] }
  expect named("the onions") == [:door]
}

test "words that fit several details get a choice, and change nothing" {
  var game = well_informed()
  _ = say(edit game, "blame door")
  before = game
  expect say(edit game, "{each("blame", "withdraw", "what if", "ask Marta about")} door window")
    == "Do you mean [door] or [window]? Ask again with the word in brackets."
  expect game == before
}
