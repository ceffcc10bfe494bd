// Works out which detail the player means.
import ./details { Detail }
import ./scope { Scope }
import ./tokenizer { words_of }

// By itself, "again" repeats a question, and isn't about the soup that "had to be made again".
pub fn unless_only_again(words: [Text]) -> List<Text> {
  if stems_of(words).keys() == ["again"] { [] } else { words }
}

// The words fit no detail, or fit `candidates` too loosely or too equally to choose.
pub data Unclear { candidates: List<Detail> }

// Finds the detail that the words describe best. One that the player hasn't heard of takes a
// closer match, and is never offered as a choice, which would give it away. One stray word isn't
// enough to go on, unless it's all that the player said.
pub fn detail_in(words: [Text], scope: Scope, is_whole: Bool = true) -> Detail {
  stems = stems_of(words)
  scores = Detail.all.map(detail => {
    score = likeness(stems, detail)
    if not scope.known.has(detail) {
      return if score >= 2 { score } else { 0 }
    }

    if scope.doer(detail) is some(doer) and words.has(doer.name) { score + 1 } else { score }
  })

  top = scores.max() else panic("there are details")
  best = Detail.all.filter(detail => top > 0 and scores[detail.fact()] == top)
  if top < 2 and not (is_whole and stems.size == 1) { fail Unclear { candidates: best } }
  if best is [only] { return only }

  candidates = best.filter(detail => scope.known.has(detail) or stems.has(stem(detail.name)))
  [only] = candidates else fail Unclear { candidates }
  only
}

// Splits the words into a phrase for each detail.
pub fn phrases_in(words: [Text]) -> List<[Text]> {
  // In a sentence, a comma seldom begins another detail.
  is_plain_list = words.all(
    word => word is "and" | "or" or filler.has(word) or Detail.from_name(word) is not none
  )
  phrases = words
    .split_where(word => word is "and" | "or" or (is_plain_list and word == ","))
    .filter(phrase => not phrase.is_empty())
  if phrases.is_empty() { fail Unclear { candidates: [] } }
  phrases
}

// The "t" is what "hadn't" ends with, once it's split into words.
pub const denials: Set<Text> = Set.of(words_of("""
  no not t never nobody noone none nothing nowhere neither nor without instead cannot arent couldnt
  didnt doesnt dont hadnt hasnt havent isnt wasnt werent wouldnt
  """))

const exceptions: List<Str> = [
  "but", "except", "excepting", "excepted", "exception", "exclude", "excluding", "excluded",
  "apart", "aside", "besides", "barring", "minus", "save", "unless", "rather than", "other than",
  "opposed to", "leave out", "spare the", "keep", "ignore", "ignoring", "omit", "skip", "excuse",
  "forgive", "let", "innocent", "blameless",
]

pub fn denies_or_excepts(words: [Text]) -> Bool {
  // Playing on "without a break" is itself an act.
  text = " {words.join(" ")} ".replace(" without a break ", " ")
  text.words().any(word => denials.has(word))
    or exceptions.any(exception => text.contains(" {exception} "))
}

// A detail's name counts for two, and each other word of its description for one.
fn likeness(stems: Set<Text>, detail: Detail) -> Int {
  name = stem(detail.name)
  others = descriptions[detail.fact()].count(word => word != name and stems.has(word))
  if stems.has(name) { others + 2 } else { others }
}

const descriptions: List<Set<Text>> =
  Detail.all.map(detail => { stems_of(words_of("{detail.entry.yes} {detail.entry.no}")) })

const filler: Set<Text> = Set.of(words_of("""
  , a about an any as at be been by could d did didn do down either for from had hadn have in into is it
  its just left never no not of off on one only out pair s so t than that the there to too up was wasn
  were weren with without
  """))

fn stems_of(words: [Text]) -> Set<Text> {
  Set.of(words.filter(word => not filler.has(word)).map(word => stem(word)))
}

// Just enough to match "prop" with "propped", and "oven" with "ovens".
pub fn stem(word: Str) -> Text {
  var root = "{word}"
  for ending in ["ing", "ed", "s", "e"] {
    if root.strip_suffix(ending) is some(rest) and rest.size >= 3 { root = "{rest}" }
  }

  if root.size > 3 and root[root.size - 1] == root[root.size - 2] { _ = root.pop() }
  root
}
