// Works out which person or detail the player means.
import ./details { Detail }
import ./scope { Scope }
import ./staff { Person }

const marks = ascii_set_where(c => not (c.is_letter() or c.is_digit() or c == ','))

// Signs that come between two names, and what each stands for.
const joiners: List<(Str, Str)> = [
  ("&", "and"),
  ("+", "and"),
  ("/", "or"),
  (";", ","),
  ("] [", "] , ["),
  ("][", "] , ["),
  ("] the [", "] , the ["),
]

const outer_marks = ascii_set(" \t&+/;")

// Splits a line into lower-case words and single marks, such as brackets. A comma counts as a word,
// and so does what each of `joiners` stands for.
pub fn tokens_of(line: Str) -> List<Text> {
  var plain = line.trim_chars(outer_marks).lower_ascii().replace("’", "'").words().list().join(" ")
  for (sign, meaning) in joiners { plain = plain.replace(sign, " {meaning} ") }

  var tokens = List<Text>(), start = 0
  for at, byte in plain.bytes {
    if byte != ',' and not marks.has(byte) { continue }
    if start < at { tokens.push(plain[start..at]) }
    if byte != ' ' { tokens.push(plain[at..at + 1]) }
    start = at + 1
  }

  if start < plain.size { tokens.push(plain[start..]) }
  tokens
}

pub fn is_mark(token: Str) -> Bool { token.size == 1 and marks.has(token[0]) }

// The words among the tokens. Everyone goes by their name here, so that nothing that reads these
// can treat "the porter" or "Marta the porter" differently from "Marta".
pub fn words_in(tokens: [Text]) -> List<Text> {
  var typed = tokens.filter(token => not is_mark(token))
  if not typed.any(word => job_words.has(word)) { return typed }

  var words = List<Text>(), at = 0
  while at < typed.size {
    if calls.first_where(each => typed[at..].first_items(each.words.size) == each.words)
        is some(call) {
      // The name is read again, since more of the job may follow it.
      at += call.words.size - 1
      typed[at] = call.person.name
    } else {
      words.push(typed[at])
      at += 1
    }
  }

  words
}

pub fn words_of(line: Str) -> List<Text> { words_in(tokens_of(line)) }

// A way to call someone that has their job in it.
data Call { person: Person, words: List<Text> }

// The longest come first. Beside a name, "chef" or "waiter" is enough.
const calls: List<Call> = Person.all
  .flat_map(person => {
    (name, job, trade) = (person.name, person.job, person.job.cut(' ').1 else person.job)
    ["", "the", "a", "our", "my"]
      .flat_map(the => [
        "{the} {job}",
        "{the} {job} {name}",
        "{the} {job} , {name}",
        "{the} {trade} {name}",
        "{name} {the} {job}",
        "{name} , {the} {job}",
        "{name} {the} {trade}",
        "{name} , {the} {trade}",
      ])
      .map(call => Call { person, words: call.words().map(word => "{word}") })
  })
  .sorted_by(call => -call.words.size)

const job_words: Set<Text> =
  Set.of(Person.all.flat_map(person => person.job.words().map(word => "{word}")))

// Finds the first member of staff who's mentioned, by name or by the words of their job in any
// order, and how many words that took.
pub fn person_in(words: [Text]) -> (Person, Size)? {
  var seen = Set<Text>()
  for at, word in words {
    seen.add(word)
    found = Person.all.first_where(person => {
      person.name == word or person.job.words().all(part => seen.has(part))
    })

    if found is some(person) { return (person, at + 1) }
  }

  none
}

// By itself, "again" repeats a question, and isn't about the soup that "had to be made again".
pub fn unless_only_again(words: [Text]) -> List<Text> {
  if stems_of(words).keys() == ["again"] { [] } else { words }
}

// The words fit no detail, or fit `candidates` too loosely or too equally to choose.
pub data Unclear { candidates: List<Detail> }

// Finds the detail that the words describe best. One that the player hasn't heard of takes a
// closer match, and is never offered as a choice, which would give it away. One stray word isn't
// enough to go on, unless it's all that the player said.
pub fn detail_in(words: [Text], scope: Scope, is_whole: Bool = true) -> Detail {
  stems = stems_of(words)
  scores = Detail.all.map(detail => {
    score = likeness(stems, detail)
    if not scope.known.has(detail) {
      return if score >= 2 { score } else { 0 }
    }

    if scope.doer(detail) is some(doer) and words.has(doer.name) { score + 1 } else { score }
  })

  top = scores.max() else panic("there are details")
  best = Detail.all.filter(detail => top > 0 and scores[detail.fact()] == top)
  if top < 2 and not (is_whole and stems.size == 1) { fail Unclear { candidates: best } }
  if best is [only] { return only }

  candidates = best.filter(detail => scope.known.has(detail) or stems.has(stem(detail.name)))
  [only] = candidates else fail Unclear { candidates }
  only
}

// Splits the words into a phrase for each detail.
pub fn phrases_in(words: [Text]) -> List<[Text]> {
  // In a sentence, a comma seldom begins another detail.
  is_plain_list = words.all(
    word => word is "and" | "or" or filler.has(word) or Detail.from_name(word) is not none
  )
  phrases = words
    .split_where(word => word is "and" | "or" or (is_plain_list and word == ","))
    .filter(phrase => not phrase.is_empty())
  if phrases.is_empty() { fail Unclear { candidates: [] } }
  phrases
}

// The "t" is what "hadn't" ends with, once it's split into words.
pub const denials: Set<Text> = Set.of(words_of("""
  no not t never nobody noone none nothing nowhere neither nor without instead cannot arent couldnt
  didnt doesnt dont hadnt hasnt havent isnt wasnt werent wouldnt
  """))

const exceptions: List<Str> = [
  "but", "except", "excepting", "excepted", "exception", "exclude", "excluding", "excluded",
  "apart", "aside", "besides", "barring", "minus", "save", "unless", "rather than", "other than",
  "opposed to", "leave out", "spare the", "keep", "ignore", "ignoring", "omit", "skip", "excuse",
  "forgive", "let", "innocent", "blameless",
]

pub fn denies_or_excepts(words: [Text]) -> Bool {
  // Playing on "without a break" is itself an act.
  text = " {words.join(" ")} ".replace(" without a break ", " ")
  text.words().any(word => denials.has(word))
    or exceptions.any(exception => text.contains(" {exception} "))
}

// A detail's name counts for two, and each other word of its description for one.
fn likeness(stems: Set<Text>, detail: Detail) -> Int {
  name = stem(detail.name)
  others = descriptions[detail.fact()].count(word => word != name and stems.has(word))
  if stems.has(name) { others + 2 } else { others }
}

const descriptions: List<Set<Text>> =
  Detail.all.map(detail => { stems_of(words_of("{detail.entry.yes} {detail.entry.no}")) })

const filler: Set<Text> = Set.of(words_of("""
  , a about an any as at be been by could d did didn do down either for from had hadn have in into is it
  its just left never no not of off on one only out pair s so t than that the there to too up was wasn
  were weren with without
  """))

fn stems_of(words: [Text]) -> Set<Text> {
  Set.of(words.filter(word => not filler.has(word)).map(word => stem(word)))
}

// Just enough to match "prop" with "propped", and "oven" with "ovens".
pub fn stem(word: Str) -> Text {
  var root = "{word}"
  for ending in ["ing", "ed", "s", "e"] {
    if root.strip_suffix(ending) is some(rest) and rest.size >= 3 { root = "{rest}" }
  }

  if root.size > 3 and root[root.size - 1] == root[root.size - 2] { _ = root.pop() }
  root
}
