// Guesses which detail some words mean, by counting keywords. That gives the subject of an ask, and
// the detail to read back where settling.stet can't be sure. It never says which way a detail goes.
import ./details { Detail }
import ./english { keywords_of, too_common_to_guess_by, uninflected }
import ./scope { Scope }
import ./tokenizer { words_of }

// By itself, "again" repeats a question, and isn't about the soup that "had to be made again".
pub fn unless_only_again(words: [Text]) -> List<Text> {
  if keywords_of(words).keys() == ["again"] { [] } else { words }
}

// The words fit no detail, or fit `candidates` too loosely or too equally to choose.
pub data Unclear { candidates: List<Detail> }

// Finds the detail that the words describe best. One that the player hasn't heard of takes a
// closer match, and is only offered as a choice if the words have its name, so as not to give it
// away. One stray word isn't enough to go on, unless it's all that the player said.
pub fn best_match(words: [Text], scope: Scope, is_whole: Bool = true) -> Detail {
  keywords = keywords_of(words)
  scores = Detail.all.map(detail => {
    score = likeness(keywords, detail)
    if not scope.known.has(detail) {
      return if score >= 2 { score } else { 0 }
    }

    if scope.doer(detail) is some(doer) and words.has(doer.name) { score + 1 } else { score }
  })

  top = scores.max() else panic("there are details")
  best = Detail.all.filter(detail => top > 0 and scores[detail.fact()] == top)
  if top < 2 and not (is_whole and keywords.size == 1) { fail Unclear { candidates: best } }
  if best is [only] { return only }

  candidates =
    best.filter(detail => scope.known.has(detail) or keywords.has(uninflected(detail.name)))
  [only] = candidates else fail Unclear { candidates }
  only
}

// Commas split too, but only among bare names.
pub fn split_at_and_or(words: [Text]) -> List<[Text]> {
  // In a sentence, a comma seldom begins another detail.
  is_plain_list = words.all(word => {
    word is "and" | "or" or too_common_to_guess_by.has(word) or Detail.from_name(word) is not none
  })

  phrases = words
    .split_where(word => word is "and" | "or" or (is_plain_list and word == ","))
    .filter(phrase => not phrase.is_empty())
  if phrases.is_empty() { fail Unclear { candidates: [] } }
  phrases
}

// A detail's name counts for two, and each other word of its description for one.
fn likeness(keywords: Set<Text>, detail: Detail) -> Int {
  name = uninflected(detail.name)
  others = description_keywords[detail.fact()].count(word => word != name and keywords.has(word))
  if keywords.has(name) { others + 2 } else { others }
}

const description_keywords: List<Set<Text>> = Detail.all.map(detail => {
  keywords_of(words_of("{detail.entry.yes} {detail.entry.no}"))
})
