// Tells what the words of a what-if settle from what's only a guess at them.
import ./details { Detail }
import ./evening { Evening }
import ./naming { denials, words_of }
import ./staff { Person }

// What one phrase is about. The detail is only a best guess unless the words settle it.
pub data Mention { detail: Detail, is_settled: Bool }

// Fails with `naming.Unclear` if a phrase has no best guess.
pub fn mentions_in(words: [Text], evening: Evening, known: Set<Detail>) -> List<Mention> {
  phrases = naming.phrases_in(words)
  phrases.map(phrase => identify(phrase, evening, known, is_whole: phrase.size == words.size))
}

fn identify(phrase: [Text], evening: Evening, known: Set<Detail>, is_whole: Bool) -> Mention {
  roots = roots_of(phrase)
  if roots.keys() is [only] and names.get(only) is some(detail) {
    return Mention { detail, is_settled: true }
  }

  if owners(roots, evening) is [detail] {
    // It may be by chance that only one detail has the words, as only [kirsch] has all of "the
    // dessert on the trolley". So without its name, it takes two that aren't names themselves.
    clues = roots.difference(particles).filter(word => not names.has(word))
    is_settled = roots.has(root(detail.name)) or clues.size >= 2
    if is_settled or (clues.size == 1 and roots.any(word => names.has(word))) {
      return Mention { detail, is_settled }
    }
  }

  Mention { detail: naming.detail_in(phrase, evening, known, is_whole), is_settled: false }
}

// The details that every one of the roots could have come from.
fn owners(roots: Set<Text>, evening: Evening) -> List<Detail> {
  Detail.all.filter(detail => {
    roots.all(word => vocabularies[detail.fact()].has(word) or evening.doer(detail)?.name == word)
  })
}

const names: Map<Text, Detail> = Map.of(Detail.all, detail => (root(detail.name), detail))

const vocabularies: List<Set<Text>> = Detail.all.map(detail => {
  roots_of(words_of("{detail.name} {detail.entry.yes} {detail.entry.no}"))
})

// Unlike the filler that a guess skips, these can't tell one detail or one way from another.
const small_words: Set<Text> = Set.of(words_of("""
  , a about an any anybody anyone anything are aren as at be been being by could couldn d did didn do
  does doesn don ever for from had hadn has hasn have haven he her him his i in into is isn it its just
  my of only our s she so some somebody someone than that the their them there these they this those
  to ve was wasn we were weren with would wouldn you
  """))

const particles: Set<Text> = Set.of(words_of("on off up down"))

// The roots of the words that carry meaning, apart from denials.
fn roots_of(words: [Text]) -> Set<Text> {
  Set.of(
    words
      .filter(word => not small_words.has(word) and not denials.has(word))
      .map(word => root(word))
  )
}

// A word without its ending. This goes further than `naming.stem`, to match "rainy" with "rain".
fn root(word: Str) -> Text {
  if Person.from_name(word) is not none { return word }
  stem = match word {
    "used" | "using" => return "use"
    "tied" | "tying" => return "tie"
    "lying" => return "lie"
    "goes" | "going" => return "go"
    else => naming.stem(word)
  }

  for ending in ["ily", "ly", "y", "ier", "i", "en", "est", "er", "é"] {
    rest = stem.strip_suffix(ending) else continue

    // A crater isn't a crate, and dinner isn't a din.
    if rest.size >= 3 and stem is not "crater" | "diner" | "dinner" { return naming.stem(rest) }
  }

  stem
}
