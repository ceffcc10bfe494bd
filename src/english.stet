// The little English that the game knows: its words of grammar, and how to drop a word's ending.
//
// Words are compared in two ways. A guess only counts shared keywords, so it can skip any common
// word. To settle a detail, every one of a phrase's meaningful roots has to be that detail's. So
// words such as "off" are kept, and more endings are dropped.
import ./staff { Person }
import ./tokenizer { words_of }

// The "t" is what "hadn't" ends with, once it's split into words.
pub const denials: Set<Text> = Set.of(words_of("""
  no not t never nobody noone none nothing nowhere neither nor without instead cannot arent couldnt
  didnt doesnt dont hadnt hasnt havent isnt wasnt werent wouldnt
  """))

pub fn has_denial(words: [Text]) -> Bool { words.any(word => denials.has(word)) }

pub const auxiliaries: Set<Text> = Set.of(words_of("""
  are aren arent could couldn couldnt d did didn didnt does doesn doesnt don dont had hadn hadnt has
  hasn hasnt haven havent is isn isnt was wasn wasnt were weren werent would wouldn wouldnt
  """))

pub const pronouns: Set<Text> =
  Set.of(words_of("anybody anyone he i it she somebody someone there they we you"))

pub const clause_words: Set<Text> =
  auxiliaries.union(pronouns).union(Set.of(words_of("be been do have ve")))

pub const particles: Set<Text> = Set.of(words_of("on off up down"))

pub fn keywords_of(words: [Text]) -> Set<Text> {
  Set.of(words.filter(word => not too_common_to_guess_by.has(word)).map(word => uninflected(word)))
}

pub const too_common_to_guess_by: Set<Text> = Set.of(words_of("""
  , a about an any as at be been by could d did didn do down either for from had hadn have in into is it
  its just left never no not of off on one only out pair s so t than that the there to too up was wasn
  were weren with without
  """))

// The roots of the words that carry meaning, apart from denials.
pub fn meaningful_roots(words: [Text]) -> Set<Text> {
  var roots = Set<Text>()
  for index, word in words {
    is_no_one = word == "one" and words[..index] is [.., "no"]
    if not (grammar_words.has(word) or denials.has(word) or is_no_one) { roots.add(root(word)) }
  }

  roots
}

// These can't tell one detail or one way from another, as "off" and "left" can.
const grammar_words: Set<Text> = clause_words.union(Set.of(words_of("""
  , a about an any anything as at being by ever for from her him his in into its just my of only our s
  so some than that the their them these this those to with
  """)))

// Drops just enough to match "prop" with "propped", and "oven" with "ovens".
pub fn uninflected(word: Str) -> Text {
  var bare = "{word}"
  for ending in ["ing", "ed", "s", "e"] {
    if bare.strip_suffix(ending) is some(rest) and rest.size >= 3 { bare = "{rest}" }
  }

  if bare.size > 3 and bare[bare.size - 1] == bare[bare.size - 2] { _ = bare.pop() }
  bare
}

// Also drops the endings that make one word from another, to match "rainy" with "rain".
pub fn root(word: Str) -> Text {
  if Person.from_name(word) is not none { return word }
  bare = match word {
    "used" | "using" => return "use"
    "tied" | "tying" => return "tie"
    "dine" | "dined" | "dining" => return "dine"
    "lying" => return "lie"
    "goes" | "going" => return "go"
    else => uninflected(word)
  }

  for ending in ["ily", "ly", "y", "ier", "i", "en", "est", "er", "é"] {
    rest = bare.strip_suffix(ending) else continue

    // A crater isn't a crate, and dinner isn't a din.
    if rest.size >= 3 and bare is not "crater" | "diner" | "dinner" { return uninflected(rest) }
  }

  bare
}
