// Reads the words of a what-if, a blame or a withdraw, and says whether they're settled: that is,
// whether they can only mean one detail, going one way. If not, guessing.stet picks the detail.
//
// Settled words never run a story, which takes a list of names or a yes. They matter in two places:
// - A settled what-if that asks for what was already so gets "In fact, …", and no read-back.
// - A blame or a withdraw isn't read back, so it's only carried out if each act is settled.
import ./details { Detail }
import ./english {
  auxiliaries, clause_words, denials, has_denial, meaningful_roots, particles, pronouns, root,
}
import ./guessing { Unclear }
import ./scope { Scope }
import ./staff { Person }
import ./tokenizer { words_of }

// What one phrase asks of a detail. Unless the words settle both the detail and its way, `happens`
// is none, and the detail is a best guess.
pub data Wish { detail: Detail, happens: Bool? }

// Reads the words before any "but not". Fails with `Unclear` if a phrase has no best guess.
pub fn changes_in(words: [Text], scope: Scope) -> List<Wish> {
  is_only_names =
    words.all(word => word is "and" | "or" | "," | "the" or Detail.from_name(word) is not none)
  phrases = phrase_per_detail(words, scope)
  name_count = if is_only_names { phrases.size } else { count_leading_names(phrases) }
  has_denied_verb = phrases.any(phrase => denies_a_verb(phrase))

  var wishes = List<Wish>(), follows_denial = false
  for index, phrase in phrases {
    Mention { detail, is_settled } = identify(phrase, scope, phrase.size == words.size)
    happens: Bool? = if not is_settled {
      none
    } else if index < name_count {
      // In "rain and the lamp hadn't been there", the denial may reach the rain.
      if has_denied_verb and not scope.happened(detail) { none } else { not scope.happened(detail) }
    } else if phrases.size == 1 or stands_alone(phrase, detail, follows_denial, has_denied_verb) {
      way_of(phrase, detail)
    } else {
      none
    }

    wishes.push(Wish { detail, happens })
    if has_denial(phrase) { follows_denial = true }
  }

  wishes
}

// Reads the words after a "but not", in the same way.
pub fn keeps_in(words: [Text], scope: Scope) -> List<Wish> {
  var wishes = List<Wish>()
  for index, said in phrase_per_detail(words, scope) {
    phrase = if index > 0 and said is ["not", ..] { said[1..] } else { said }
    Mention { detail, is_settled } = identify(phrase, scope, phrase.size == words.size)
    real = scope.happened(detail)

    // "But not the door open" doesn't ask to keep an open door. And in "but not wave, and it had
    // rained", the "not" may not reach the rain.
    is_doubtful =
      has_denial(phrase) or (way_of(phrase, detail) is some(way) and (way == real or index > 0))
    wishes.push(Wish { detail, happens: if is_settled and not is_doubtful { real } else { none } })
  }

  wishes
}

// Reads the acts of a blame or a withdraw, in the order of time. Fails with `Unclear` unless the
// words settle each one.
pub fn acts_in(words: [Text], scope: Scope) -> List<Detail> {
  claim if succeeds { details.are_in_order(result) }

  said = words.filter(word => word is not "either" | "pair" | "both" | "report")
  var named = Set<Detail>()
  for phrase in phrase_per_detail(said, scope) {
    Mention { detail, is_settled } = identify(phrase, scope, phrase.size == said.size)
    if not is_settled or way_of(phrase, detail) == false {
      // Offering one that the player hasn't heard of would give it away.
      fail Unclear { candidates: if scope.known.has(detail) { [detail] } else { [] } }
    }

    named.add(detail)
  }

  proof details.all_are_in_order()
  proof details.filter_keeps_order(Detail.all, detail => named.has(detail))
  Detail.all.filter(detail => named.has(detail))
}

// Every detail that the clause names, or that one of its phrases describes best, however unclear
// the rest is. A name doesn't count if it's only a word of that description, as in "the heat lamp".
pub fn all_mentioned_in(clause: [Text], scope: Scope) -> List<Detail> {
  phrases = phrase_per_detail(clause, scope) catch Unclear(_) { return [] }
  var found = List<Detail>()
  for phrase in phrases {
    named = phrase.filter_map(word => Detail.from_name(word))
    said = without_stray_doer(phrase, scope)
    mention = identify(said, scope, phrase.size == clause.size) catch Unclear(_) {
      found.extend(named)
      continue
    }

    found.push(mention.detail)
    found.extend(named.filter(other => not leanings[mention.detail.fact()].has(root(other.name))))
  }

  found
}

// The details whose names are anywhere between brackets, with any ending.
pub fn bracketed_in(tokens: [Text]) -> List<Detail> {
  tokens.split_where(token => token == "[")[1..].flat_map(rest => {
    rest[..rest.find("]") else rest.size].filter_map(token => names.get(root(token)))
  })
}

// An act that's out of scope has no doer, but "Benno covering the dessert" still describes it.
fn without_stray_doer(phrase: [Text], scope: Scope) -> List<Text> {
  rest = phrase.filter(word => Person.from_name(word) is none)
  is_stray = owners(meaningful_roots(phrase), scope).is_empty()
    and owners(meaningful_roots(rest), scope).size == 1
  if is_stray { rest } else { phrase }
}

// A comma in a sentence also begins a phrase, if the words around it belong to different details.
fn phrase_per_detail(words: [Text], scope: Scope) -> List<[Text]> {
  var phrases = List<[Text]>()
  for phrase in guessing.split_at_and_or(words) {
    pieces = phrase.split_where(word => word == ",").filter(piece => not piece.is_empty())
    is_list = pieces.size > 1
      and owners(meaningful_roots(phrase), scope).is_empty()
      and pieces.all(piece => {
        roots = meaningful_roots(piece)
        roots.any(word => names.has(word)) or owners(roots, scope).size == 1
      })

    if is_list or pieces.size == 1 { phrases.append(pieces) } else { phrases.push(phrase) }
  }

  phrases
}

// How many bare names begin the question, as in "lamp and the door had been shut". Each goes the
// other way. But those in "fan and extractor had been off" are the subject of what follows.
fn count_leading_names(phrases: [[Text]]) -> Int {
  for count, phrase in phrases {
    if phrase is [name] and Detail.from_name(name) is not none { continue }
    return if is_article(phrase[0]) or is_clause(phrase[..1]) { count } else { 0 }
  }

  phrases.size
}

// Whether one of several phrases means what it would alone, with no verb or denial from another.
fn stands_alone(
  phrase: [Text],
  detail: Detail,
  follows_denial: Bool,
  has_denied_verb: Bool,
) -> Bool {
  // "Lamp, not cloche" may be meant to leave the cloche alone.
  if phrase[0] is "not" | "instead" and not is_description(phrase) { return false }
  if has_denial(phrase.first_items(2)) or has_own_verb(phrase) { return true }

  // In "the door hadn't been propped or the window opened", the denial reaches the window.
  if has_denied_verb { return false }

  // So it may in "nobody lent the ladder and opened the window", where the subject is shared.
  has_subject = is_article(phrase[0])
    or is_subject(phrase, 0)
    or (is_description(phrase) and not detail.is_act())
  if follows_denial and not has_subject { return false }
  if is_description(phrase) or is_clause(phrase) { return true }

  // In "the extra table and the bass had been stowed", the table is only a subject.
  is_noun = root(phrase[phrase.size - 1]) == root(detail.name)
    and not phrase[1..].any(word => is_article(word))
  not is_noun
}

// Whether the phrase has a verb such as "hadn't been", which another phrase could borrow. One of
// the game's own descriptions is complete as it is.
fn denies_a_verb(phrase: [Text]) -> Bool {
  has_denial(phrase) and phrase.any(word => auxiliaries.has(word)) and not is_description(phrase)
}

// Whether the phrase begins with a subject and its own verb, as "the window had been opened" does.
fn has_own_verb(phrase: [Text]) -> Bool {
  before_comma(phrase).find_where(word => auxiliaries.has(word)) is some(at) and at > 0
}

// Whether the word at that place is a pronoun or a person. In "Ravi's wine", Ravi only owns it.
fn is_subject(phrase: [Text], at: Size) -> Bool {
  pronouns.has(phrase[at])
    or (Person.from_name(phrase[at]) is not none and phrase[at + 1..] is not ["s", ..])
}

fn is_description(phrase: [Text]) -> Bool { exact_descriptions.has(phrase.join(" ")) }

const exact_descriptions: Set<Text> = Set.of(Detail.all.flat_map(detail => {
  [detail.entry.yes, detail.entry.no].map(description => words_of(description).join(" "))
}))

fn is_article(word: Str) -> Bool { word is "the" | "a" | "an" }

// The detail that a phrase is about, which is only a best guess unless the words settle it.
data Mention { detail: Detail, is_settled: Bool }

fn identify(phrase: [Text], scope: Scope, is_whole: Bool) -> Mention {
  roots = meaningful_roots(phrase)
  if roots.keys() is [only] and names.get(only) is some(detail) {
    return Mention { detail, is_settled: true }
  }

  if owners(roots, scope) is [detail] {
    // It may be by chance that only one detail has the words, as only [kirsch] has all of "the
    // dessert on the trolley". So without its name, it takes two that aren't names themselves.
    clues = roots.difference(particles).filter(word => not names.has(word))
    is_settled =
      (roots.has(root(detail.name)) or clues.size >= 2) and not lists_another(phrase, detail)
    if is_settled or (clues.size == 1 and roots.any(word => names.has(word))) {
      return Mention { detail, is_settled }
    }
  }

  Mention { detail: guessing.best_match(phrase, scope, is_whole), is_settled: false }
}

// Whether commas set another detail's name apart, as in "kirsch, the long splash".
fn lists_another(phrase: [Text], detail: Detail) -> Bool {
  phrase.split_where(word => word == ",").any(piece => {
    meaningful_roots(piece).keys().filter(word => Person.from_name(word) is none) is [only]
      and names.get(only) is some(other)
      and other != detail
  })
}

// The details that every one of the roots could have come from.
fn owners(roots: Set<Text>, scope: Scope) -> List<Detail> {
  Detail.all.filter(detail => {
    roots.all(word => leanings[detail.fact()].has(word) or scope.doer(detail)?.name == word)
  })
}

const names: Map<Text, Detail> = Map.of(Detail.all, detail => (root(detail.name), detail))

// Whether the phrase asks for the detail to happen. All of its words that lean have to agree.
fn way_of(phrase: [Text], detail: Detail) -> Bool? {
  denial_count = phrase.count(word => denials.has(word))
  if denial_count > 1 or has_stray_denial(phrase) { return none }

  // "Dessert not cloche" sets one name against another, though both words are the cloche's.
  if phrase.find("not") is some(at)
      and at > 0
      and phrase.all(word => word is "not" | "the" or names.has(root(word))) {
    return none
  }

  quirks = detail.entry.quirks
  if quirks.beside_the_point is some(word)
      and has_root_of(phrase, word)
      and not is_description(phrase) {
    return none
  }

  is_by_name = is_just_its_name(phrase, detail)
  if is_by_name and not name_means_happening(phrase, detail) { return none }

  skips_particles = quirks.particle_partner is some(partner) and not has_root_of(phrase, partner)
  var ways = Set<Bool>(), is_denial_read = denial_count == 0
  for term in terms_of(phrase) {
    leaning = if is_by_name { 1 } else { leanings[detail.fact()].get(term.root) else continue }
    if leaning == 0 or vague_words.has(term.root) { continue }
    if skips_particles and particles.has(term.root) { continue }
    ways.add((leaning > 0) != term.is_denied)
    if term.is_denied { is_denial_read = true }
  }

  if is_denial_read and ways.keys() is [way] { way } else { none }
}

fn has_root_of(phrase: [Text], word: Str) -> Bool { meaningful_roots(phrase).has(root(word)) }

// Whether the phrase's denial may not cover the rest of its clause. A bare "instead" denies
// nothing, and in "the window that wasn't open had been open", the denial stops at "had".
fn has_stray_denial(phrase: [Text]) -> Bool {
  at = phrase.find_where(word => denials.has(word)) else return false
  rest = before_comma(phrase[at + 1..])
  if phrase[at] == "instead" and rest is not ["of", ..] { return true }

  // A subject such as "nobody" does cover the verb after it, and so does the "t" of "hadn't had".
  if at == 0 and phrase[at] is not "without" | "instead" { return false }
  rest.find_last_where(word => auxiliaries.has(word)) is some(verb_at) and verb_at > 0
}

fn before_comma(words: [Text]) -> [Text] { words[..words.find(",") else words.size] }

// Whether the phrase has just the detail's name, or a fuller form of it, as in "no silver cloche".
fn is_just_its_name(phrase: [Text], detail: Detail) -> Bool {
  roots = meaningful_roots(phrase).keys()
  if roots.last() != root(detail.name) { return false }

  others = roots[..roots.size - 1]
  others.is_empty()
    or (others.all(word => leanings[detail.fact()].get(word) == 0)
      and phrase[..phrase.size - roots.size] is [.., "no" | "a" | "an" | "any"]
      and meaningful_roots(phrase.last_items(roots.size)).size == roots.size)
}

// In "it had rained" or "no lamp", the name alone stands for the detail's happening.
fn name_means_happening(phrase: [Text], detail: Detail) -> Bool {
  if phrase is ["no" | "not", _] { return true }
  if detail.entry.quirks.is_named_for_a_lack { return false }

  // In "it had been in the soup", the name is only a place.
  is_clause(phrase) and not phrase.any(word => word is "at" | "by" | "from" | "in" | "into" | "to")
}

// These say nothing without the words that follow them. A door can be left open, or left shut.
const vague_words: Set<Text> = meaningful_roots(
  words_of("cancel held hung laid left let made out put served stayed stopped turned used")
)

// Whether the phrase says something, rather than only pointing to a thing.
fn is_clause(phrase: [Text]) -> Bool {
  for at, word in phrase {
    if clause_words.has(word) or denials.has(word) or is_subject(phrase, at) { return true }
  }

  false
}

// Each detail's words, by their roots. One leans above 0 if it speaks for the detail's happening,
// as "open" does for the door, and below 0 if it speaks against, as "shut" does. "Extra" speaks for
// the table, because the other description only has it in "without an extra table".
const leanings: List<Map<Text, Int>> = Detail.all.map(detail => {
  var leaning = Map.of(terms_of(words_of(detail.entry.yes)), term => (term.root, term.sign()))
  leaning[root(detail.name)] = 1
  for word, sign in Map.of(terms_of(words_of(detail.entry.no)), term => (term.root, term.sign())) {
    leaning.get_or_insert(word, 0) -= sign
  }

  leaning
})

// A word that carries meaning.
data Term { root: Text, is_denied: Bool }

fn Term.sign(self) -> Int {
  if @is_denied { -1 } else { 1 }
}

// A denial covers all of its clause. A new one begins at a comma, "without", "instead" or "than".
fn terms_of(words: [Text]) -> List<Term> {
  var terms = List<Term>(), start = 0
  for end in 1..=words.size {
    if end < words.size and words[end] is not "," | "without" | "instead" | "than" { continue }
    clause = words[start..end]
    is_denied = has_denial(clause)
    terms.append(meaningful_roots(clause).map(word => Term { root: word, is_denied }))
    start = end
  }

  terms
}
