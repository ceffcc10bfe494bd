// Takes apart a what-if that's in the player's own words. command.stet decides what to refuse.
import ./but_not { clauses_of, is_keeping }
import ./details { Detail }
import ./english { has_denial, meaningful_roots }
import ./people { with_names_for_jobs }
import ./scope { Scope }
import ./settling { Wish, all_mentioned_in }
import ./tokenizer { without_marks, words_of }

// Its clauses are only words, so the names that were in brackets are listed beside them.
pub type Sentence {
  opening: List<List<Text>>,  // The clauses between "what" and "if".
  has_plain_opening: Bool,
  changes: List<Text>,
  after_buts: List<List<Text>>,
  pub readonly bracketed_changes: List<Detail>,
  pub readonly bracketed_keeps: List<Detail>,
}

// `opening` came between "what" and "if", and `tokens` after.
pub fn Sentence.new(opening: [Text], tokens: [Text]) -> Sentence {
  clauses = clauses_of(tokens)
  Sentence {
    opening: clauses_of(opening).map(clause => plain_words(clause)),
    has_plain_opening: is_plain_opening(opening),
    changes: plain_words(clauses[0]),
    after_buts: clauses[1..].map(clause => plain_words(clause)),
    bracketed_changes: settling.bracketed_in(opening + clauses[0]),
    bracketed_keeps: settling.bracketed_in(tokens[clauses[0].size..]),
  }
}

fn plain_words(tokens: [Text]) -> List<Text> { with_names_for_jobs(without_marks(tokens)) }

// Whether the tokens between "what" and "if" suppose nothing themselves, as in "would have
// happened".
pub fn is_plain_opening(opening: [Text]) -> Bool {
  words = without_marks(opening)
  not has_denial(words) and asking_words.has_all(meaningful_roots(words))
}

const asking_words: Set<Text> =
  meaningful_roots(words_of("banquet change different happen then will"))

// Every detail that it brings up anywhere, even one that its wishes would pass over.
pub fn Sentence.mentions(self, scope: Scope) -> List<Detail> {
  @opening.flat_map(clause => all_mentioned_in(clause, scope))
    + all_mentioned_in(@changes, scope)
    + @after_buts.flat_map(clause => all_mentioned_in(clause, scope))
    + @bracketed_changes
    + @bracketed_keeps
}

pub fn Sentence.has_stray_but(self) -> Bool { not @after_buts.all(clause => is_keeping(clause)) }

pub fn Sentence.count_but_nots(self) -> Int {
  @opening[1..].count(clause => is_keeping(clause))
    + @after_buts.count(clause => is_keeping(clause))
}

// What a sentence seems to ask.
pub data Wishes { changes: List<Wish>, keeps: List<Wish>, has_plain_opening: Bool }

// Fails with `guessing.Unclear` if a phrase has no best guess.
pub fn Sentence.wishes(self, scope: Scope) -> Wishes {
  require not @has_stray_but()

  Wishes {
    changes: settling.changes_in(@changes, scope),
    keeps: @after_buts.flat_map(clause => settling.keeps_in(clause[1..], scope)),
    has_plain_opening: @has_plain_opening,
  }
}

// An opening that supposes something may alter what the rest means.
pub fn Wishes.are_settled(self) -> Bool {
  @has_plain_opening
    and @changes.all(wish => wish.happens is not none)
    and @keeps.all(wish => wish.happens is not none)
}
