// Reads a line that the player typed.
import ./but_not
import ./causes { Cause }
import ./details { Detail }
import ./excuses
import ./guessing
import ./name_list
import ./people { with_names_for_jobs }
import ./scope { Scope }
import ./sentence { Sentence, Wishes }
import ./settling { Wish }
import ./staff { Person }
import ./story { WhatIf }
import ./tokenizer { without_marks }

pub type Command =
  | interview(Person)
  | ask(Person, Detail)
  | what_if(WhatIf)
  | guess(WhatIf)  // What the player may have meant by a what-if that isn't a list of names.
  | yes
  | no
  | blame(List<Cause>)
  | withdraw(List<Detail>)
  | report
  | submit
  | give_up
  | hint
  | leads
  | notes
  | time
  | staff
  | help
  | quit

// A what-if asks for a detail to go the way that it really went. Flipping it would do the opposite.
pub data AlreadySo { detail: Detail }

// A line can also fail with that, with `guessing.Unclear` or with `scope.Unheard`.
pub table Confusion   | advice: Str {
  unknown_command     | "That isn't something you can do here. Type \"help\" to see what is."
  no_person           | "Ask whom? Type \"staff\" to see who's here."
  flipped_and_kept    | "A detail can't both change and stay as it was."
  stray_but           | "Only \"but not\" keeps a detail, as in \"what if rum but not splash\". To change both, use \"and\"."
  second_but_not      | "Give all the changes first, and then all that's kept, in one list each, as in \"what if door and rum but not fan or splash\"."
  bracket_left_out    | "Each name in brackets is a separate detail. Give just the names, with \"and\" or \"or\" between them."
  not_a_pair          | "A pair is two different acts, as in \"blame door or fan\"."
  excused_in_blame    | "Name only the acts to blame, as in \"blame lamp\". Your report is as it was."
  excused_in_withdraw | "Name only the acts to take out, as in \"withdraw lamp\". Your report is as it was."
}

// Returns none for a line with no words.
pub fn parse(line: Str, scope: Scope) -> Command? {
  // A pair comes out the same whichever act is typed first.
  claim if succeeds and result is some(:blame(findings)) { findings.all(causes.is_in_order) }

  // A what-if only runs at once if it's a list of names, and then it's that very list.
  claim if succeeds and result is some(:what_if(asked)) {
    any name_list.read returned some(listed) { listed == asked }
  }

  // No question, guess or "In fact, …" is about a detail that's out of scope.
  claim if succeeds and result is some(:ask(_, subject)) { scope.has(subject) }
  claim if succeeds and result is some(:what_if(asked) | :guess(asked)) { is_within(asked, scope) }
  claim if fails AlreadySo(already) { scope.has(already.detail) }

  tokens = tokenizer.tokens_of(line)
  verb_at = tokens.find_where(token => not tokenizer.is_mark(token)) else return none
  rest = tokens[verb_at + 1..]
  words = with_names_for_jobs(without_marks(tokens))
  match words {
    ["yes" | "y"] => :yes
    ["no"] => :no
    ["notes" | "notebook"] => :notes
    ["time"] => :time
    ["report"] => :report
    ["submit"] | ["submit", "report"] => :submit
    ["give", "up"] => :give_up
    ["hint"] => :hint
    ["leads"] => :leads
    ["staff"] => :staff
    ["help"] => :help
    ["quit" | "exit"] => :quit
    ["ask" | "question" | "interview" | "talk", ..] => parse_question(words[1..], scope)
    ["what", ..] if rest.find("if") is some(at) => parse_what_if(rest[..at], rest[at + 1..], scope)
    ["whatif" | "suppose" | "if", ..] => parse_what_if([], rest, scope)
    ["blame" | "accuse", ..] => parse_blame(rest, scope)
    ["withdraw", ..] => :withdraw(acts_named(rest, scope, if_excused: :excused_in_withdraw))
    [first, ..] if Person.from_name(first) is not none => parse_question(words, scope)
    else => fail Confusion.unknown_command
  }
}

pub spec fn is_within(question: WhatIf, scope: Scope) -> Bool {
  every detail: Detail {
    if question.names(detail) { scope.has(detail) }
  }
}

// Reads "Marta", "Marta about the door" or just "Marta door".
fn parse_question(words: [Text], scope: Scope) -> Command {
  about = words.find("about") else words.size
  addressee = people.addressee_in(words[..about]) else fail Confusion.no_person
  has_about = about < words.size

  // In "what Marta saw, about the door", the words around her name are no part of the subject.
  before_about = if has_about and not addressee.is_first_word { [] } else { addressee.rest[..] }
  said = guessing.unless_only_again(before_about) + guessing.unless_only_again(words[about..])
  subject = subject_in(said, scope) catch guessing.Unclear(unclear) {
    if unclear.candidates.is_empty() and not has_about { return :interview(addressee.person) }
    fail unclear
  }

  :ask(addressee.person, subject)
}

fn subject_in(words: [Text], scope: Scope) -> Detail {
  // A detail that's unheard is refused, even if the best match would pass over it.
  if scope.is_limited {
    scope.admit(
      but_not.clauses_of(words).flat_map(clause => settling.all_mentioned_in(clause, scope))
    )
  }

  subject = guessing.best_match(words, scope)
  scope.admit([subject])
  subject
}

// Words are read without their brackets, so a name in them can pass for part of another detail's
// description, as [measure] does in "[wine] with [measure]".
fn refuse_left_out(bracketed: [Detail], counted: [Detail]) {
  claim succeeds == bracketed.all(detail => counted.has(detail))

  if not bracketed.all(detail => counted.has(detail)) { fail Confusion.bracket_left_out }
}

// Reads "rum but not splash", or "the door had been shut". `opening` came between "what" and "if".
fn parse_what_if(opening: [Text], tokens: [Text], scope: Scope) -> Command {
  claim if succeeds { result is :what_if(_) | :guess(_) }
  claim if succeeds and result is :what_if(asked) {
    any name_list.read returned some(listed) { listed == asked }
  }

  claim if succeeds and result is :guess(asked) {
    any guess_from returned guess { guess == asked }
  }

  claim if succeeds and result is :what_if(asked) | :guess(asked) { is_within(asked, scope) }
  claim if fails AlreadySo(already) { scope.has(already.detail) }

  if sentence.is_plain_opening(opening) and name_list.read(tokens) is some(question) {
    refuse_if_unfit(question, scope)
    return :what_if(question)
  }

  // A sentence with several faults is refused for the first of these.
  said = Sentence(opening, tokens)
  if scope.is_limited { scope.admit(said.mentions(scope)) }
  refuse_misplaced_buts(said)
  wishes = said.wishes(scope)
  refuse_left_out(said.bracketed_changes, details_of(wishes.changes))
  refuse_left_out(said.bracketed_keeps, details_of(wishes.keeps))
  :guess(guess_from(wishes, scope))
}

fn refuse_misplaced_buts(said: Sentence) {
  if said.has_stray_but() { fail Confusion.stray_but }

  // In "rum but not splash and door but not fan", nothing says which side the door is on.
  if said.count_but_nots() > 1 { fail Confusion.second_but_not }
}

fn refuse_if_unfit(question: WhatIf, scope: Scope) {
  claim succeeds
    == (question.flipped.all(detail => scope.has(detail))
      and question.kept.all(detail => scope.has(detail) and not question.flipped.has(detail)))

  scope.admit(question.flipped + question.kept)
  if question.kept.any(detail => question.flipped.has(detail)) { fail Confusion.flipped_and_kept }
}

// The question to read back.
fn guess_from(wishes: Wishes, scope: Scope) -> WhatIf {
  spec changes = wishes.changes
  spec keeps = wishes.keeps

  // There's one exactly when every wish is in scope, none clash, and they don't plainly ask for
  // what was already so.
  claim succeeds
    == (changes.all(wish => scope.has(wish.detail))
      and keeps.all(wish => scope.has(wish.detail) and not is_about(changes, wish.detail))
      and (not wishes.has_plain_opening
        or changes.any(wish => wish.happens is none)
        or keeps.any(wish => wish.happens is none)
        or changes.all(wish => wish.happens == some(not scope.happened(wish.detail)))))

  // It changes and keeps just the details that were asked about.
  claim if succeeds {
    every detail: Detail {
      result.flipped.has(detail) == is_about(changes, detail)
        and result.kept.has(detail) == is_about(keeps, detail)
    }
  }

  // "In fact, …" is only said of a detail that was asked to go the way that it really went.
  claim if fails AlreadySo(already) {
    wishes.has_plain_opening
      and changes.any(
        wish => wish.detail == already.detail and wish.happens == scope.happened(wish.detail)
      )
  }

  claim if succeeds { is_within(result, scope) }
  claim if fails AlreadySo(already) { scope.has(already.detail) }

  question = WhatIf { flipped: details_of(wishes.changes), kept: details_of(wishes.keeps) }
  prove question.flipped.all(detail => scope.has(detail))
    == changes.all(wish => scope.has(wish.detail))
  prove question.kept.all(detail => scope.has(detail) and not question.flipped.has(detail))
    == keeps.all(wish => scope.has(wish.detail) and not is_about(changes, wish.detail))
  refuse_if_unfit(question, scope)
  if not wishes.are_settled() { return question }

  for detail in question.flipped {
    if wishes.changes.has(Wish { detail, happens: scope.happened(detail) }) {
      fail AlreadySo { detail }
    }
  }

  question
}

spec fn is_about(wishes: [Wish], detail: Detail) -> Bool {
  any wish in wishes { wish.detail == detail }
}

// In the order of time.
fn details_of(wishes: [Wish]) -> List<Detail> {
  claim every detail: Detail { result.has(detail) == is_about(wishes, detail) }
  claim every wish in wishes { result.has(wish.detail) }

  Detail.all.filter(detail => wishes.any(wish => wish.detail == detail))
}

// "lamp and cloche" are a cause each, but "bass or table" is one pair.
fn parse_blame(tokens: [Text], scope: Scope) -> Command {
  claim if succeeds {
    result is :blame(findings) and findings.all(causes.is_in_order)
  }

  acts = acts_named(tokens, scope, if_excused: :excused_in_blame).map(act => act.fact())
  if not tokens.any(token => token is "or" | "either" | "pair") {
    return :blame(acts.map(act => Cause.alone(act)))
  }

  [first, second] = acts else fail Confusion.not_a_pair
  :blame([:either(first, second)])
}

// The acts of a blame or a withdraw, in the order of time.
fn acts_named(tokens: [Text], scope: Scope, if_excused: Confusion) -> List<Detail> {
  claim if succeeds { details.are_in_order(result) }

  words = with_names_for_jobs(without_marks(tokens))
  if excuses.denies_or_excepts(words) { fail if_excused }
  acts = settling.acts_in(words, scope)
  refuse_left_out(settling.bracketed_in(tokens), acts)
  acts
}
