// All that the reading of a line may go by. It's given this, and never the evening itself.
import ./details { Detail }
import ./evening { Evening }
import ./staff { Person }

pub type Scope {
  pub readonly known: Set<Detail>,  // The details in the player's notes.
  pub readonly is_limited: Bool,    // Whether those are the only ones that a question may name.
  facts: List<Fact?>,               // One for each detail, and none if it's out of scope.
} where facts.size == Detail.all.size

data Fact { happened: Bool, doer: Person? }

pub fn Scope.new(evening: Evening, take known: Set<Detail>, is_limited: Bool = false) -> Scope {
  claim identical(result.known, known) and result.is_limited == is_limited
  claim every detail: Detail {
    if result.has(detail) {
      result.happened(detail) == evening.happened(detail)
        and result.doer(detail) == evening.doer(detail)
    }
  }

  facts: List<Fact?> = Detail.all.map(detail => {
    if is_limited and not known.has(detail) { return none }
    Fact { happened: evening.happened(detail), doer: evening.doer(detail) }
  })

  Scope { known, is_limited, facts }
}

// If two evenings look alike in the notes, nothing that's given a limited scope can tell them
// apart.
pub proof fn hides_what_is_unheard(first: Evening, second: Evening, known: Set<Detail>) {
  require every detail: Detail {
    if known.has(detail) {
      first.happened(detail) == second.happened(detail)
        and first.doer(detail) == second.doer(detail)
    }
  }

  claim identical(Scope(first, known, is_limited: true), Scope(second, known, is_limited: true))
}

pub fn Scope.has(self, detail: Detail) -> Bool { not @is_limited or @known.has(detail) }

// A question names a detail that's out of scope.
pub data Unheard { detail: Detail }

// Fails with the earliest detail that's out of scope, if there is one.
pub fn Scope.admit(self, named: [Detail]) {
  claim succeeds == named.all(detail => @has(detail))
  claim if fails Unheard(refused) {
    named.has(refused.detail)
      and not @has(refused.detail)
      and every detail in named { @has(detail) or Int(refused.detail) <= Int(detail) }
  }

  unheard = named.filter(detail => not @has(detail))
  if unheard.min_by(detail => detail.fact()) is some(detail) { fail Unheard { detail } }
}

// Out of scope, nothing is known to have happened, and no act has a doer. Otherwise the way that a
// line is refused would tell whether "Benno's lamp" was really his.
pub fn Scope.happened(self, detail: Detail) -> Bool { @facts[detail.fact()]?.happened == true }

pub fn Scope.doer(self, detail: Detail) -> Person? { @facts[detail.fact()]?.doer }
