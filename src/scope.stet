// All that the reading of a line may go by. It's given this, and never the evening itself.
import ./details { Detail }
import ./evening { Evening }
import ./staff { Person }

pub type Scope {
  pub readonly known: Set<Detail>,  // The details in the player's notes.
  facts: List<Fact>,                // One for each detail.
} where facts.size == Detail.all.size

data Fact { happened: Bool, doer: Person? }

pub fn Scope.new(evening: Evening, take known: Set<Detail>) -> Scope {
  facts = Detail.all.map(detail => {
    Fact { happened: evening.happened(detail), doer: evening.doer(detail) }
  })

  Scope { known, facts }
}

pub fn Scope.happened(self, detail: Detail) -> Bool { @facts[detail.fact()].happened }

pub fn Scope.doer(self, detail: Detail) -> Person? { @facts[detail.fact()].doer }
