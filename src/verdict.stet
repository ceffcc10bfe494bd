// Weighs the player's report against the real causes.
import ./causes { Cause }
import ./details { Detail }
import ./evening { Evening }
import ./report { Report }

pub table Credit | points: Int {
  full           | 2  // The report gives this cause exactly.
  half           | 1  // It blames one of the cause's acts, but alone when it's half of a pair, or the reverse.
  missed         | 0
}

pub const penalty = 2  // For each innocent act that's blamed.

pub data Ruling { cause: Cause, credit: Credit }

// The acts in `rulings` are the ones found responsible. Those in `cleared` were wrongly blamed.
pub data Verdict { rulings: List<Ruling>, cleared: List<Size> }

pub fn weigh(evening: Evening, report: Report) -> Verdict {
  // Whatever the report says, nobody is found responsible for an act with no path to the soaking.
  claim every ruling in result.rulings {
    every act in ruling.cause.acts() { causes.has_path(evening.world, act, Detail.soaking.fact()) }
  }

  claim result.rulings.size == evening.causes.size
  claim every index, ruling in result.rulings {
    ruling.cause == evening.causes[index]
      and (ruling.credit == :full) == report.findings.has(ruling.cause)
  }

  claim every act in result.cleared { not evening.causes.any(cause => cause.acts().has(act)) }

  blamed = report.findings.flat_map(finding => finding.acts())
  rulings = evening.causes.map(cause => {
    credit: Credit = if report.findings.has(cause) {
      :full
    } else if cause.acts().any(act => blamed.has(act)) {
      :half
    } else {
      :missed
    }

    Ruling { cause, credit }
  })

  cleared = blamed.filter(act => not evening.causes.any(cause => cause.acts().has(act)))
  Verdict { rulings, cleared }
}

pub fn Verdict.score(self) -> Int {
  @rulings.sum(ruling => ruling.credit.points) - penalty * @cleared.size
}

pub fn Verdict.best_score(self) -> Int { Credit.full.points * @rulings.size }
