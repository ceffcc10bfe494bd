// Weighs the player's report against the real causes.
import ./causes { Cause, has_act }
import ./details { Detail }
import ./evening { Evening }
import ./report { Report }

pub table Credit | points: Int {
  full           | 2  // The report gives this cause exactly.
  half           | 1  // It blames one of the cause's acts, but alone when it's half of a pair, or the reverse.
  missed         | 0
}

pub const penalty = 2  // For each innocent act that's blamed.

pub data Ruling { cause: Cause, credit: Credit }

// The acts in `rulings` are the ones found responsible. Those in `cleared` were wrongly blamed.
pub data Verdict { rulings: List<Ruling>, cleared: List<Size> }

pub fn weigh(evening: Evening, report: Report) -> Verdict {
  // Whatever the report says, nobody is found responsible for an act with no path to the soaking.
  claim every ruling in result.rulings {
    every act in ruling.cause.acts() { causes.has_path(evening.world, act, Detail.soaking.fact()) }
  }

  claim result.rulings.size == evening.causes.size
  claim every index, ruling in result.rulings {
    ruling.cause == evening.causes[index]
      and (ruling.credit == :full) == report.findings.has(ruling.cause)
  }

  // A cause is missed only if none of its acts is blamed. Anything in between gets half credit.
  claim every ruling in result.rulings {
    (ruling.credit == :missed) == every act in ruling.cause.acts() { not report.blames(act) }
  }

  // The right pair never loses credit for being the other way round.
  claim every ruling in result.rulings {
    if ruling.cause is :either(first, second) { not report.findings.has(:either(second, first)) }
  }

  // Just the innocent acts that were blamed are cleared, and each is charged for once.
  claim every act: Size {
    result.cleared.has(act) == (report.blames(act) and not evening.is_guilty(act))
  }

  claim result.cleared.all_distinct(act => act)

  blamed = report.findings.flat_map(finding => finding.acts())
  proof causes.distinct_acts_are_apart(report.findings)
  prove every act: Size { blamed.has(act) == report.blames(act) }
  rulings = evening.causes.map(cause => {
    credit: Credit = if report.findings.has(cause) {
      :full
    } else if cause.acts().any(act => blamed.has(act)) {
      :half
    } else {
      :missed
    }

    Ruling { cause, credit }
  })

  cleared = blamed.filter(act => not evening.causes.any(cause => cause.acts().has(act)))
  Verdict { rulings, cleared }
}

pub fn Verdict.score(self) -> Int {
  claim result
    == 2 * @rulings.count(ruling => ruling.credit == :full)
      + @rulings.count(ruling => ruling.credit == :half)
      - 2 * @cleared.size

  @rulings.sum(ruling => ruling.credit.points) - penalty * @cleared.size
}

pub fn Verdict.best_score(self) -> Int { Credit.full.points * @rulings.size }

// No report beats the best score, and only one that states the real causes and nothing else earns
// it.
pub proof fn only_the_truth_earns_full_marks(evening: Evening, report: Report) {
  require weigh(evening, report) returns _

  spec verdict = weigh(evening, report)
  spec is_the_truth = every cause: Cause { report.findings.has(cause) == evening.causes.has(cause) }
  claim verdict.score() <= verdict.best_score()
  claim (verdict.score() == verdict.best_score()) == is_the_truth

  is_flawless = verdict.cleared.is_empty() and verdict.rulings.all(ruling => ruling.credit == :full)

  // Any half credit, miss or penalty loses points that nothing else can win back.
  prove (verdict.score() == verdict.best_score()) == is_flawless
  prove if verdict.cleared.first() is some(act) { verdict.cleared.has(act) and report.blames(act) }
  prove if is_the_truth { is_flawless }
  prove every finding in report.findings {
    if is_flawless { evening.causes.has(finding) }
  } by {
    act = match finding {
      :alone(first) | :either(first, _) => first
    }

    // The act was blamed and not cleared, so it has a cause.
    prove report.blames(act) and not verdict.cleared.has(act)

    // Its cause is in the report too, and no act is in two findings, so this finding is that cause.
    prove evening.is_guilty(act)
  }
}
