// The player's findings. Only this module can change them, so they're always fit to be weighed.
import ./causes { Cause, are_apart, has_act, is_in_order }

pub type Report { pub readonly findings: List<Cause> }
  // A report can't hedge by naming an act twice, and nor can it be charged for one twice.
  claim are_apart(@findings)
  claim every finding in @findings { is_in_order(finding) }

pub fn Report.new() -> Report {
  claim result.findings.is_empty()

  Report { findings: [] }
}

pub spec fn Report.blames(self, act: Size) -> Bool {
  any finding in @findings { has_act(finding, act) }
}

// A new finding about an act takes the place of an earlier one.
pub fn Report.blame(edit self, finding: Cause) {
  proved require is_in_order(finding)

  claim every other: Cause {
    @findings.has(other)
      == (other == finding or ((old @findings).has(other) and not involves(other, finding.acts())))
  }

  @withdraw(finding.acts())
  @findings.push(finding)
}

// An act takes its partner in a pair with it.
pub fn Report.withdraw(edit self, acts: [Size]) {
  claim every finding: Cause {
    @findings.has(finding) == ((old @findings).has(finding) and not involves(finding, acts))
  }

  @findings.retain(finding => not finding.acts().any(act => acts.has(act)))
}

pub spec fn involves(finding: Cause, acts: [Size]) -> Bool {
  any act in acts { has_act(finding, act) }
}
