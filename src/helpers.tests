// Shorthand for the reports that tests hand in.
import ./causes { Cause }
import ./details { Detail }
import ./report { Report }

pub fn alone(act: Detail) -> Cause { :alone(act.fact()) }
pub fn either(first: Detail, second: Detail) -> Cause { :either(first.fact(), second.fact()) }

pub fn report_of(findings: [Cause]) -> Report {
  var report = Report()
  for finding in findings { report.blame(finding) }
  report
}
