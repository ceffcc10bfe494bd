// What the tests of several subjects share.
import ./causes { Cause }
import ./details { Detail }
import ./evening { Evening }
import ./naming
import ./report { Report }
import ./scope { Scope }

pub fn alone(act: Detail) -> Cause { :alone(act.fact()) }
pub fn either(first: Detail, second: Detail) -> Cause { :either(first.fact(), second.fact()) }

pub fn report_of(findings: [Cause]) -> Report {
  var report = Report()
  for finding in findings { report.blame(finding) }
  report
}

// A reply as one line, with single spaces.
pub fn rejoined(lines: [Text]) -> Text { lines.join(" ").words().list().join(" ") }

pub fn all_acts() -> List<Detail> { Detail.all.filter(detail => detail.is_act()) }

// The acts that really happened.
pub fn real_acts(evening: Evening) -> List<Detail> {
  all_acts().filter(act => evening.happened(act))
}

// Without the clock, and with every detail in the notes.
pub fn full_scope(evening: Evening) -> Scope { Scope(evening, Set.of(Detail.all)) }

// A name is most easily lost beside a detail whose description has it. This pairs each of
// `details`, in second place, with those whose names it has, and with the earliest, so that it has
// a partner.
pub fn easily_lost_pairs(details: [Detail]) -> List<(Detail, Detail)> {
  details.flat_map(second => {
    words = naming.words_of("{details[0].name} {second.entry.yes} {second.entry.no}")
    details.filter(first => first != second and words.has(first.name)).map(first => (first, second))
  })
}
