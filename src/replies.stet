// Words the game's short replies. Which one is given is up to game.stet.
import ./causes { Cause }
import ./countdown { Countdown }
import ./denouement
import ./details { Detail }
import ./evening { Evening }
import ./prose { headed, paragraph }
import ./staff { Person }
import ./story { WhatIf }
import ./testimony { Lead }

pub fn read_back(evening: Evening, question: WhatIf) -> List<Text> {
  changes = question.flipped.map(detail => {
    "{prose.clause(evening, detail, not evening.happened(detail))} {prose.tag(detail)}"
  })

  kept = prose.but_not(question.kept)
  paragraph("Do you mean: what if {changes.join(" and ")}{kept}? Type \"yes\" to hear it.")
}

pub const nothing_waiting = "There's no question waiting for a yes or a no."

pub const guess_dropped = """
  Then name each detail by its word in brackets, as in "what if rum". "notes" lists yours.
  """

pub fn in_fact(evening: Evening, detail: Detail) -> List<Text> {
  paragraph(
    "In fact, {prose.tagged(evening, detail)}. To suppose otherwise, ask: what if {detail.name}"
  )
}

pub fn ask_which(candidates: [Detail]) -> List<Text> {
  if candidates.is_empty() {
    return paragraph("Which detail? Name it by its word in brackets. \"notes\" lists yours.")
  }

  paragraph("Do you mean {prose.tags(candidates, " or ")}? Ask again with the word in brackets.")
}

pub fn heard_nothing(detail: Detail) -> Text {
  "You've heard nothing about {prose.tag(detail)} yet."
}

pub fn not_an_act(detail: Detail) -> Text {
  "You can only blame somebody's act, and {prose.tag(detail)} isn't one."
}

pub fn never_happened(evening: Evening, detail: Detail) -> Text {
  "That never happened: {prose.tagged(evening, detail)}."
}

pub fn report(evening: Evening, findings: [Cause]) -> List<Text> {
  if findings.is_empty() {
    return paragraph("Your report is empty. Add to it with \"blame\", or \"give up\".")
  }

  items = findings.flat_map(finding => paragraph(denouement.describe(evening, finding), "  - "))
  headed("Your report so far blames the soaking on this:", items)
}

pub fn hint_to_ask(person: Person, subject: Detail) -> Text {
  "There's more to hear. Try: ask {person.title} about {subject.name}"
}

pub fn hint_to_undo(act: Detail) -> Text {
  "You've heard it all, so find out what mattered. Try: what if {act.name}"
}

pub const hint_to_judge = """
  Where undoing an act left the banquet dry, blame it. Where the story went on "even so" or "and
  yet", another mistake may have been enough too, so try changing two acts at once. Where an
  understudy stepped in, keep it out with "but not", since it never really happened.
  """

pub fn leads(found: [Lead]) -> List<Text> {
  if found.is_empty() { return ["You have no leads left."] }
  headed("Worth asking:", found.map(lead => "  ask {lead.person.title} about {lead.subject.name}"))
}

pub fn no_time(countdown: Countdown) -> List<Text> {
  ["There isn't time for that.", countdown.time_line()]
}

// Follows an answer that took time.
pub fn time_taken(countdown: Countdown) -> List<Text> {
  if countdown.minutes_left > 0 { return [countdown.time_line()] }
  ["The owner is at the door.", countdown.time_line()]
}

pub fn finished(countdown: Countdown) -> Text { "Finished at {countdown.time_of_day()}." }

pub fn farewell(evening_number: u64) -> List<Text> {
  paragraph("You leave the mystery of evening {evening_number} for another day.")
}
