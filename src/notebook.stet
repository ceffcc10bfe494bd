// Lays out the player's notes, and the summary that ends each story.
import ./details { Detail }
import ./evening { Evening }
import ./prose { headed, paragraph, sections }
import ./story { WhatIf }

// A what-if that the player has asked, and how it ended.
pub data Trial { question: WhatIf, is_soaked: Bool, understudies: List<Detail> }

pub fn Trial.summary(self) -> List<Text> {
  named = prose.tags(@question.flipped, " and ") + prose.but_not(@question.kept)
  ending = if not @is_soaked {
    "dry"
  } else if @understudies.is_empty() {
    "still soaked"
  } else {
    "still soaked. Understudy: {prose.tags(@understudies, " and ")}"
  }

  paragraph("Changing {named}: {ending}.", "=> ")
}

pub fn show(evening: Evening, known: Set<Detail>, trials: [Trial]) -> List<Text> {
  sections([
    headed("What went on (a star marks somebody's act):", notes_where(evening, known, true)),
    headed("What didn't go wrong in the real evening:", notes_where(evening, known, false)),
    headed("What if:", trials.flat_map(trial => trial.summary())),
  ])
}

fn notes_where(evening: Evening, known: Set<Detail>, happened: Bool) -> List<Text> {
  Detail.all
    .filter(detail => known.has(detail) and evening.happened(detail) == happened)
    .flat_map(detail => note(evening, detail))
}

fn note(evening: Evening, detail: Detail) -> List<Text> {
  label = "{detail.entry.time} {if detail.is_act() { "*" } else { " " }} {prose.tag(detail)}"
  paragraph(prose.clause(evening, detail, evening.happened(detail)), label.pad_end(22))
}
