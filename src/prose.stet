// Puts details into words, and words into lines.
import unicode/wrapping
import ./details { Detail }
import ./evening { Evening }
import ./staff { Person }

const line_width = 78

// Says that the detail did or didn't happen, as in "Marta left the yard door shut".
pub fn clause(evening: Evening, detail: Detail, happened: Bool, speaker: Person? = none) -> Text {
  words = if happened { detail.entry.yes } else { detail.entry.no }
  doer = evening.doer(detail) else return words
  if speaker == doer { "I {words}" } else { "{doer.title} {words}" }
}

// The clause for what really happened, and the name to call it by.
pub fn tagged(evening: Evening, detail: Detail, speaker: Person? = none) -> Text {
  "{clause(evening, detail, evening.happened(detail), speaker)} {tag(detail)}"
}

pub fn tag(detail: Detail) -> Text { "[{detail.name}]" }

pub fn tags(details: [Detail], separator: Str) -> Text { details.map(tag).join(separator) }

// The end of a what-if, which names the details that it keeps.
pub fn but_not(kept: [Detail]) -> Text {
  if kept.is_empty() { "" } else { " but not {tags(kept, " or ")}" }
}

// Takes phrases in turn, so that the wording varies but a question always gets the same answer.
pub fn vary(phrases: [Str], turn: Size) -> Text {
  require not phrases.is_empty()

  phrases[turn % phrases.size]
}

// Wraps the text. `label` begins the first line, and the others are indented to match.
pub fn paragraph(text: Str, label: Str = "") -> List<Text> {
  indent = label.char_count()
  flowing = text.replace("\n", " ")
  var lines = wrapping.at_spaces(flowing, F64(line_width - indent), word => F64(word.char_count()))
  for index in 0..lines.size {
    lines[index].insert(0, if index == 0 { label } else { " ".repeat(indent) })
  }

  lines
}

// No lines need no heading.
pub fn headed(heading: Text, lines: List<Text>) -> List<Text> {
  if lines.is_empty() { [] } else { [heading] + lines }
}

// Puts a blank line between the parts that aren't empty.
pub fn sections(parts: [List<Text>]) -> List<Text> {
  parts.filter(part => not part.is_empty()).join([""])
}
