// Spots a blame or a withdraw that lets an act off, as "lamp, not cloche" does.
import ./details { Detail }
import ./english { denials }

const exceptions: List<Str> = [
  "but", "except", "excepting", "excepted", "exception", "exclude", "excluding", "excluded",
  "apart", "aside", "besides", "barring", "minus", "save", "unless", "rather than", "other than",
  "opposed to", "leave out", "spare the", "keep", "ignore", "ignoring", "omit", "skip", "excuse",
  "forgive", "let", "innocent", "blameless",
]

const seeming_denials: List<Text> =
  Detail.all.filter_map(detail => detail.entry.quirks.seeming_denial)

pub fn denies_or_excepts(words: [Text]) -> Bool {
  var text = " {words.join(" ")} "
  for phrase in seeming_denials { text = text.replace(" {phrase} ", " ") }

  text.words().any(word => denials.has(word))
    or exceptions.any(exception => text.contains(" {exception} "))
}
