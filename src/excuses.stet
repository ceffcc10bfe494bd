// Spots a blame or a withdraw that lets an act off, as "lamp, not cloche" does.
import ./english { denials }

const exceptions: List<Str> = [
  "but", "except", "excepting", "excepted", "exception", "exclude", "excluding", "excluded",
  "apart", "aside", "besides", "barring", "minus", "save", "unless", "rather than", "other than",
  "opposed to", "leave out", "spare the", "keep", "ignore", "ignoring", "omit", "skip", "excuse",
  "forgive", "let", "innocent", "blameless",
]

pub fn denies_or_excepts(words: [Text]) -> Bool {
  // Playing on "without a break" is itself an act.
  text = " {words.join(" ")} ".replace(" without a break ", " ")
  text.words().any(word => denials.has(word))
    or exceptions.any(exception => text.contains(" {exception} "))
}
