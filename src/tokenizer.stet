// Splits a line into words and marks.

const marks = ascii_set_where(c => not (c.is_letter() or c.is_digit() or c == ','))

// Signs that come between two names, and what each stands for.
const joiners: List<(Str, Str)> = [
  ("&", "and"),
  ("+", "and"),
  ("/", "or"),
  (";", ","),
  ("] [", "] , ["),
  ("][", "] , ["),
  ("] the [", "] , the ["),
]

const outer_marks = ascii_set(" \t&+/;")

// Splits a line into lower-case words and single marks, such as brackets. A comma counts as a word,
// and so does what each of `joiners` stands for.
pub fn tokens_of(line: Str) -> List<Text> {
  var plain = line.trim_chars(outer_marks).lower_ascii().replace("’", "'").words().list().join(" ")
  for (sign, meaning) in joiners { plain = plain.replace(sign, " {meaning} ") }

  var tokens = List<Text>(), start = 0
  for at, byte in plain.bytes {
    if byte != ',' and not marks.has(byte) { continue }
    if start < at { tokens.push(plain[start..at]) }
    if byte != ' ' { tokens.push(plain[at..at + 1]) }
    start = at + 1
  }

  if start < plain.size { tokens.push(plain[start..]) }
  tokens
}

pub fn is_mark(token: Str) -> Bool { token.size == 1 and marks.has(token[0]) }

pub fn without_marks(tokens: [Text]) -> List<Text> { tokens.filter(token => not is_mark(token)) }

pub fn words_of(line: Str) -> List<Text> { without_marks(tokens_of(line)) }
