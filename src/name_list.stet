// Reads a what-if that's only a list of names. No other kind is run without a read-back, so nothing
// here matches descriptions, or looks at the evening.
import ./but_not
import ./details { Detail }
import ./story { WhatIf }
import ./tokenizer

// Reads "[bass] & the table, but not wave". Returns none for anything but such a list.
pub fn read(tokens: [Text]) -> WhatIf? {
  // It changes just the names before the "but", and keeps just those after it.
  claim if result is some(asked) {
    every detail: Detail {
      asked.flipped.has(detail) == tokens[..tokens.find("but") else tokens.size].has(detail.name)
        and asked.kept.has(detail) == tokens[tokens.find("but") else tokens.size..].has(detail.name)
    }
  }

  clauses = but_not.clauses_of(tokens)
  if clauses is [changes] and are_joined_names(without_closing_marks(changes)) {
    return WhatIf { flipped: named_in(changes) }
  }

  [changes, keeps] = clauses else return none
  is_list = but_not.is_keeping(keeps)
    and are_joined_names(changes)
    and are_joined_names(without_closing_marks(keeps[1..]))
  if is_list { WhatIf { flipped: named_in(changes), kept: named_in(keeps) } } else { none }
}

// In the order of time.
fn named_in(tokens: [Text]) -> List<Detail> {
  claim every detail: Detail { result.has(detail) == tokens.has(detail.name) }

  Detail.all.filter(detail => tokens.has(detail.name))
}

// A "?" at the end changes nothing, but a mark before a name might, as in "lamp and -cloche".
fn without_closing_marks(tokens: [Text]) -> [Text] {
  last =
    tokens.find_last_where(token => token == "]" or not tokenizer.is_mark(token)) else return []
  tokens[..last + 1]
}

// `tokenizer.tokens_of` has already put a comma between names in brackets.
fn are_joined_names(tokens: [Text]) -> Bool {
  said = tokens.filter(token => token != ",")
  pieces = tokens.split_where(token => token is "and" | "or" | ",")
  said is not [] | ["and" | "or", ..] | [.., "and" | "or"]
    and pieces.all(piece => piece.is_empty() or is_one_name(piece))
}

fn is_one_name(piece: [Text]) -> Bool {
  match piece {
    [name] | ["the", name] | ["[", name, "]"] | ["the", "[", name, "]"] =>
      Detail.from_name(name) is not none
    else => false
  }
}
