// Cuts a line into clauses at each "but", for every reading of it that needs them.

// What comes before the first "but", and then what follows each one.
pub fn clauses_of(tokens: [Text]) -> List<[Text]> {
  claim result.size > 0 and result[0] == tokens[..tokens.find("but") else tokens.size]
  claim (result.size == 1) == (tokens.find("but") is none)
  claim if result.size == 2 and tokens.find("but") is some(at) { result[1] == tokens[at + 1..] }

  tokens.split_where(token => token == "but")
}

// Whether the "but" before this clause was a "but not".
pub fn is_keeping(clause: [Text]) -> Bool { clause is ["not", ..] }
