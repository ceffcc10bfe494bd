// Cuts a line at "but". No other code looks for that word.

// What comes before the first "but", and then what follows each one.
pub fn clauses_of(tokens: [Text]) -> List<[Text]> { tokens.split_where(token => token == "but") }

// Whether the "but" before this clause was a "but not".
pub fn is_keeping(clause: [Text]) -> Bool { clause is ["not", ..] }
