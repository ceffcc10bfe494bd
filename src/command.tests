import ./evening { Evening }
import ./helpers { fresh_reply, parsed }

expect parsed(" \t") == none
expect parsed("NOTES") == :notes
expect parsed("dance") fails Confusion.unknown_command

// The what-if that the words settle, if they do. Only those can get "In fact, …".
pub fn settled(question: Str, evening: Evening, known: [Detail] = Detail.all) -> WhatIf? {
  scope = Scope(evening, Set.of(known))
  match parse("what if {question}", scope) {
    some(:what_if(asked)) => asked
    some(:guess(asked)) => if wishes_in([], tokenizer.tokens_of(question), scope).are_settled() {
      asked
    } else {
      none
    }
    else => none
  }
}

test "a what-if with two faults gets one refusal" {
  (question, refusal) = each(
    ("lamp but not wave but not cloche but rum", `Only "but not" keeps a detail`),
    ("[wine] with [measure] but not wave but not cloche", "Give all the changes first"),
    ("[wine] with [measure] but not wine", "Each name in brackets"),
  )
  expect fresh_reply("what if {question}").starts_with(refusal)
}
