import ./helpers { fresh_reply, parsed }

expect parsed(" \t") == none
expect parsed("NOTES") == :notes
expect parsed("dance") fails Confusion.unknown_command

test "a what-if with two faults gets one refusal" {
  (question, refusal) = each(
    ("lamp but not wave but not cloche but rum", `Only "but not" keeps a detail`),
    ("[wine] with [measure] but not wave but not cloche", "Give all the changes first"),
    ("[wine] with [measure] but not wine", "Each name in brackets"),
  )
  expect fresh_reply("what if {question}").starts_with(refusal)
}
