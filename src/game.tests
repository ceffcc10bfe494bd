const some_evening = Evening(1)

// The reply, with its lines joined again.
fn Game.say(edit self, line: Str) -> Text { @respond(line).join(" ").words().list().join(" ") }

test "what the staff say goes in the notebook" {
  var game = Game(some_evening)
  expect not game.say("notes").contains("[alarm]")
  for person in Person.all { _ = game.say("ask {person.name} about the sprinklers") }
  expect game.say("notes").contains("9:31 [alarm] the alarm tripped")
}

test "someone who knows nothing points to someone who does" {
  var game = Game(some_evening)
  expect game.say("ask Odile about soaking").contains("You might ask")
}

test "any line gets a reply that fits the screen" (lines: List<Text>) {
  var game = Game(some_evening)
  expect game.introduction().all(line => line.char_count() <= 78)
  for line in lines {
    expect game.respond(line).all(reply => reply.char_count() <= 78)
  }
}

test "a what-if leaves the real evening in the notebook, and in what the staff say" {
  var game = Game(some_evening)
  before = game.say("ask Ravi")
  expect game.say("what if the dessert had been served unlit").ends_with("[dessert]: dry.")
  expect game.say("ask Ravi") == before

  notes = game.say("notes")
  expect notes.contains("[alarm] the alarm tripped") and notes.contains("the sprinklers opened")
  expect notes.ends_with("What if: => Changing [dessert]: dry.")
}
