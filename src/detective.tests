// A careful player against the clock, who only reads the screen, and never looks at the evening or
// at the table of details.
import ./evening { Evening }
import ./game { Game }
import ./helpers { rejoined }

type Detective {
  game: Game,
  witness: Text = "Ines",  // Whoever was asked last.
  asked: Set<Text> = Set(),
  tried: Set<Text> = Set(),
  blamed: Set<Text> = Set(),
  understudies: List<Text> = [],
  suspects: List<Suspect> = [],
}

// An act whose undoing left the banquet soaked, and what happened "even so" in that story.
data Suspect { act: Text, stubborn_events: Set<Text> }

fn Detective.say(edit self, line: Str) -> Text {
  reply = rejoined(@game.respond(line))
  expect not reply.contains("There isn't time") and not reply.contains("heard nothing")
  reply
}

// The names in the first section of the notes, on the lines that have `mark`.
fn Detective.noted(edit self, mark: Str) -> List<Text> {
  went_on = @game.respond("notes").split_where(line => line.is_empty())[0]
  went_on.filter_map(line => "{(try line.cut_text(mark).1).cut(']').0}")
}

// Works back from the soaking. What provoked an act is only worth asking if the act mattered.
fn Detective.investigate(edit self) {
  loop {
    acts = @noted("* [")
    leads = @noted("[").filter(name => @blamed.has(name) or not acts.has(name))
    if leads.last_where(name => not @asked.has(name)) is some(subject) {
      @ask_around(subject)
    } else if acts.last_where(act => not @tried.has(act)) is some(act) {
      @try_undoing(act)
    } else {
      return
    }
  }
}

fn Detective.ask_around(edit self, subject: Str) {
  @asked.add(subject)
  while @say("ask {@witness} about {subject}").cut_text("You might ask ").1 is some(rest) {
    @witness = "{rest.cut(' ').0}"
  }
}

fn Detective.try_undoing(edit self, act: Str) {
  @tried.add(act)
  tale = @story_without(act)
  if tale.contains(": dry.") { return @blame([act]) }

  // Either of a pair is enough, so their stories have a stubborn event in common.
  events = stubborn_events(tale)
  for other in copy @suspects {
    if @blamed.has(other.act) or not events.has_any(other.stubborn_events) { continue }
    if @story_without("{act} and {other.act}").contains(": dry.") {
      return @blame([act, other.act])
    }
  }

  @suspects.push(Suspect { act, stubborn_events: events })
}

fn Detective.blame(edit self, acts: [Str]) {
  for act in acts { @blamed.add(act) }
  _ = @say("blame {acts.join(" or ")}")
}

// Keeps out each understudy that has been met, and asks again if another steps in.
fn Detective.story_without(edit self, acts: Str) -> Text {
  loop {
    kept = if @understudies.is_empty() { "" } else { " but not {@understudies.join(" and ")}" }
    tale = @say("what if {acts}{kept}")
    newcomers = tale.cut_text("Understudy: ").1 else return tale
    @understudies.push("{newcomers.cut('.').0}")
  }
}

fn stubborn_events(tale: Str) -> Set<Text> {
  Set.of(tale.split_text(". ").filter_map(sentence => {
    rest = try (sentence.strip_prefix("Even so, at ") else sentence.strip_prefix("And yet at "))
    "{rest.cut_text(" [").0.replace(",", "")}"
  }))
}

fn expect_solved_in_time(number: u64) {
  var detective = Detective { game: Game.against_the_clock(Evening(number)) }
  detective.investigate()
  expect detective.say("submit").contains("has your report framed")
}

test "a careful player earns full marks by 6:00 am" (number: u64) {
  set_time_limit(120s)
  expect_solved_in_time(number)
}

test "a careful player is in time on the slowest evenings that a search has found" {
  expect_solved_in_time(u64(each(19162, 140939, 29951, 89146, 156727)))
}
