// What the tests of several subjects share.
import ./causes { Cause }
import ./command { Command }
import ./details { Detail }
import ./evening { Evening }
import ./game { Game, learn }
import ./report { Report }
import ./scope { Scope }
import ./tokenizer { words_of }

pub fn alone(act: Detail) -> Cause { :alone(act.fact()) }
pub fn either(first: Detail, second: Detail) -> Cause { :either(first.fact(), second.fact()) }

pub fn report_of(findings: [Cause]) -> Report {
  var report = Report()
  for finding in findings { report.blame(finding) }
  report
}

// A reply as one line, with single spaces.
pub fn rejoined(lines: [Text]) -> Text { lines.join(" ").words().list().join(" ") }

pub fn all_acts() -> List<Detail> { Detail.all.filter(detail => detail.is_act()) }

// The acts that really happened.
pub fn real_acts(evening: Evening) -> List<Detail> {
  all_acts().filter(act => evening.happened(act))
}

// Without the clock, and with every detail in the notes.
pub fn full_scope(evening: Evening) -> Scope { Scope(evening, Set.of(Detail.all)) }

// A name is most easily lost beside a detail whose description has it. This pairs each of
// `details`, in second place, with those whose names it has, and with the earliest, so that it has
// a partner.
pub fn easily_lost_pairs(details: [Detail]) -> List<(Detail, Detail)> {
  details.flat_map(second => {
    words = words_of("{details[0].name} {second.entry.yes} {second.entry.no}")
    details.filter(first => first != second and words.has(first.name)).map(first => (first, second))
  })
}

// How the line is read in evening 1, with every detail in the notes.
pub fn parsed(line: Str) -> Command? { command.parse(line, full_scope(Evening(1))) }

pub fn say(edit game: Game, line: Str) -> Text { rejoined(game.respond(line)) }

// The reply to the first line of a game without the clock.
pub fn fresh_reply(line: Str, number: u64 = 7) -> Text {
  var game = Game(Evening(number))
  say(edit game, line)
}

// Evening 7, with everything in the notebook.
pub fn well_informed() -> Game {
  var game = Game(Evening(7))
  learn(edit game, Detail.all)
  game
}

// Evening 7 against the clock, after these lines.
pub fn timed(lines: [Str] = []) -> Game {
  var game = Game.against_the_clock(Evening(7))
  for line in lines { _ = game.respond(line) }
  game
}
