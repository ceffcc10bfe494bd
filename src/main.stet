// banquet [--clock] [EVENING]
//
// Plays one investigation, a line at a time.
import cli
import io
import ./evening { Evening }
import ./game { Game }

// Who Soaked the Banquet: question the staff, ask what if, and report the causes.
data Options {
  evening: u64?,  // the number of the evening to investigate, or else a random one
  clock: Bool,    // play against the clock, where each question takes time
}

Options is cli.Cli { evening as "EVENING" }

// Few enough that a random evening's number is easy to pass to a friend.
const random_evenings = 1_000_000

// A blank line after each reply sets it apart from what the player types next.
fn show(lines: [Text]) {
  for line in lines { Console.print(line) }
  if not lines.is_empty() { Console.print("") }
}

fn play(take game: Game) {
  var input = io.stdin()
  show(game.introduction())
  while not game.is_over {
    line = input.read_line() else return show(game.farewell())
    show(game.respond(line.utf8_lossy()))
  }
}

fn main() -> u8 {
  options = cli.read<Options>("banquet") catch e { return cli.report(e) }
  chosen = Evening(options.evening else u64(Random.below(random_evenings)))
  play(if options.clock { Game.against_the_clock(chosen) } else { Game(chosen) }) catch e {
    return io.report(2, "banquet: {e}")
  }

  0
}
