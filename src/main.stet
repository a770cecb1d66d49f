// Reads the player's lines, and prints the game's answers.
must only panic explicitly

import cli
import io
import ./band { Kind }
import ./game { Game }

// A gentle bluffing game at a New Orleans jazz funeral. Type help once it has started.
data Options {
  walk: u32?,    // play the walk with this number, and not a random one
  guests: Bool,  // walk with guests in the band
}

Options is cli.Cli { walk as "--walk NUMBER", guests as "--guests" }

fn play(number: u32, kind: Kind) {
  claim never panics

  var game = Game(number, kind), input = io.stdin()
  io.write_stdout(game.opening())
  while not game.is_over() {
    line = input.read_line() else return io.write_stdout("\n" + game.leave())
    io.write_stdout(game.answer(line.utf8_lossy()))
  }
}

fn main() -> u8 {
  options = cli.read<Options>("slow-block") catch e { return cli.report(e) }

  // A random number is kept short, so that it's easy to pass on to a friend.
  number = options.walk else u32(Random.below(1_000_000))
  kind: Kind = if options.guests { :guests } else { :regulars }
  play(number, kind) catch e { return io.report(1, "slow-block: {e}") }
  0
}
