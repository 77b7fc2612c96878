import cli
import io
import terminal
import ./dealer { Level }
import ./session { Session }

// A heredity puzzle: find the one tulip bulb that is certain to bloom in the prized color.
data Options {
  level: Level = :apprentice,  // how hard the puzzle is
  seed: Int?,                  // play this puzzle, and not a random one
}

Options is cli.Cli { level as "--level", seed as "--seed N" }

fn play(level: Level, seed: Int) {
  Console.print("BEFORE THE BULB BLOOMS  (--level {level.name} --seed {seed})\n")
  var session = Session(dealer.deal(level, seed), terminal.palette(:output)), input = io.stdin()
  Console.print("{session.opening()}\n")
  while not session.is_over {
    line = input.read_line() else return
    if session.reply(line.utf8_lossy()) is some(reply) { Console.print("\n{reply}\n") }
  }
}

fn main() -> u8 {
  options = cli.read<Options>("bulb") catch e { return cli.report(e) }

  // A random seed is kept short enough to pass on to a friend.
  play(options.level, options.seed else Random.below(1_000_000)) catch e {
    return io.report(1, "bulb: {e}")
  }

  0
}
