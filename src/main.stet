// The Kite Catching Tree, a game that reads and prints whole lines.
import cli
import io
import ./session { Session }

// Prune one tree over sixty years to snag passing kites.
data Options {
  seed: Int?,  // play the same sixty years again
}

Options is cli.Cli { seed as "--seed N" }

const random_seeds = 1_000_000  // Few enough digits to copy down.

fn print(lines: [Text]) {
  for line in lines { Console.print(line) }
}

fn main() -> u8 {
  options = cli.read<Options>("kitetree") catch e { return cli.report(e) }
  var session = Session(options.seed else Random.below(random_seeds))
  var input = io.stdin()
  print(session.opening())
  while not session.is_finished() {
    line = input.read_line() catch e { return io.report(1, "kitetree: {e}") }
    print(session.answer((line else break).utf8_lossy()))
  }

  print(session.closing())
  0
}
