// The only module that reads or prints.
import cli
import io
import ./session { Session }

// Tells a century of a copper town, and what would have followed if one event had gone otherwise.
data Options {
  seed: u64?,  // which town to tell of; without it, a new one is chosen
}

Options is cli.Cli { seed as "--seed N" }

fn main() -> u8 {
  options = cli.read<Options>("mine") catch e { return cli.report(e) }
  seed = options.seed else u64(Random.below(1_000_000))
  converse(seed) catch e { return io.report(1, "mine: {e}") }
  0
}

fn converse(seed: u64) {
  var session = Session.new(seed)
  print(session.opening())

  var input = io.stdin()
  while not session.is_over and input.read_line() is some(line) {
    print(session.answer(line.utf8_lossy()))
  }
}

fn print(text: Str) {
  for line in text.lines() { Console.print(line) }
}
