// The only module that reads or prints.
import cli
import ./history { History }
import ./names

// Tells a century of a copper town, and what would have followed if one event had gone otherwise.
data Options {
  seed: u64?,  // which town to tell of; without it, a new one is chosen
}

Options is cli.Cli { seed as "--seed N" }

fn main() -> u8 {
  options = cli.read<Options>("mine") catch e { return cli.report(e) }
  seed = options.seed else u64(Random.below(1_000_000))
  Console.print(names.town(seed))
  for event in History.new(seed).chronicle.events {
    Console.print("{event.question.year} {event.text}")
  }

  0
}
