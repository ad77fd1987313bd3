import ./samples { first_assay, mine_holds_steady, mine_runs_thin, second_assay, with_failed_mine }

test "a seed always gives the same century, and another seed a different one" {
  expect History.new(1).chronicle.events == History.new(1).chronicle.events
  expect History.new(1).chronicle.events != History.new(2).chronicle.events
}

test "if the mine fails, the world's copper market goes on as before" {
  original = History.new(each(1, 2, 3))
  failed = with_failed_mine(original)
  expect failed.chronicle.holds(:mine(:closed), start_of(1879))
  expect failed.is_decreed(first_assay) and not original.is_decreed(first_assay)
  expect failed.chronicle.events.filter(event => event.question.matter == :market)
    == original.chronicle.events.filter(event => event.question.matter == :market)
}

test "a later decree lapses while it's impossible, and returns when it's possible again" {
  thin = History.new(1).branch(second_assay, mine_runs_thin)
  failed = with_failed_mine(thin)
  expect not failed.is_decreed(second_assay) and failed.chronicle.event(second_assay) is none
  expect failed.branch(first_assay, mine_holds_steady).choice(second_assay) == mine_runs_thin
}

test "a town whose mine fails has fewer people" {
  original = History.new(each(1, 2, 3))
  failed = with_failed_mine(original)
  expect original.chronicle.residents(start_of(1871)).size == 16
  expect failed.chronicle.residents(start_of(1900)).size
    < original.chronicle.residents(start_of(1900)).size
}

test "an event's other outcomes are possibilities, and so is what a decree prevented" {
  original = History.new(8)
  failed = with_failed_mine(original)
  (history, others) = each((original, [0, 2, 3]), (failed, [1, 2, 3]))
  expect history.possibilities(1878).first_items(3)
    == others.map(outcome => Possibility { question: first_assay, outcome })
}
