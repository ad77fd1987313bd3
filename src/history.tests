const first_assay = Question { year: 1878, matter: :assay }
const mine_fails: Choice = :outcome(0)

test "a seed always gives the same century, and another seed a different one" {
  expect History.new(1).chronicle.events == History.new(1).chronicle.events
  expect History.new(1).chronicle.events != History.new(2).chronicle.events
}

test "if the mine fails, the world's copper market goes on as before" {
  original = History.new(each(1, 2, 3))
  failed = original.branch(first_assay, mine_fails)
  expect failed.chronicle.holds(:mine(:closed), start_of(1879))
  expect failed.is_decreed(first_assay) and not original.is_decreed(first_assay)
  expect failed.chronicle.events.filter(event => event.question.matter == :market)
    == original.chronicle.events.filter(event => event.question.matter == :market)
}

test "a later decree lapses while it's impossible, and returns when it's possible again" {
  second_assay = Question { year: 1887, matter: :assay }
  thin = History.new(1).branch(second_assay, :outcome(2))
  failed = thin.branch(first_assay, mine_fails)
  expect not failed.is_decreed(second_assay) and failed.chronicle.event(second_assay) is none
  expect failed.branch(first_assay, :outcome(3)).chronicle.outcome(second_assay) == 2
}

test "a town whose mine fails has fewer people" {
  original = History.new(each(1, 2, 3))
  failed = original.branch(first_assay, mine_fails)
  expect original.chronicle.residents(start_of(1871)).size == 16
  expect failed.chronicle.residents(start_of(1900)).size
    < original.chronicle.residents(start_of(1900)).size
}

test "an event's other outcomes are possibilities, and so is what a decree prevented" {
  original = History.new(8)
  failed = original.branch(first_assay, mine_fails)
  (history, others) = each((original, [0, 2, 3]), (failed, [1, 2, 3]))
  expect history.possibilities(1878).first_items(3)
    == others.map(outcome => Possibility { question: first_assay, outcome })
}
