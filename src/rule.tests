import ./chronicle { Event }

const asked = Question { year: 1900, matter: :assay }

fn after(take effects: List<Fact>) -> Chronicle {
  var past = Chronicle.new()
  question = Question { year: 1880, matter: :market }
  past.record(Event { question, outcome: 0, text: "", effects, prominence: :everyday })
  past
}

fn settled(past: Chronicle, seed: u64, decree: Choice? = none) -> Choice {
  rule = Rule {
    needs: [unless(:mine(:closed))],
    outcomes: [
      Outcome { text: "a", odds: 300, sways: [sway(400, :price(:low))] },
      Outcome { text: "b", odds: 500, needs: [when(:mine(:booming))] },
    ],
    otherwise: "neither",
  }

  Occasion { past, question: asked }.settle(rule, seed, decree)
}

test "outcomes come up as often as their odds say" {
  for (effects, first, second) in [
    (List<Fact>(), 300, 0),
    ([:price(:low)], 700, 0),
    ([:mine(:booming)], 300, 350),
  ] {
    past = after(effects)
    choices = List.filled_by(4000, seed => settled(past, u64(seed)))
    expect (choices.count(choice => choice == :outcome(0)) / 4 - first).abs() < 25
    expect (choices.count(choice => choice == :outcome(1)) / 4 - second).abs() < 25
  }
}

test "better odds never take away what luck gave" (seed: u64) {
  if settled(after([]), seed) == :outcome(0) {
    expect settled(after([:price(:low)]), seed) == :outcome(0)
  }
}

test "a decree overrules luck" (seed: u64) {
  choice: Choice = each(:outcome(0), :outcome(1), :nothing)
  expect settled(after([:mine(:booming)]), seed, choice) == choice
}

test "an impossible decree lapses" (seed: u64) {
  expect settled(after([]), seed, :outcome(1)) == settled(after([]), seed)
  expect settled(after([]), seed, :outcome(2)) == settled(after([]), seed)
  expect settled(after([:mine(:closed)]), seed, :outcome(0)) == :nothing
}
