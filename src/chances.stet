// How likely luck alone was to bring an outcome, once its occasion had come.
import ./luck { certain }
import ./meaning
import ./rule { Occasion, Outcome, Rule }

// No rule has more outcomes than this, so no question takes more rolls.
pub const most_rolls = 6

// A chance is exact. It counts the ways for that many rolls to fall that would bring the outcome.
pub type Chance = Int where 0 <= it <= all_ways

const all_ways = certain.pow(most_rolls)
const one_percent = all_ways / 100

pub fn chance_of(occasion: Occasion, rule: Rule, outcome: Size) -> Chance {
  proved require rule.outcomes.size <= most_rolls
  require outcome < rule.outcomes.size
  claim never panics

  // There's no chance exactly when no luck could have brought it.
  claim (result > 0) == any rolls: [Int] {
    meaning.is_brought_by(rolls, rule, outcome, occasion.past.events, occasion.question.turn())
  }

  // So whatever happens by luck, with any seed, had a chance.
  claim every seed: u64 {
    if meaning.is_verdict(
      :outcome(outcome),
      rule,
      occasion.question,
      seed,
      none,
      occasion.past.events,
    ) {
      result > 0
    }
  }

  // The outcomes before it have to fail, and the rolls after its own don't matter.
  var ways = 1
  for at in 0..most_rolls {
    invariant (ways > 0) == every tried in 0..min(at, outcome + 1) {
      meaning.is_lucky(
        rule.outcomes[tried],
        best_roll(tried, outcome),
        occasion.past.events,
        occasion.question.turn(),
      ) == (tried == outcome)
    }

    ways *= if at < outcome {
      certain - lucky_rolls(occasion, rule.outcomes[at])
    } else if at == outcome {
      lucky_rolls(occasion, rule.outcomes[at])
    } else {
      certain
    }
  }

  spec best_rolls = range_list(0, rule.outcomes.size).map(at => best_roll(at, outcome))
  prove if ways > 0 {
    meaning.is_brought_by(best_rolls, rule, outcome, occasion.past.events, occasion.question.turn())
  }

  ways
}

// The roll at this position that gives an outcome its best hope.
spec fn best_roll(at: Int, outcome: Int) -> Int {
  if at == outcome { 0 } else { certain - 1 }
}

// Returns how many of the values that its roll can take would favor this outcome.
fn lucky_rolls(occasion: Occasion, outcome: Outcome) -> Int {
  if not occasion.meets_all(outcome.needs) { return 0 }
  Int(occasion.odds(outcome).clamp(0, certain))
}

pub fn in_words(chance: Chance) -> Text {
  claim (result == "only by decree") == (chance == 0)

  if chance == 0 { return "only by decree" }
  if chance < one_percent { return "under 1%" }
  "{(chance + one_percent / 2) / one_percent}%"
}
