// How likely luck alone was to bring an outcome, once its occasion had come.
import ./luck { certain }
import ./rule { Occasion, Outcome, Rule }

// No rule has more outcomes than this, so no question takes more rolls.
pub const most_rolls = 6

// A chance is exact. It counts the ways for that many rolls to fall that would bring the outcome.
pub type Chance = Int where 0 <= it <= all_ways

const all_ways = certain.pow(most_rolls)
const one_percent = all_ways / 100

pub fn chance_of(occasion: Occasion, rule: Rule, outcome: Size) -> Chance {
  require outcome < rule.outcomes.size <= most_rolls

  // The outcomes before it have to fail, and the rolls after its own don't matter.
  var ways = 1
  for at in 0..most_rolls {
    ways *= if at < outcome {
      certain - lucky_rolls(occasion, rule.outcomes[at])
    } else if at == outcome {
      lucky_rolls(occasion, rule.outcomes[at])
    } else {
      certain
    }
  }

  ways
}

// Returns how many of the values that its roll can take would favor this outcome.
fn lucky_rolls(occasion: Occasion, outcome: Outcome) -> Int {
  if not occasion.meets_all(outcome.needs) { return 0 }
  Int(occasion.odds(outcome).clamp(0, certain))
}

pub fn in_words(chance: Chance) -> Text {
  if chance == 0 { return "only by decree" }
  if chance < one_percent { return "under 1%" }
  "{(chance + one_percent / 2) / one_percent}%"
}
