import ../history { Possibility }
import ../samples { PossibilityPick, two_possibilities }
import ./checker { Reader, meets }

// What a fact checker would list. The chance is a plain fraction of a thousand to the sixth.
data Listing { name: Text, text: Text, rank: Int, chance: i128 }

const whole: i128 = 1_000_000_000_000_000_000

fn plain_chance(version: Version, possibility: Possibility) -> i128 {
  question = possibility.question
  var left = whole, chance: i128 = 0
  for outcome in rulebook.rule_for(question).outcomes[..possibility.outcome + 1] {
    sways = outcome.sways.filter(sway => meets(version.history, sway.condition, question))
    odds = outcome.odds + sways.sum(sway => Int(sway.shift))
    can_happen = outcome.needs.all(need => meets(version.history, need, question))
    chance = if not can_happen or odds <= 0 {
      0
    } else if odds >= 1000 {
      left
    } else {
      left * odds / 1000
    }

    left -= chance
  }

  chance
}

fn listings(version: Version, years: Years, word: Str) -> List<Listing> {
  var found = List<Listing>()
  for year in years.from..=years.to {
    for at, possibility in version.history.possibilities(year) {
      outcome = rulebook.rule_for(possibility.question).outcomes[possibility.outcome]
      if outcome.text.lower_ascii().contains(word) {
        found.push(Listing {
          name: "{version.name}{year}?{at + 1}",
          text: outcome.text,
          rank: Int(outcome.prominence),
          chance: plain_chance(version, possibility),
        })
      }
    }
  }

  found
}

fn Listing.bracket(self) -> Text {
  (percent, rest) = (@chance * 100 / whole, @chance * 100 % whole)
  if @chance == 0 { return "[only by decree]" }
  if percent == 0 { return "[under 1%]" }
  "[{if rest * 2 >= whole { percent + 1 } else { percent }}%]"
}

fn expect_true_listing(version: Version, years: Years, word: Str) {
  var page = Page.new()
  write_possibilities(edit page, version, years, [word])
  expect page.text().lines().all(line => line.count("[") == line.count("]"))

  var reader = Reader.new(page), untold = listings(version, years, word)
  if untold.is_empty() {
    expect reader.sees("{version.name} has no such")
    return
  }

  var told = List<Text>()
  while told.size < 12 and untold.find_min_by(each => (each.rank, -each.chance)) is some(at) {
    next = untold.remove(at)
    reader.reads("{next.name} {next.text} {next.bracket()}")
    told.push(next.name)
  }

  if not untold.is_empty() {
    reader.reads("And {untold.size.with_commas()} more. Narrow them by years or words.")
  }

  reader.reads("For the first of those, type: decree {told[0]}")
  reader.finishes()
}

test "whatif lists the right possibilities, with their true chances" (
  seed: u64,
  picks: [PossibilityPick; 2],
) {
  set_time_limit(240s)
  version = two_possibilities(seed, picks).second
  year = (version.origin else panic("it's a branch")).question.year
  years = Years { from: year, to: min(year + 2, last_year) }
  for word in [".", "mine", "dies", "leaves", "shop", "fortune", "mayor", "school", " and "] {
    expect_true_listing(version, years, word)
  }
}
