import ./chronicle { Chronicle }
import ./questions { Question }
import ./rule { sway, when }

const asked = Question { year: 1900, matter: :assay }

// Returns the chance of each outcome, in a town where nothing has happened yet.
fn chances_of(take outcomes: List<Outcome>) -> List<Chance> {
  past = Chronicle.new()
  rule = Rule { outcomes }
  List.filled_by(rule.outcomes.size, at => chance_of(Occasion { past, question: asked }, rule, at))
}

fn with_odds(all_odds: [i16]) -> List<Outcome> { all_odds.map(odds => Outcome { text: "", odds }) }

fn told(take outcomes: List<Outcome>) -> List<Text> {
  chances_of(outcomes).map(chance => in_words(chance))
}

test "a chance allows for the outcomes that are tried before it" {
  expect told(with_odds([200, 500, 1000])) == ["20%", "40%", "40%"]
  expect told(with_odds([-50, 0, 1200, 900]))
    == ["only by decree", "only by decree", "100%", "only by decree"]
}

test "an earlier outcome counts as its sways leave it, and not at all if it's impossible" {
  expect told([
    Outcome { text: "", odds: 1000, needs: [when(:mine(:closed))] },
    Outcome { text: "", odds: 100, sways: [sway(400, :mine(:working)), sway(300, :price(:low))] },
    Outcome { text: "", odds: 500 },
  ]) == ["only by decree", "50%", "25%"]
}

test "the longest shot is still told apart from none at all" {
  expect chances_of(with_odds([999, 999, 999, 999, 999, 1])).last() == 1
  expect in_words(1) == "under 1%"
}

test "halves are rounded up, but not to one percent" {
  for (odds, words) in [
    (5, "under 1%"),
    (9, "under 1%"),
    (10, "1%"),
    (14, "1%"),
    (15, "2%"),
    (25, "3%"),
    (995, "100%"),
  ] {
    expect told(with_odds([i16(odds)])) == ["{words}"]
  }

  expect told(with_odds([1, 10])) == ["under 1%", "under 1%"]
  expect told(with_odds([1, 15])) == ["under 1%", "1%"]
}

test "outcomes come up as often as their chances say" {
  rule = Rule {
    outcomes: with_odds(each([200, 35, -5, 500, 130, 700], [600, 0, 300, 1100, 500, 10])),
  }

  past = Chronicle.new()
  choices =
    List.filled_by(4000, seed => Occasion { past, question: asked }.settle(rule, u64(seed), none))
  for at, chance in chances_of(rule.outcomes) {
    count = choices.count(choice => choice == :outcome(at))
    expect (count - chance / (all_ways / 4000)).abs() < 80
    expect chance > 0 or count == 0
  }
}
