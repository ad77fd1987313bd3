// Tells of what could have happened in one version, and didn't.
import ../chances { Chance }
import ../chronicle { Prominence }
import ../page { Page }
import ../people { Year, first_year, last_year }
import ../rulebook
import ../versions { Version }
import ./annals { Years }

const most_shown = 12

// A possibility, as a reader is told of it.
data Conjecture { year: Year, number: Int, text: Text, prominence: Prominence, chance: Chance }

// Writes the foremost of these years' possibilities that have all of the words in them.
pub fn write_possibilities(edit page: Page, version: Version, years: Years, words: [Text]) {
  var matches = List<Conjecture>()
  for year in years.from..=years.to { matches.append(matches_in(version, year, words)) }

  // The sort is stable, so ties stay in order of year and number.
  matches.sort_by(found => (Int(found.prominence), -found.chance))
  first = matches.first() else {
    write_nearest(edit page, version, years, words)
    return
  }

  for shown in matches.first_items(most_shown) {
    chance = chances.in_words(shown.chance).replace(" ", "~")
    page.entry(version.name_possibility(shown.year, shown.number), "{shown.text} [{chance}]")
  }

  if matches.size > most_shown {
    page.paragraph(
      "And {(matches.size - most_shown).with_commas()} more. Narrow them by years or words."
    )
  }

  page.paragraph(
    "For the first of those, type: decree {version.name_possibility(first.year, first.number)}"
  )
}

fn matches_in(version: Version, year: Year, words: [Text]) -> List<Conjecture> {
  var matches = List<Conjecture>()
  for at, possibility in version.history.possibilities(year) {
    rule = rulebook.rule_for(possibility.question)
    outcome = rule.outcomes[possibility.outcome]
    if not annals.mentions(outcome.text, words) { continue }

    occasion = version.history.occasion(possibility.question)
    matches.push(Conjecture {
      year,
      number: at + 1,
      text: outcome.text,
      prominence: outcome.prominence,
      chance: chances.chance_of(occasion, rule, possibility.outcome),
    })
  }

  matches
}

// Points to the nearest year outside these that has a match. Of two, it's the earlier.
fn write_nearest(edit page: Page, version: Version, years: Years, words: [Text]) {
  var others = List<Year>()
  for year in first_year..=last_year {
    if not years.from <= year <= years.to { others.push(year) }
  }

  others.sort_by(year => max(years.from - year, year - years.to))
  page.paragraph(
    if others.first_where(year => not matches_in(version, year, words).is_empty())
        is some(nearest) {
      "{version.name} has no such possibility then. The nearest is in {nearest}."
    } else {
      "{version.name} has no such possibility."
    }
  )
}
