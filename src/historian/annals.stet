// Reads out one version's chronicle.
import ../page { Page }
import ../people { Year, first_year, last_year }
import ../questions { Question, start_of }
import ../versions { Shelf, Version }

pub data Years { from: Year, to: Year } where from <= to

pub const century = Years { from: first_year, to: last_year }

pub fn write_entry(edit page: Page, version: Version, question: Question) {
  page.entry(version.cite(question), version.telling(question))
}

// Writes the century by decades, without its everyday events.
pub fn write_outline(edit page: Page, version: Version) {
  for year in first_year..=last_year {
    if year % 10 == 0 {
      head_count = version.head_count(start_of(year + 1))
      page.heading("The {year}s, with {head_count.with_noun("person", "people")} in the chronicle")
    }

    for question in version.history.entries(year) {
      is_everyday = version.chronicle().event(question)?.prominence == :everyday
      if not is_everyday or version.history.is_decreed(question) {
        write_entry(edit page, version, question)
      }
    }
  }
}

// Writes every entry of these years that has all of the words in it.
pub fn write_entries(edit page: Page, version: Version, years: Years, words: [Text] = []) {
  var count = 0
  for year in years.from..=years.to {
    for question in version.history.entries(year) {
      if not mentions(version.telling(question), words) { continue }
      write_entry(edit page, version, question)
      count += 1
    }
  }

  if count == 0 {
    page.paragraph("The chronicle of {version.name} records nothing of that.")
  }
}

// Writes an event, and a numbered list of what could be decreed in its place.
pub fn write_choices(edit page: Page, version: Version, question: Question) {
  write_entry(edit page, version, question)
  alternatives = version.history.alternatives(question)
  if alternatives.is_empty() {
    page.paragraph("As things stood, nothing else could have happened. Change an earlier event.")
    return
  }

  page.paragraph("You could decree instead:")
  for at, choice in alternatives {
    page.entry("  {at + 1}", versions.wording(question, choice), column: 5)
  }

  page.paragraph("For the first of those, type: decree {version.cite(question)} 1")
}

pub fn write_versions(edit page: Page, shelf: Shelf, current: Size) {
  for at, version in shelf.versions {
    story = if version.origin is some(origin) {
      "From {shelf.versions[origin.parent].name}, at {version.cite(origin.question)}. {version.telling(origin.question)}"
    } else {
      "The century as luck had it."
    }

    page.entry("{if at == current { "*" } else { " " }} {version.name}", story, column: 6)
  }
}

// The words have to be in lower case.
pub fn mentions(text: Str, words: [Text]) -> Bool {
  lowered = text.lower_ascii()
  words.all(word => lowered.contains(word))
}
