// Reads out one version's chronicle.
import ../page { Page }
import ../people { Year, first_year, last_year }
import ../questions { Question, start_of }
import ../versions { Version }

pub data Years { from: Year, to: Year } where from <= to

pub const century = Years { from: first_year, to: last_year }

pub fn write_entry(edit page: Page, version: Version, question: Question) {
  citation = version.citation(question) else panic("only a version's own entries are written")
  page.entry(citation, version.telling(question))
}

// Writes the century by decades, without its everyday events.
pub fn write_outline(edit page: Page, version: Version) {
  for year in first_year..=last_year {
    if year % 10 == 0 {
      residents = version.history.chronicle.residents(start_of(year + 1))
      page.heading(
        "The {year}s, with {residents.size.with_noun("person", "people")} in the chronicle"
      )
    }

    for question in version.entries(year) {
      is_everyday = version.history.chronicle.event(question)?.prominence == :everyday
      if not is_everyday or version.history.is_decreed(question) {
        write_entry(edit page, version, question)
      }
    }
  }
}

// Writes every entry of these years that has all of the words in it.
pub fn write_entries(edit page: Page, version: Version, years: Years, words: [Text] = []) {
  var count = 0
  for year in years.from..=years.to {
    for question in version.entries(year) {
      if not mentions(version.telling(question), words) { continue }
      write_entry(edit page, version, question)
      count += 1
    }
  }

  if count == 0 {
    page.paragraph("The chronicle of {version.name} records nothing of that.")
  }
}

// The words have to be in lower case.
pub fn mentions(text: Str, words: [Text]) -> Bool {
  lowered = text.lower_ascii()
  words.all(word => lowered.contains(word))
}
