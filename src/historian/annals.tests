import ../samples { EventPick, two_changed_events }
import ./checker { Book, Reader }
import ./obituaries

fn expect_true_outline(version: Version, book: Book) {
  var page = Page.new()
  write_outline(edit page, version)
  var reader = Reader.new(page)
  for decade in 1870..1970 by 10 {
    so_far = book.events.values().filter(event => event.question.year <= decade)
    count = so_far.count(event => event.question.matter is :arrival(_) | :birth(_, _))
      - so_far.count(event => obituaries.is_an_ending(event))
    reader.reads("The {decade}s, with {count.with_noun("person", "people")} in the chronicle")
    for question, _ in book.entries {
      if question.year / 10 * 10 != decade { continue }
      if book.is_by_decree(question) or book.events[question].prominence != :everyday {
        reader.entry(book, question)
      }
    }
  }

  reader.finishes()
}

test "a version is read out in full, and its outline has the right entries and head counts" {
  set_time_limit(120s)
  seed: u16 = each(2, 3, 4, 8)
  picks = [EventPick { event: 0, choice: 0 }, EventPick { event: seed, choice: 1 }]
  version = two_changed_events(seed, picks, is_in_a_row: true).second
  book = Book.new(version)
  expect_true_outline(version, book)

  var page = Page.new()
  write_entries(edit page, version, century)
  var reader = Reader.new(page)
  for question, _ in book.entries { reader.entry(book, question) }
  reader.finishes()
}
