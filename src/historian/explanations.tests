import ../rulebook
import ../samples {
  Fancy, Whim, eventful_shelf, shelf_of, shelf_of_fancies, shelf_of_near_misses,
  shelf_of_preventions, shelf_of_variations,
}
import ./checker { Book, Books, Reader, meets }

fn expect_true_differences(study: Study, books: Books, years: Years) {
  var page = Page.new()
  study.write_differences(edit page, years)
  var reader = Reader.new(page)
  expected = books.differences().filter(question => years.from <= question.year <= years.to)
  for question in expected { reader.difference(books, question) }
  if expected.is_empty() {
    reader.reads("{books.a.name} and {books.b.name} agree on all of that.")
  }

  reader.finishes()
}

fn check_why(edit reader: Reader, books: Books, question: Question, is_parting: Bool) {
  both = "{books.a.name} and {books.b.name}"
  if is_parting {
    told = reader.prose()
    chain = reader.chain(books)
    expect chain.last() == question
    expect told == match chain.size {
      1 => "{both} differ here because you said so."
      2 => "{both} differ here because of a decree, 1 step back."
      else => "{both} differ here because of a decree, {chain.size - 1} steps back."
    }

    return
  }

  for book in [books.a, books.b] {
    if book.entries.has(question) { reader.entry(book, question) }
  }

  // Nothing goes the same way in a version that had no occasion for it.
  needs = rulebook.rule_for(question).needs
  lacking = [books.a, books.b].first_where(
    book => needs.any(need => not meets(book.history, need, question))
  )
  var changed = books.changed_facts(question)
  if lacking is some(book) {
    reader.reads("The occasion never came in {book.name}:")
    changed.retain(fact => needs.any(need => need.fact == fact))
  } else if changed.is_empty() {
    reader.reads("It goes the same way in {both}. Nothing that bore on it was different.")
    return
  } else {
    reader.reads("It goes the same way in {both}, although")
  }

  told = reader.prose()
  contrasted = changed.filter(
    fact => told == "{books.contrast(fact, question.turn())}. This is how that came about:"
  )
  cause = reader.end_of_chain(books, contrasted)
  expect contrasted.any(fact => books.is_cause(cause, fact, question.turn()))
}

fn expect_true_why(study: Study, books: Books, question: Question, is_parting: Bool) {
  var page = Page.new()
  study.write_why(edit page, question)
  var reader = Reader.new(page)
  check_why(edit reader, books, question, is_parting)
  reader.finishes()
}

// Asks why of the decrees, and of entries from all through each chronicle.
fn expect_true_explanations(study: Study, stride: Size) {
  a = Book.new(study.a)
  b = Book.new(study.b)
  books = Books { a, b }
  expect_true_differences(study, books, Years { from: 1878, to: 1880 })
  partings = books.partings()
  for book in [a, b] {
    for at, question in book.entries.keys() {
      if at % stride == 0 or book.is_by_decree(question) {
        expect_true_why(study, books, question, partings.has(question))
      }
    }
  }
}

test "whatever is decreed, why tells the truth about both chronicles" (
  seed: u64,
  whims: [Whim; 2],
  is_in_a_row: Bool,
) {
  set_time_limit(240s)
  shelf = shelf_of(seed, whims[0], whims[1], is_in_a_row)
  expect_true_explanations(Study { a: shelf.versions[1], b: shelf.versions[2] }, stride: 60)
}

test "so it does when what's decreed had never happened" (seed: u64, fancies: [Fancy; 2]) {
  set_time_limit(240s)
  shelf = shelf_of_fancies(seed, fancies)
  expect_true_explanations(Study { a: shelf.versions[0], b: shelf.versions[2] }, stride: 60)
}

test "so it does when a decree only changes how something happens, and of all that it bears on" (
  seed: u64,
  whim: Whim,
) {
  set_time_limit(240s)
  shelf = shelf_of_variations(seed, whim)
  for (a, b, varied) in [(0, 2, 2), (3, 1, 3)] {
    study = Study { a: shelf.versions[a], b: shelf.versions[b] }
    books = Books { a: Book.new(study.a), b: Book.new(study.b) }
    decree = shelf.versions[varied].origin?.question else panic("it's a branch")
    event = shelf.versions[varied].history.chronicle.event(decree) else panic("it happens")
    subjects = event.effects.map(fact => fact.blank())
    partings = books.partings()
    for question in Set.of(books.a.entries.keys() + books.b.entries.keys()) {
      if question == decree
          or books.changed_facts(question).any(
            fact => subjects.has(fact.blank()) and books.is_cause(decree, fact, question.turn())
          ) {
        expect_true_why(study, books, question, partings.has(question))
      }
    }
  }
}

test "so it does when a decree prevents what only one version had, either way round" (
  seed: u64,
  whim: Whim,
) {
  set_time_limit(240s)
  shelf = shelf_of_preventions(seed, whim)
  for (a, b, prevented) in [(0, 2, 2), (3, 1, 3)] {
    study = Study { a: shelf.versions[a], b: shelf.versions[b] }
    books = Books { a: Book.new(study.a), b: Book.new(study.b) }
    decree = shelf.versions[prevented].origin?.question else panic("it's a branch")
    expect_true_why(study, books, decree, books.partings().has(decree))
  }
}

test "so it does of versions that are far apart, and every difference is listed" {
  set_time_limit(120s)
  shelf = eventful_shelf(each(3, 8))
  (a, b) = each((0, 2), (2, 1), (3, 1))
  study = Study { a: shelf.versions[a], b: shelf.versions[b] }
  expect_true_explanations(study, stride: 5)
  expect_true_differences(
    study,
    Books { a: Book.new(study.a), b: Book.new(study.b) },
    annals.century,
  )
}

fn expect_true_search(study: Study, books: Books, words: Str) {
  var page = Page.new()
  study.write_why_of_words(edit page, words.words().map(word => "{word}"))
  var reader = Reader.new(page)
  matches = books.partings().filter(question => {
    [books.a, books.b].any(
      book => book.entries.get(question) is some(entry)
        and words.words().all(word => entry.text.lower_ascii().contains(word))
    )
  })

  if matches.is_empty() {
    reader.reads("No difference between {books.a.name} and {books.b.name} mentions that.")
    reader.finishes()
    return
  }

  expect reader.prose().starts_with("{books.a.name} and {books.b.name} differ here because")
  var told: List<Question> = [reader.end_of_chain(books)]
  if reader.skips("You might also ask about") {
    while reader.sees_citation() {
      question = reader.cited(books)
      reader.difference(books, question)
      told.push(question)
    }
  }

  expect told.all(question => matches.has(question)) and Set.of(told).size == told.size
  if told.size < matches.size { reader.reads("And {matches.size - told.size} more.") }
  reader.finishes()
}

test "why with words accounts for every difference that mentions them" {
  set_time_limit(120s)
  var shelf = eventful_shelf(each(3, 8))
  meeting = shelf.versions[0].history.chronicle.events.first_where(
    event => event.question.matter is :meeting(_, _)
  ) else panic("somebody meets")
  kept_apart = shelf.branch(0, meeting.question, :nothing)

  study = Study { a: shelf.versions[0], b: shelf.versions[each(2, kept_apart)] }
  a = Book.new(study.a)
  b = Book.new(study.b)
  for words in ["school", "mayor reformer", "mine fails", "miss each other", "decree", "dragons"] {
    expect_true_search(study, Books { a, b }, words)
  }
}

test "why and differences are true of any two ways of keeping one couple apart" {
  set_time_limit(120s)
  shelf = shelf_of_near_misses()
  for at, a in shelf.versions {
    for b in shelf.versions[at + 1..] {
      study = Study { a, b }
      books = Books { a: Book.new(a), b: Book.new(b) }
      expect_true_explanations(study, stride: 200)
      expect_true_differences(study, books, annals.century)
      for words in ["never meet", "lucia bruno"] { expect_true_search(study, books, words) }
    }
  }
}
