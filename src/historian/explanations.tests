import ../rulebook
import ../samples {
  EventPick, FatesOfTheMine, OneSidedDecree, OneSidedDecrees, PossibilityPick, add_branch,
  fates_of_the_mine, meetings, near_misses, one_sided_decrees, they_miss, two_changed_events,
  two_possibilities,
}
import ./checker { Book, Books, Reader, meets }

// Two versions, both as the historian studies them and as the fact checker has read them.
type Audit { a: read Version, b: read Version, book_a: Book, book_b: Book }

fn Audit.new(a: Version, b: Version) -> Audit {
  Audit { a, b, book_a: Book.new(a), book_b: Book.new(b) }
}

fn Audit.study(self) -> Study { Study { a: @a, b: @b } }

fn Audit.books(self) -> Books { Books { a: @book_a, b: @book_b } }

fn Audit.expect_true_differences(self, years: Years) {
  books = @books()
  var page = Page.new()
  @study().write_differences(edit page, years)
  var reader = Reader.new(page)
  expected = books.differences().filter(question => years.from <= question.year <= years.to)
  for question in expected { reader.difference(books, question) }
  if expected.is_empty() {
    reader.reads("{books.a.name} and {books.b.name} agree on all of that.")
  }

  reader.finishes()
}

fn check_why(edit reader: Reader, books: Books, question: Question, is_parting: Bool) {
  both = "{books.a.name} and {books.b.name}"
  if is_parting {
    told = reader.prose()
    chain = reader.chain(books)
    expect chain.last() == question
    expect told == match chain.size {
      1 => "{both} differ here because you said so."
      2 => "{both} differ here because of a decree, 1 step back."
      else => "{both} differ here because of a decree, {chain.size - 1} steps back."
    }

    return
  }

  for book in [books.a, books.b] {
    if book.entries.has(question) { reader.entry(book, question) }
  }

  // Nothing goes the same way in a version that had no occasion for it.
  needs = rulebook.rule_for(question).needs
  lacking = [books.a, books.b].first_where(
    book => needs.any(need => not meets(book.history, need, question))
  )
  var changed = books.changed_facts(question)
  if lacking is some(book) {
    reader.reads("The occasion never came in {book.name}:")
    changed.retain(fact => needs.any(need => need.fact == fact))
  } else if changed.is_empty() {
    reader.reads("It goes the same way in {both}. Nothing that bore on it was different.")
    return
  } else {
    reader.reads("It goes the same way in {both}, although")
  }

  told = reader.prose()
  contrasted = changed.filter(
    fact => told == "{books.contrast(fact, question.turn())}. This is how that came about:"
  )
  cause = reader.end_of_chain(books, contrasted)
  expect contrasted.any(fact => books.is_cause(cause, fact, question.turn()))
}

// Asks why of each of the questions.
fn Audit.expect_true_why(self, questions: [Question]) {
  partings = @books().partings()
  for question in questions {
    var page = Page.new()
    @study().write_why(edit page, question)
    var reader = Reader.new(page)
    check_why(edit reader, @books(), question, partings.has(question))
    reader.finishes()
  }
}

// Asks why of the decrees, and of entries from all through each chronicle.
fn Audit.expect_true_explanations(self, stride: Size) {
  @expect_true_differences(Years { from: 1878, to: 1880 })
  var asked = List<Question>()
  for book in [@book_a, @book_b] {
    for at, question in book.entries.keys() {
      if at % stride == 0 or book.is_by_decree(question) { asked.push(question) }
    }
  }

  @expect_true_why(asked)
}

test "whatever is decreed, why tells the truth about both chronicles" (
  seed: u64,
  picks: [EventPick; 2],
  is_in_a_row: Bool,
) {
  set_time_limit(240s)
  sample = two_changed_events(seed, picks, is_in_a_row)
  Audit(sample.first, sample.second).expect_true_explanations(stride: 60)
}

test "why tells the truth when what's decreed had never happened" (
  seed: u64,
  picks: [PossibilityPick; 2],
) {
  set_time_limit(240s)
  sample = two_possibilities(seed, picks)
  Audit(sample.original, sample.second).expect_true_explanations(stride: 60)
}

test "why tells the truth of a decree that only changes how something happens, and of its sequels" (
  seed: u64,
  pick: EventPick,
) {
  set_time_limit(240s)
  OneSidedDecrees { after_failure, in_original } = one_sided_decrees(seed, pick, :vary)
  Audit(after_failure.lacking, after_failure.decreed).expect_true_sequels(after_failure)
  Audit(in_original.decreed, in_original.lacking).expect_true_sequels(in_original)
}

// Asks why of the decreed entry, and of each entry that one of its effects bore on.
fn Audit.expect_true_sequels(self, decree: OneSidedDecree) {
  books = @books()
  event = decree.decreed.history.chronicle.event(decree.question) else panic("it happens")
  subjects = event.effects.map(fact => fact.blank())
  entries = Set.of(books.a.entries.keys() + books.b.entries.keys()).keys()
  @expect_true_why(entries.filter(question => {
    question == decree.question
      or books.changed_facts(question).any(
        fact => subjects.has(fact.blank())
          and books.is_cause(decree.question, fact, question.turn())
      )
  }))
}

test "why tells the truth when a decree prevents what only one version had, either way round" (
  seed: u64,
  pick: EventPick,
) {
  set_time_limit(240s)
  OneSidedDecrees { after_failure, in_original } = one_sided_decrees(seed, pick, :prevent)
  Audit(after_failure.lacking, after_failure.decreed).expect_true_why([after_failure.question])
  Audit(in_original.decreed, in_original.lacking).expect_true_why([in_original.question])
}

test "why tells the truth of versions that are far apart, and every difference is listed" {
  set_time_limit(120s)
  FatesOfTheMine { original, booming, failed, thin, .. } = fates_of_the_mine(each(3, 8))
  (a, b) = each((original, failed), (failed, booming), (thin, booming))
  audit = Audit(a, b)
  audit.expect_true_explanations(stride: 5)
  audit.expect_true_differences(annals.century)
}

fn Audit.expect_true_search(self, words: Str) {
  books = @books()
  var page = Page.new()
  @study().write_why_of_words(edit page, words.words().map(word => "{word}"))
  var reader = Reader.new(page)
  matches = books.partings().filter(question => {
    [books.a, books.b].any(
      book => book.entries.get(question) is some(entry)
        and words.words().all(word => entry.text.lower_ascii().contains(word))
    )
  })

  if matches.is_empty() {
    reader.reads("No difference between {books.a.name} and {books.b.name} mentions that.")
    reader.finishes()
    return
  }

  expect reader.prose().starts_with("{books.a.name} and {books.b.name} differ here because")
  var told: List<Question> = [reader.end_of_chain(books)]
  if reader.skips("You might also ask about") {
    while reader.sees_citation() {
      question = reader.cited(books)
      reader.difference(books, question)
      told.push(question)
    }
  }

  expect told.all(question => matches.has(question)) and Set.of(told).size == told.size
  if told.size < matches.size { reader.reads("And {matches.size - told.size} more.") }
  reader.finishes()
}

test "why with words accounts for every difference that mentions them" {
  set_time_limit(120s)
  var sample = fates_of_the_mine(each(3, 8))
  meeting = meetings(sample.original.history)[0]
  missed = add_branch(edit sample.shelf, sample.original, meeting, they_miss)
  other = each(sample.failed, missed)
  audit = Audit(sample.original, other)
  for words in ["school", "mayor reformer", "mine fails", "miss each other", "decree", "dragons"] {
    audit.expect_true_search(words)
  }
}

test "why and differences are true of any two ways of keeping one couple apart" {
  set_time_limit(120s)
  shelf = near_misses().shelf
  for at, a in shelf.versions {
    for b in shelf.versions[at + 1..] {
      audit = Audit(a, b)
      audit.expect_true_explanations(stride: 200)
      audit.expect_true_differences(annals.century)
      for words in ["never meet", "lucia bruno"] { audit.expect_true_search(words) }
    }
  }
}
