import ../facts { Post }
import ../history { History }
import ../people { Child }
import ../questions { Matter, start_of }
import ../rule { Choice }
import ../samples {
  ChangedOffice, EventPick, PossibilityPick, altered, changed_office, fates_of_the_mine,
  meeting_for, near_misses, they_meet, they_miss, two_changed_events, two_possibilities,
}
import ../versions { Version }
import ./checker { Book, Books, Reader }
import ./comparison
import ./obituaries

// This is the one way of dying that's always possible.
const illness: Choice = :outcome(4)

// Checks that every version is told of once, and truly.
fn expect_true_lives(shelf: Shelf, books: [Book], person: Person) {
  var page = Page.new()
  write_person(edit page, shelf, person)
  var reader = Reader.new(page)
  reader.reads("{person}, born {person.born}")

  entrance = books.filter_map(book => book.life_of(person).first()?.question)[0]
  var untold = List.filled_by(books.size, at => at)
  while untold.first() is some(first) {
    book = books[first]
    life = book.life_of(person)
    summary = obituaries.summary(book, person, entrance)
    alike = untold.filter(
      at => books[at].life_of(person) == life
        and obituaries.summary(books[at], person, entrance) == summary
    )
    untold.retain(at => not alike.has(at))
    reader.reads("In {in_prose(alike.map(at => books[at].name))}: {summary}")

    origin = shelf.versions[first].origin else {
      for event in life { reader.entry(book, event.question) }
      continue
    }

    with_parent = Books { a: books[origin.parent], b: book }
    fork = with_parent.fork_in_life(person) else continue
    reader.reads("This parts from {with_parent.a.name} in {fork.year}:")
    expect reader.end_of_chain(with_parent) == fork

    rest = life.filter(event => event.question.turn() > fork.turn())
    if not rest.is_empty() { reader.reads("And then, in {book.name}:") }
    for event in rest { reader.entry(book, event.question) }
  }

  reader.finishes()
}

fn expect_true_biographies(shelf: Shelf, stride: Size) {
  books = shelf.versions.map(version => Book.new(version))
  for at, person in Set.of(books.flat_map(book => book.cast())).keys() {
    if at % stride == 0 { expect_true_lives(shelf, books, person) }
  }
}

test "whatever is decreed, what's said of a person is true of each version" (
  seed: u64,
  picks: [EventPick; 2],
  is_in_a_row: Bool,
) {
  set_time_limit(240s)
  expect_true_biographies(two_changed_events(seed, picks, is_in_a_row).shelf, stride: 25)
}

test "person tells the truth of those to whom a possibility is made to happen" (
  seed: u64,
  picks: [PossibilityPick; 2],
) {
  set_time_limit(240s)
  sample = two_possibilities(seed, picks)
  books = sample.shelf.versions.map(version => Book.new(version))
  for question, _ in sample.second.history.decrees {
    for person in question.subjects() { expect_true_lives(sample.shelf, books, person) }
  }
}

test "person tells the truth of everyone in versions that are far apart" {
  set_time_limit(120s)
  expect_true_biographies(fates_of_the_mine(each(3, 8)).shelf, stride: 1)
}

test "person tells the truth of those who never meet, and of their children" {
  set_time_limit(120s)
  expect_true_biographies(near_misses().shelf, stride: 1)
}

// Whether `person` prints one life for versions A and B.
fn is_told_as_one(shelf: Shelf, person: Person) -> Bool {
  var page = Page.new()
  write_person(edit page, shelf, person)
  page.text().contains("In A and B:")
}

test "the report counts exactly the people in both versions whose lives are told apart" (
  seed: u64,
  pick: EventPick,
) {
  set_time_limit(240s)
  ChangedOffice { shelf, original, changed } = changed_office(seed, pick)
  study = Study { a: original, b: changed }
  in_both = Set.of(Book.new(study.a).cast()).intersection(Set.of(Book.new(study.b).cast()))
  told_apart = in_both.count(person => not is_told_as_one(shelf, person))

  var page = Page.new()
  comparison.write_report(edit page, study)
  expect page.text().lines().first_where(line => line.ends_with("lived differently."))
    == "Of the {in_both.size} people who are in both, {told_apart} lived differently."
}

// Returns the offices that each person held, and the years that they ended in them.
fn tenures(chronicle: Chronicle) -> Map<Person, List<(Post, Int)>> {
  var held = Map<Person, List<(Post, Int)>>()
  for year in people.first_year..=last_year {
    for post in Post.all {
      if chronicle.state(:post(post, none), start_of(year + 1)) is :post(_, some(holder)) {
        held.get_or_insert(holder, []).push((post, year))
      }
    }
  }

  held
}

test "whoever holds an office for longer in one version is told of twice, and truly" (
  seed: u64,
  pick: EventPick,
) {
  set_time_limit(240s)
  ChangedOffice { shelf, original, changed } = changed_office(seed, pick)
  books = shelf.versions.map(version => Book.new(version))
  in_a = tenures(original.history.chronicle)
  in_b = tenures(changed.history.chronicle)
  for person in Set.of(in_a.keys() + in_b.keys()) {
    expect in_a.get(person) == in_b.get(person) or not is_told_as_one(shelf, person)
    expect_true_lives(shelf, books, person)
  }
}

test "the reason that a couple have no child is true in any year" (seed: u64, pick: EventPick) {
  set_time_limit(120s)
  book = Book.new(Version { name: "B", history: altered(History.new(seed), pick), origin: none })
  for meeting, _ in book.events {
    :meeting(mother, father) = meeting.matter else continue
    for year in meeting.year..=min(meeting.year + 10, people.last_year) {
      birth = Question { year, matter: :birth(mother, father) }
      if book.events.has(birth) { continue }

      expect absence(birth, book.history.chronicle) == obituaries.reason_for_absence(book, birth)
    }
  }
}

test "a couple aren't together once either or both have died, whether courting or married" (
  seed: u64,
  couple: u8,
  delay: u8,
) {
  set_time_limit(240s)
  original = History.new(seed)
  meeting = meeting_for(original, couple)
  :meeting(mother, father) = meeting.matter else panic("it's a meeting")
  year = Year.of(meeting.year + 1 + Int(delay) % 4) else return
  choices: List<List<Person>> = [[mother], [father], [mother, father]]
  for dying in choices {
    var history = copy original
    for person in dying {
      history = history.branch(Question { year, matter: :death(person) }, illness)
    }

    // Someone who has left town can't be made to die.
    if dying.all(person => history.chronicle.holds(:presence(person, :gone), start_of(year))) {
      continue
    }

    for due in year..=min(year + 2, last_year) {
      expect absence(Question { year: due, matter: :birth(mother, father) }, history.chronicle)
        == "Never born: {mother} and {father} meet, but are not together in {due}."
    }
  }
}

fn who_is_changed_by(fact: Fact) -> Person? {
  match fact {
    :presence(person, _) | :bond(person, _) | :trade(person, _) | :means(person, _) => person
    :mark(person, _, _) | :post(_, some(person)) => person
    else => none
  }
}

test "whatever changes someone who's in town is an event in their life" (
  seed: u64,
  pick: EventPick,
) {
  set_time_limit(120s)
  chronicle = altered(History.new(seed), pick).chronicle
  lives = Map.of(chronicle.cast(), person => (person, life_of(person, chronicle)))
  for event in chronicle.events {
    for person in event.effects.filter_map(fact => who_is_changed_by(fact)) {
      if chronicle.holds(:presence(person, :here), event.question.turn()) {
        expect lives[person].has(event)
      }
    }
  }
}

// Returns a version in which a child's parents first meet just after the child would have been
// born. There's none if one of them is no longer free by then.
fn with_late_meeting(original: History, child: Child) -> History? {
  meeting = Matter.meeting(child.mother, child.father)
  too_late = Question { year: child.born, matter: meeting }
  var history = original.branch(too_late, they_meet)
  while history.chronicle.events.first_where(event => event.question.matter == meeting)
      is some(first) {
    if first.question == too_late { return history }
    history = history.branch(first.question, they_miss)
  }

  none
}

test "a child who is never born is told what became of the parents" {
  set_time_limit(120s)
  original = History.new(8)
  for child in original.chronicle.children() {
    late = with_late_meeting(original, child) else continue
    birth = Question { year: child.born, matter: :birth(child.mother, child.father) }
    meeting = Question { year: child.born, matter: :meeting(child.mother, child.father) }
    lead = "Never born: {child.mother} and {child.father}"
    expect absence(birth, original.branch(birth, :nothing).chronicle)
      == "{lead} marry, but have no child in {child.born}."
    expect absence(birth, late.chronicle) == "{lead} meet too late."
    expect absence(birth, late.chronicle.until(meeting.turn())) == "{lead} never meet."
    return
  }

  panic("some couple can be kept waiting")
}
