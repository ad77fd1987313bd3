// The fact checker reads a whole report, in the order that it's printed. Counts and lists have to
// be exact. The lives that it shows have to be the weightiest, but of other examples any true ones
// will do.
import ../rule { Outcome }
import ../samples {
  EventPick, FatesOfTheMine, PossibilityPick, add_branch, changed_office, couple_kept_apart,
  fates_of_the_mine, first_assay, mine_fails, near_misses, new_shelf, one_sided_decrees, they_meet,
  they_miss, two_changed_events, two_possibilities,
}
import ./checker { Book, Books, Reader, meets, whose_event }
import ./obituaries

fn expect_true_report(study: Study) {
  a = Book.new(study.a)
  b = Book.new(study.b)
  books = Books { a, b }
  var page = Page.new()
  write_report(edit page, study)
  var reader = Reader.new(page)
  reader.reads("The historian compares {b.name} with {a.name}")

  differences = books.differences()
  partings = books.partings()
  parting = partings.first() else {
    reader.reads("They are the same in every event.")
    check_lapses(edit reader, books)
    reader.finishes()
    return
  }

  for question in partings {
    if books.differ_by_decree(question) { reader.difference(books, question) }
  }

  shared = a.events.keys().filter(
    question => question.turn() > parting.turn() and b.events.get(question) == a.events[question]
  )
  expect books.differ_by_decree(parting)
  reader.reads("Nothing differs until that moment in {parting.year}. From there on, the two agree")
  reader.reads("on {shared.size.with_noun("event", "events")}")
  reader.reads("and differ on {differences.size.with_commas()}.")

  check_lapses(edit reader, books)
  check_final_state(edit reader, books)
  check_threads(edit reader, books, differences)
  check_lives(edit reader, books)
  if not shared.is_empty() {
    reader.reads("What happened anyway")
    check_longer_odds(edit reader, books, shared)
    check_sooner_or_later(edit reader, books)
    check_untouched(edit reader, books, shared)
  }

  reader.finishes()
}

// Checks a sentence that contrasts one of these subjects.
fn check_contrast(edit reader: Reader, books: Books, subjects: [Fact], turn: Turn) {
  expect subjects.any(subject => {
    truth = books.contrast(subject, turn)
    reader.skips("{truth[..1].upper_ascii()}{truth[1..]}.")
  })
}

fn check_lapses(edit reader: Reader, books: Books) {
  for question, choice in books.a.history.decrees {
    if books.b.history.decrees.get(question) != choice
        or books.a.is_by_decree(question) == books.b.is_by_decree(question) {
      continue
    }

    (obeyed, lapsed) = if books.a.is_by_decree(question) {
      (books.a, books.b)
    } else {
      (books.b, books.a)
    }

    words = obeyed.entries[question].text.trim_prefix("By decree: ")
    reader.reads("A decree for {question.year} lapses in {lapsed.name}: \"{words}\"")

    rule = rulebook.rule_for(question)
    needs = rule.needs + if choice is :outcome(at) { rule.outcomes[at].needs } else { [] }
    unmet = needs.filter(need => not meets(lapsed.history, need, question))
    cause = reader.citation(books)
    obstacles =
      unmet.map(need => need.fact).filter(fact => books.is_cause(cause, fact, question.turn()))
    check_contrast(edit reader, books, obstacles, question.turn())
  }
}

fn Book.ends_with(self, building: Building) -> Bool {
  @history.chronicle.holds(:stands(building, true), end_of_century)
}

fn Book.head_count(self) -> Int {
  @cast().size - @events.count((_, event) => obituaries.is_an_ending(event))
}

fn check_final_state(edit reader: Reader, books: Books) {
  reader.reads("The town at the end of 1969")
  var subjects: List<Fact> = [:mine(:closed), :post(:mayor, none)]
  for building in Building.all { subjects.push(:stands(building, false)) }
  for subject in subjects {
    if books.a.history.chronicle.state(subject, end_of_century)
        != books.b.history.chronicle.state(subject, end_of_century) {
      expect books.accounts_for(reader.citation(books), subject, end_of_century)
      check_contrast(edit reader, books, [subject], end_of_century)
    }
  }

  kept =
    Building.all.filter(building => books.a.ends_with(building) and books.b.ends_with(building))
  if not kept.is_empty() {
    reader.reads("In both it had {in_prose(kept.map(each => "{each.some}"))}.")
  }

  reader.reads("Of the chronicle's people, {books.b.head_count()} lived there in {books.b.name}")
  reader.reads("and {books.a.head_count()} in {books.a.name}.")
}

fn check_threads(edit reader: Reader, books: Books, differences: [Question]) {
  lost = Building.all.filter(building => books.a.ends_with(building) != books.b.ends_with(building))
  if not lost.is_empty() {
    title = reader.prose()
    cause = reader.end_of_chain(books)
    expect lost.any(building => {
      without = if books.a.ends_with(building) { books.b.name } else { books.a.name }
      title == "Why {without} ends without {building.the}"
        and books.accounts_for(cause, :stands(building, false), end_of_century)
    })
  }

  new_mayors = differences.filter(
    question => question.matter is :candidacy(_) and not books.a.events.has(question)
  )
  if not new_mayors.is_empty() {
    title = reader.prose()
    election = reader.end_of_chain(books)
    expect new_mayors.has(election)

    mayor = whose_event(election)[0]
    expect title
      == if books.a.cast().has(mayor) {
        "Why {mayor} became mayor in {election.year}"
      } else {
        "Why {mayor}, a stranger to {books.a.name}, became mayor"
      }
  }

  ripples = differences.filter(question => not books.differ_by_decree(question))
  if lost.is_empty() and new_mayors.is_empty() and ripples.last() is some(last) {
    reader.reads("The last ripple, in {last.year}")
    expect reader.end_of_chain(books) == last
  }
}

// Weighs the part of someone's life that's in `a` and not in `b`. Someone else's election is no
// part of that.
fn weight_only_in(a: Book, b: Book, person: Person) -> Int {
  in_b = b.life_of(person)
  events = a.life_of(person).filter(
    event => not in_b.has(event)
      and (not event.text.contains("is elected mayor") or whose_event(event.question) == [person])
  )
  events.sum(event => [6, 4, 1][Int(event.prominence)])
}

fn Books.weight_of_change(self, person: Person) -> Int {
  weight_only_in(@a, @b, person) + weight_only_in(@b, @a, person)
}

fn check_lives(edit reader: Reader, books: Books) {
  cast_a = Set.of(books.a.cast())
  cast_b = Set.of(books.b.cast())
  in_both = cast_a.intersection(cast_b)
  var changed = in_both.keys().filter(person => books.a.life_of(person) != books.b.life_of(person))
  reader.reads("Lives Of the {in_both.size} people who are in both,")
  reader.reads("{changed.size} lived differently.")
  for _ in 0..min(changed.size, 3) {
    fork = reader.citation(books)
    person = changed.first_where(
      person => reader.sees("{person}, whose two lives part in {fork.year}.")
        and books.fork_in_life(person) == fork
    ) else panic("nobody of that name has lives that part there")
    expect books.weight_of_change(person) == changed.map(each => books.weight_of_change(each)).max()
    changed.retain(other => other != person)
    reader.reads("{person}, whose two lives part in {fork.year}.")
    for book in [books.a, books.b] {
      reader.reads("In {book.name}: {obituaries.summary(book, person, fork)}")
    }
  }

  check_missing(edit reader, books, cast_a.difference(cast_b))
  check_missing(edit reader, Books { a: books.b, b: books.a }, cast_b.difference(cast_a))
}

// These people are in `books.a`, and not in `books.b`.
fn check_missing(edit reader: Reader, books: Books, take missing: Set<Person>) {
  match missing.size {
    0 => return
    1 => reader.reads("1 person is only in {books.a.name}:")
    2 | 3 => reader.reads("{missing.size} people are only in {books.a.name}:")
    else => reader.reads("{missing.size} people are only in {books.a.name}, among them:")
  }

  for _ in 0..min(missing.size, 3) {
    entrance = reader.cited(books)
    person = whose_event(entrance)[0]
    expect missing.has(person) and books.a.life_of(person)[0].question == entrance
    expect books.weight_of_change(person) == missing.map(each => books.weight_of_change(each)).max()
    missing.swap_remove(person)
    reader.reads(books.a.entries[entrance].citation)
    reader.reads("{person}. {obituaries.summary(books.a, person, entrance)}")
    reader.reads("In {books.b.name}: {obituaries.summary(books.b, person, entrance)}")
  }
}

fn Book.outcome(self, question: Question) -> Outcome {
  rulebook.rule_for(question).outcomes[@events[question].outcome]
}

// Returns how far each of an event's sways moved its odds.
fn Book.pulls(self, question: Question) -> List<Int> {
  @outcome(question).sways
    .map(sway => if meets(@history, sway.condition, question) { Int(sway.shift) } else { 0 })
}

// Checks the next of the historian's examples, which has to be one of these and can't come twice.
fn check_example(edit reader: Reader, books: Books, edit candidates: List<Question>) -> Question {
  question = reader.cited(books)
  expect candidates.has(question)
  candidates.retain(other => other != question)
  reader.entry(books.b, question)
  question
}

fn check_longer_odds(edit reader: Reader, books: Books, shared: [Question]) {
  var survivors = shared.filter(
    question => not books.a.is_by_decree(question)
      and not books.b.is_by_decree(question)
      and books.b.pulls(question).sum() < books.a.pulls(question).sum()
  )
  if survivors.is_empty() { return }

  reader.reads("Against longer odds in {books.b.name}:")
  expect reader.sees_citation()
  while reader.sees_citation() {
    question = check_example(edit reader, books, edit survivors)
    sways = books.b.outcome(question).sways
    hindrances = List
      .filled_by(sways.size, at => at)
      .filter(at => books.b.pulls(question)[at] < books.a.pulls(question)[at])
    expect hindrances.any(
      at => reader.skips("Yet {books.contrast(sways[at].condition.fact, question.turn())}.")
    )
  }
}

// Returns the first event at which a version reached each of its milestones.
fn Book.milestones(self) -> Map<Fact, Question> {
  var firsts = Map<Fact, Question>()
  for question, event in @events {
    milestone: Fact = match question.matter {
      :assay if event.text.starts_with("The mine fails") => :mine(:closed)
      :founding(building, _) => :stands(building, true)
      :candidacy(mayor) => :post(:mayor, mayor)
      :wedding(bride, groom) if event.text.contains("marries") => :bond(bride, :married(groom))
      else => continue
    }

    if not firsts.has(milestone) { firsts[milestone] = question }
  }

  firsts
}

fn check_sooner_or_later(edit reader: Reader, books: Books) {
  reached_in_b = books.b.milestones()
  var detours = books.a.milestones().filter_map((milestone, in_a) => {
    in_b = try reached_in_b.get(milestone)
    is_detour = in_a.year != in_b.year and books.differ_on(in_a) and books.differ_on(in_b)
    if is_detour { (in_a, in_b) } else { none }
  })

  if detours.is_empty() { return }

  reader.reads("Sooner or later:")
  for _ in 0..min(detours.size, 3) {
    in_a = reader.cited(books)
    reader.entry(books.a, in_a)
    in_b = reader.cited(books)
    reader.entry(books.b, in_b)
    expect detours.has((in_a, in_b))
    detours.retain(detour => detour != (in_a, in_b))
  }
}

fn check_untouched(edit reader: Reader, books: Books, shared: [Question]) {
  var untouched = shared.filter(question => books.changed_facts(question).is_empty())
  if untouched.is_empty() { return }

  reader.reads("Untouched, since nothing that bore on them had changed:")
  reader.reads("{untouched.size.with_noun("event", "events")}, including")
  expect reader.sees_citation()
  while reader.sees_citation() { _ = check_example(edit reader, books, edit untouched) }
}

test "whatever is decreed, every statement in the report is true" (
  seed: u64,
  picks: [EventPick; 2],
  is_in_a_row: Bool,
) {
  set_time_limit(240s)
  sample = two_changed_events(seed, picks, is_in_a_row)
  expect_true_report(Study { a: sample.first, b: sample.second })
}

test "the report is true when the decree is about an office" (seed: u64, pick: EventPick) {
  set_time_limit(240s)
  sample = changed_office(seed, pick)
  expect_true_report(Study { a: sample.original, b: sample.changed })
}

test "the report is true when what's decreed had never happened" (
  seed: u64,
  picks: [PossibilityPick; 2],
) {
  set_time_limit(240s)
  sample = two_possibilities(seed, picks)
  expect_true_report(Study { a: sample.first, b: sample.second })
}

test "the report is true when a decree only changes how something happens" (
  seed: u64,
  pick: EventPick,
) {
  set_time_limit(240s)
  sample = one_sided_decrees(seed, pick, :vary).after_failure
  expect_true_report(Study { a: sample.lacking, b: sample.decreed })
}

test "the report is true of versions that are far apart, either way round" {
  set_time_limit(120s)
  FatesOfTheMine { original, booming, failed, thin, .. } = fates_of_the_mine(each(3, 8))
  (a, b) = each((original, failed), (booming, failed), (failed, booming), (thin, booming))
  expect_true_report(Study { a, b })
}

test "the report is true when a decree changes little, or has been taken back" {
  set_time_limit(120s)
  var (shelf, original) = new_shelf(8)
  meeting = original.history.chronicle.events.last_where(
    event => event.question.year < 1965 and event.question.matter is :meeting(_, _)
  )?.question else panic("somebody meets")
  missed = add_branch(edit shelf, original, meeting, they_miss)
  restored = add_branch(edit shelf, missed, meeting, they_meet)
  failed = add_branch(edit shelf, original, first_assay, mine_fails)
  (a, b) = each((original, missed), (original, restored), (restored, failed))
  expect_true_report(Study { a, b })
}

test "the report is true when two people never meet, set against a miss or another branch" (
  seed: u64,
  couple: u8,
  pick: EventPick,
) {
  set_time_limit(240s)
  sample = couple_kept_apart(seed, couple, pick)
  expect_true_report(Study { a: sample.missed, b: sample.apart })
  expect_true_report(Study { a: sample.apart, b: sample.branch })
}

test "the report is true of any two ways of keeping one couple apart" {
  set_time_limit(120s)
  shelf = near_misses().shelf
  for a in shelf.versions {
    for b in shelf.versions {
      if a.name != b.name { expect_true_report(Study { a, b }) }
    }
  }
}
