// A fact checker, who reads the historian's printed words from first to last, and checks each
// statement against the two chronicles. It uses none of the historian's code, nor src/causes.stet,
// and it needs no new quotations when the rules' odds change.
//
// It shares these with the program, and takes them on trust, so it would miss a slip in one:
// - The rules, the dice and the order of questions (`rule_for`, `luck.roll`, `Question.turn`).
// - A history's events and decrees, and its chronicle's lookups, such as `holds` and `state`.
//   src/model.tests and src/chronicle.tests check those.
// - `Occasion.settle` and `meets_all`, when it asks what would have followed luck's event. They're
//   proved to agree with src/meaning.stet.
// - `facts.contrast`, for the words of a contrast. src/facts.tests spells those out.
// - Who a child is, and how a name or a list is written (`people.child_of`, `in_prose`).
import ../chronicle { Event }
import ../facts { Fact }
import ../history { History }
import ../luck
import ../page { Page }
import ../people { Person }
import ../questions { Question, Turn, end_of_century }
import ../rule { Condition, Occasion, Outcome }
import ../rulebook
import ../versions { Version }

pub data Entry { citation: Text, text: Text }

// One version, as a reader of its whole chronicle knows it.
pub data Book {
  name: Text,
  history: History,
  events: Map<Question, Event>,
  entries: Map<Question, Entry>,
  lives: Map<Person, List<Event>>,
}

pub fn Book.new(version: Version) -> Book {
  history = version.history
  happenings = history.chronicle.events.filter(event => not event.text.ends_with("never meet."))
  events = Map.of(happenings, event => (event.question, event))
  var texts = Map.of(history.chronicle.events, event => (event.question, event.text))
  for question, choice in history.decrees {
    rule = rulebook.rule_for(question)
    if not rule.needs.all(need => meets(history, need, question)) { continue }
    if choice is :outcome(at) {
      if texts.get(question) == rule.outcomes[at].text {
        texts[question] = "By decree: {texts[question]}"
      }
    } else if rule.otherwise is some(words) {
      texts[question] = "By decree: {words}"
    }
  }

  var entries = Map<Question, Entry>(), counts = Map<Int, Int>()
  for question in texts.keys().sorted_by(question => question.turn()) {
    counts.increment(question.year)
    citation = "{version.name}{question.year}.{counts[question.year]}"
    entries[question] = Entry { citation, text: texts[question] }
  }

  var lives = Map<Person, List<Event>>(), mayor: Person? = none
  for event in happenings {
    for person in whose_event(event.question) { lives.get_or_insert(person, []).push(event) }
    match event.question.matter {
      :vacancy(_, holder) if event.text.contains("no more work") => lives[holder].push(event)
      :vacancy(:mayor, _) => mayor = none
      :candidacy(winner) => {
        if mayor is some(loser) { lives[loser].push(event) }
        mayor = winner
      }
      else => {}
    }
  }

  Book { name: version.name, history, events, entries, lives }
}

// Returns the people whose lives an event belongs to. A newborn comes before its parents.
pub fn whose_event(question: Question) -> List<Person> {
  turn = question.turn()
  match question.matter {
    :market | :assay | :calamity(_) | :blaze(_) | :closing(_) | :vacancy(_, _) => []
    :birth(mother, father) => [people.child_of(mother, father, question.year), mother, father]
    :meeting(_, _) | :wedding(_, _) => [turn.first, turn.second]
    :uprooting(child) | :inheritance(child) | :schooling(child) => [child.person()]
    else => [turn.first]
  }
}

pub fn meets(history: History, condition: Condition, question: Question) -> Bool {
  history.chronicle.holds(condition.fact, question.turn()) == condition.is_wanted
}

pub fn Book.is_by_decree(self, question: Question) -> Bool {
  @entries.get(question) is some(entry) and entry.text.starts_with("By decree:")
}

fn Book.keeps_apart(self, question: Question) -> Bool {
  @entries.get(question) is some(entry) and entry.text.ends_with("never meet.")
}

// Returns the event that the dice would have given for this entry, if any.
fn Book.by_the_dice(self, question: Question) -> Outcome? {
  for at, outcome in rulebook.rule_for(question).outcomes {
    sways = outcome.sways.filter(sway => meets(@history, sway.condition, question))
    odds = outcome.odds + sways.sum(sway => Int(sway.shift))
    if outcome.needs.all(need => meets(@history, need, question))
        and luck.roll(question.dice(@history.seed), at) < odds {
      return outcome
    }
  }

  none
}

// Whether this entry is by decree, and the dice would have given something else.
fn Book.is_against_luck(self, question: Question) -> Bool {
  @is_by_decree(question) and @events.get(question)?.text != @by_the_dice(question)?.text
}

pub fn Book.cast(self) -> List<Person> { @lives.keys() }

pub fn Book.life_of(self, person: Person) -> List<Event> { @lives.get(person) else [] }

// The two versions that an answer is about.
pub data Books { a: read Book, b: read Book }

pub fn Books.differ_on(self, question: Question) -> Bool {
  @a.events.get(question)?.text != @b.events.get(question)?.text
}

pub fn Books.differences(self) -> List<Question> {
  questions = @a.events.keys() + @b.events.keys().filter(question => not @a.events.has(question))
  questions.filter(question => @differ_on(question)).sorted_by(question => question.turn())
}

// Whether the events differ here, or only one version keeps two people apart from here on.
fn Books.go_two_ways(self, question: Question) -> Bool {
  @differ_on(question) or @a.keeps_apart(question) != @b.keeps_apart(question)
}

// Returns the differences, and the entries that keep apart two who meet later in the other version.
pub fn Books.partings(self) -> List<Question> {
  var partings = @differences()
  for (book, other) in [(@a, @b), (@b, @a)] {
    for question, _ in book.history.decrees {
      if book.keeps_apart(question)
          and other.events.any(
            (met, _) => met.matter == question.matter and met.year > question.year
          ) {
        partings.push(question)
      }
    }
  }

  partings.sorted_by(question => question.turn())
}

pub fn Books.differ_by_decree(self, question: Question) -> Bool {
  @go_two_ways(question)
    and @a.history.decrees.get(question) != @b.history.decrees.get(question)
    and (@a.is_against_luck(question) or @b.is_against_luck(question) or not @differ_on(question))
}

// If a decree only changed how something happened that's missing from the other version, returns
// what would have happened without it.
fn Books.without_decree(self, question: Question) -> Outcome? {
  (book, other) = if @a.events.has(question) { (@a, @b) } else { (@b, @a) }
  if not book.events.has(question) or other.entries.has(question) { return none }
  if @differ_by_decree(question) { book.by_the_dice(question) } else { none }
}

// Whether a decree here is the whole reason for this entry, or else for a fact that it changed and
// any later difference that came of that.
fn Books.is_whole_reason(
  self,
  question: Question,
  fact: Fact? = none,
  later: Question? = none,
) -> Bool {
  anyway = @without_decree(question) else return @differ_by_decree(question)
  changed = fact else return false

  // It is if what the dice gave would have left the versions agreeing, or ruled out the later
  // event.
  (book, other) = if @a.events.has(question) { (@a, @b) } else { (@b, @a) }
  var past = book.history.chronicle.until(question.turn())
  past.record(Event { ..book.events[question], effects: anyway.effects })
  if past.holds(changed, end_of_century)
      == other.history.chronicle.holds(changed, question.turn()) {
    return true
  }

  effect = later else return false
  for event in book.history.chronicle.events {
    if event.question.turn() > question.turn() { past.record(event) }
  }

  rule = rulebook.rule_for(effect)
  occasion = Occasion { past, question: effect }
  (book.history.choice(effect) is :outcome(at)
      and not occasion.meets_all(rule.needs + rule.outcomes[at].needs))
    or occasion.settle(rule, book.history.seed, book.history.decrees.get(effect))
      == other.history.choice(effect)
}

// Returns the question at which a person's two lives stop being the same.
pub fn Books.fork_in_life(self, person: Person) -> Question? {
  in_a = @a.life_of(person)
  in_b = @b.life_of(person)
  var at = 0
  while at < in_a.size and in_b.get(at) == in_a[at] { at += 1 }
  [in_a.get(at)?.question, in_b.get(at)?.question]
    .filter_map(question => question)
    .min_by(question => question.turn())
}

pub fn Books.disagree(self, fact: Fact, turn: Turn) -> Bool {
  @a.history.chronicle.holds(fact, turn) != @b.history.chronicle.holds(fact, turn)
}

// Returns the facts that bore on a question, and were true in only one version.
pub fn Books.changed_facts(self, question: Question) -> List<Fact> {
  rule = rulebook.rule_for(question)
  var listed = rule.needs.map(need => need.fact)
  for outcome in rule.outcomes {
    listed += outcome.needs.map(need => need.fact) + outcome.sways.map(sway => sway.condition.fact)
  }

  listed.filter(fact => @disagree(fact, question.turn()))
}

pub fn Books.contrast(self, subject: Fact, turn: Turn) -> Text {
  (in_b, in_a) = facts.contrast(
    @b.history.chronicle.state(subject, turn),
    @a.history.chronicle.state(subject, turn),
  )
  expect in_a.predicate != in_b.predicate or not @disagree(subject, turn)
  "{in_b.subject} {in_b.predicate} in {@b.name}, but {in_a.predicate} in {@a.name}"
}

// Whether this question went two ways, and gave one of the versions its state as of the turn.
pub fn Books.accounts_for(self, question: Question, subject: Fact, turn: Turn) -> Bool {
  @differ_on(question)
    and (@a.history.chronicle.setting(subject, turn)?.question == question
      or @b.history.chronicle.setting(subject, turn)?.question == question)
}

// Whether this question went two ways, and is why a fact is true in only one version as of the
// turn: it changed where the fact is true, and no event has changed that since.
pub fn Books.is_cause(self, question: Question, fact: Fact, turn: Turn) -> Bool {
  if not @go_two_ways(question) or question.turn() >= turn or not @disagree(fact, turn) {
    return false
  }

  var changes = List<Turn>()
  for chronicle in [@a.history.chronicle, @b.history.chronicle] {
    var is_true = fact == fact.blank()
    for event in chronicle.events {
      effect = event.effects.last_where(effect => effect.blank() == fact.blank()) else continue
      if event.question.turn() < turn and (effect == fact) != is_true {
        is_true = not is_true
        changes.push(event.question.turn())
      }
    }
  }

  changes.max() == question.turn()
}

// An answer, without its line breaks and underlining, and how far it has been checked.
pub type Reader { words: List<Text>, at: Size = 0 }

pub fn Reader.new(page: Page) -> Reader {
  Reader {
    words: page.text().words().map(word => "{word}").filter(word => not word.starts_with("--")),
  }
}

fn Reader.upcoming(self, count: Size) -> Text { @words[@at..].first_items(count).join(" ") }

pub fn Reader.sees(self, text: Str) -> Bool { @upcoming(text.words().count()) == text }

pub fn Reader.reads(edit self, text: Str) {
  expect @upcoming(text.words().count()) == text
  @at += text.words().count()
}

pub fn Reader.skips(edit self, text: Str) -> Bool {
  is_next = @sees(text)
  if is_next { @reads(text) }
  is_next
}

pub fn Reader.finishes(self) { expect @upcoming(20) == "" }

pub fn is_citation(word: Str) -> Bool {
  word.size > 6 and word[0] is 'A'..='Z' and word[1] == '1' and word[5] == '.'
}

pub fn Reader.sees_citation(self) -> Bool { is_citation(@upcoming(1)) }

// Reads on to the next citation, or to the end.
pub fn Reader.prose(edit self) -> Text {
  from = @at
  while @at < @words.size and not @sees_citation() { @at += 1 }
  @words[from..@at].join(" ")
}

// Returns the question that the next word cites, without reading past it.
pub fn Reader.cited(self, books: Books) -> Question {
  word = @upcoming(1)
  for question, entry in if word.starts_with(books.a.name) {
    books.a.entries
  } else {
    books.b.entries
  } {
    if entry.citation == word { return question }
  }

  panic("neither version has the entry {word}")
}

pub fn Reader.citation(edit self, books: Books) -> Question {
  question = @cited(books)
  @at += 1
  question
}

pub fn Reader.entry(edit self, book: Book, question: Question) {
  @reads("{book.entries[question].citation} {book.entries[question].text}")
}

pub fn Reader.difference(edit self, books: Books, question: Question) {
  expect books.go_two_ways(question)
  for (book, other) in [(books.a, books.b), (books.b, books.a)] {
    if not book.entries.has(question) { continue }
    @entry(book, question)
    if not other.entries.has(question) { @reads("[{book.name} only]") }
  }
}

// Checks a chain forward from its decree, and returns the questions along it. If it was given as
// the reason for a contrast, `contrasted` has the facts that those words could be about.
pub fn Reader.chain(edit self, books: Books, contrasted: [Fact] = []) -> List<Question> {
  var questions = List<Question>()
  loop {
    cause = @cited(books)
    is_first = questions.is_empty()
    questions.push(cause)
    @difference(books, cause)
    if not is_first and books.without_decree(cause) is some(anyway) {
      @reads("Without that decree: {anyway.text}")
    }

    // It starts at a decree that's the whole reason for what comes next, and passes no other.
    if not @skips("|") {
      if contrasted.is_empty() {
        expect books.is_whole_reason(cause) == is_first
      } else {
        expect contrasted.any(fact => books.is_whole_reason(cause, fact) == is_first)
      }

      return questions
    }

    told = @prose()
    effect = @cited(books)
    facts = books.changed_facts(effect).filter(
      fact => books.is_cause(cause, fact, effect.turn())
        and told == "So in {effect.year}, {books.contrast(fact, effect.turn())}."
    )
    expect facts.any(fact => books.is_whole_reason(cause, fact, effect) == is_first)
  }
}

// Checks a chain, and returns the difference that it explains.
pub fn Reader.end_of_chain(edit self, books: Books, contrasted: [Fact] = []) -> Question {
  @chain(books, contrasted).last() else panic("a chain has at least its decree")
}
