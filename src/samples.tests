// Histories for tests to look at.
import ./chronicle { Event }
import ./history { History, Possibility }
import ./people { Year }
import ./questions { Question }
import ./rule { Choice }
import ./versions { Shelf }

pub const never_meet: Choice = :outcome(1)

// A generated decree: it picks any event, and any other way that it could have gone.
pub data Whim { event: u16, choice: u8 }

pub fn decree_for(history: History, whim: Whim) -> (Question, Choice) {
  decree_among(history.chronicle.events, history, whim)
}

fn decree_among(events: [Event], history: History, whim: Whim) -> (Question, Choice) {
  for step in 0..events.size {
    // Generated numbers are mostly small, so they're spread over the century.
    question = events[(Int(whim.event) * 37 + step) % events.size].question
    choices = history.alternatives(question)
    if not choices.is_empty() { return (question, choices[Int(whim.choice) % choices.size]) }
  }

  panic("some event could have gone another way")
}

pub fn altered(history: History, whim: Whim) -> History {
  (question, choice) = decree_for(history, whim)
  history.branch(question, choice)
}

// Returns versions A, B and C, where B branches from A, and C from either of them.
pub fn shelf_of(seed: u64, first: Whim, second: Whim, is_in_a_row: Bool) -> Shelf {
  var shelf = Shelf.new(seed)
  for (parent, whim) in [(0, first), (if is_in_a_row { 1 } else { 0 }, second)] {
    (question, choice) = decree_for(shelf.versions[parent].history, whim)
    _ = shelf.branch(parent, question, choice)
  }

  shelf
}

// A generated decree of something that never happened. Most of a year's possibilities are deaths
// and departures, so it picks a kind of question first.
pub data Fancy { year: u8, kind: u8, pick: u8 }

pub fn possibility_for(history: History, fancy: Fancy) -> Possibility {
  for step in 0..100 {
    year = Year(1870 + (Int(fancy.year) * 37 + step) % 100)
    kinds = history.possibilities(year).group_by(each => each.question.turn().stage).values()
    if kinds.is_empty() { continue }

    of_kind = kinds[(Int(fancy.kind) * 7 + year) % kinds.size]
    return of_kind[Int(fancy.pick) % of_kind.size]
  }

  panic("something else could have happened")
}

// Returns versions A, B and C, where each decrees a possibility of the one before.
pub fn shelf_of_fancies(seed: u64, fancies: [Fancy; 2]) -> Shelf {
  var shelf = Shelf.new(seed)
  for parent, fancy in fancies {
    possibility = possibility_for(shelf.versions[parent].history, fancy)
    _ = shelf.branch(parent, possibility.question, :outcome(possibility.outcome))
  }

  shelf
}

// Returns versions A and B, where B changes an election, an appointment or the fate of a school or
// a hospital. Few of a century's events are of those kinds, so `shelf_of` seldom picks one.
pub fn shelf_of_offices(seed: u64, whim: Whim) -> Shelf {
  var shelf = Shelf.new(seed)
  original = shelf.versions[0].history
  events = original.chronicle.events.filter(
    event => event.effects.any(fact => fact is :post(_, _) | :stands(:school | :hospital, _))
  )
  (question, choice) = decree_among(events, original, whim)
  _ = shelf.branch(0, question, choice)
  shelf
}

// Returns versions A to D, where the mine fails in B. C changes one of B's events that A lacks into
// another event, and D does that to one of A's that B lacks.
pub fn shelf_of_variations(seed: u64, whim: Whim) -> Shelf {
  shelf_of_second_thoughts(seed, whim, is_prevented: false)
}

// The same, but in C and D nothing happens instead, or the two never meet.
pub fn shelf_of_preventions(seed: u64, whim: Whim) -> Shelf {
  shelf_of_second_thoughts(seed, whim, is_prevented: true)
}

// It picks a kind of question first, so that the rare kinds are tried too.
fn shelf_of_second_thoughts(seed: u64, whim: Whim, is_prevented: Bool) -> Shelf {
  var shelf = Shelf.new(seed)
  _ = shelf.branch(0, Question { year: 1878, matter: :assay }, :outcome(0))
  for parent in [1, 0] {
    history = shelf.versions[parent].history
    other = shelf.versions[1 - parent].history
    decrees = history.chronicle.events
      .filter(event => other.chronicle.event(event.question) is none)
      .flat_map(
        event => history.alternatives(event.question).map(choice => (event.question, choice))
      )
      .filter(
        ((question, choice)) => is_prevented
          == (choice == :nothing or question.matter is :meeting(_, _))
      )
    kinds = decrees.group_by(((question, _)) => question.turn().stage).values()
    of_kind = kinds[Int(whim.choice) % kinds.size]
    (question, choice) = of_kind[Int(whim.event) % of_kind.size]
    _ = shelf.branch(parent, question, choice)
  }

  shelf
}

pub fn meetings(history: History) -> List<Question> {
  history.chronicle.events
    .filter(event => event.text.contains(" meets "))
    .map(event => event.question)
}

// Returns versions A to D. B has a decree for 1887, which lapses in C because the mine fails in
// 1878. In D the mine only runs thin.
pub fn eventful_shelf(seed: u64) -> Shelf {
  var shelf = Shelf.new(seed)
  _ = shelf.branch(0, Question { year: 1887, matter: :assay }, :outcome(1))
  _ = shelf.branch(1, Question { year: 1878, matter: :assay }, :outcome(0))
  _ = shelf.branch(0, Question { year: 1878, matter: :assay }, :outcome(2))
  shelf
}

// Returns the first meeting that's told in these words.
pub fn meeting_of(history: History, words: Str) -> Question {
  history.chronicle.events.first_where(event => event.text.starts_with(words))?.question
    else panic("they meet")
}

// Returns versions A to F, about a couple who meet in 1944 in A. In B they miss each other, and
// meet in 1960. In C they never meet, and in D they miss each other and then never meet. E is C
// with a decree that they meet in 1960, which lapses. F is C with a rival, so that "never meet"
// lapses.
pub fn shelf_of_near_misses() -> Shelf {
  var shelf = Shelf.new(8)
  first = meeting_of(shelf.versions[0].history, "Lucia Bruno meets Felipe Pacheco")
  missed = shelf.branch(0, first, :nothing)
  apart = shelf.branch(0, first, never_meet)
  second = meeting_of(shelf.versions[missed].history, "Lucia Bruno meets Felipe Pacheco")
  rival = meeting_of(shelf.versions[apart].history, "Agnes Harrington meets Felipe Pacheco")
  _ = shelf.branch(missed, second, never_meet)
  _ = shelf.branch(apart, second, :outcome(0))
  _ = shelf.branch(apart, Question { ..rival, year: first.year }, :outcome(0))
  shelf
}

// Returns versions A to D. A couple miss each other in B, and never meet in C. D branches from C.
pub fn shelf_of_strangers(seed: u64, pick: u8, whim: Whim) -> Shelf {
  var shelf = Shelf.new(seed)
  all = meetings(shelf.versions[0].history)
  meeting = all[Int(pick) * 37 % all.size]
  _ = shelf.branch(0, meeting, :nothing)
  apart = shelf.branch(0, meeting, never_meet)
  (question, choice) = decree_for(shelf.versions[apart].history, whim)
  _ = shelf.branch(apart, question, choice)
  shelf
}
