// Histories for tests to look at. A generated test can't draw a decree, since what can be decreed
// depends on the town, so it draws a pick: some numbers that choose one in any town.
import ./chronicle { Event }
import ./history { History, Possibility }
import ./people { Year }
import ./questions { Question }
import ./rule { Choice }
import ./versions { Shelf, Version }

// Nothing can close the mine before the first assay, so every original version has it.
pub const first_assay = Question { year: 1878, matter: :assay }
pub const second_assay = Question { year: 1887, matter: :assay }

pub const mine_fails: Choice = :outcome(0)
pub const mine_booms: Choice = :outcome(1)
pub const mine_runs_thin: Choice = :outcome(2)
pub const mine_holds_steady: Choice = :outcome(3)

pub const they_meet: Choice = :outcome(0)
pub const they_miss: Choice = :nothing
pub const never_meet: Choice = :outcome(1)

pub fn with_failed_mine(history: History) -> History { history.branch(first_assay, mine_fails) }

// Generated numbers are mostly small, so this spreads them over a list that spans the century.
fn spread(number: Int, size: Size) -> Size { number * 37 % size }

// Picks any event, and any other way that it could have gone.
pub data EventPick { event: u16, choice: u8 }

pub fn decree_for(history: History, pick: EventPick) -> (Question, Choice) {
  decree_among(history.chronicle.events, history, pick)
}

fn decree_among(events: [Event], history: History, pick: EventPick) -> (Question, Choice) {
  for step in 0..events.size {
    question = events[(spread(pick.event, events.size) + step) % events.size].question
    choices = history.alternatives(question)
    if not choices.is_empty() { return (question, choices[Int(pick.choice) % choices.size]) }
  }

  panic("some event could have gone another way")
}

pub fn altered(history: History, pick: EventPick) -> History {
  (question, choice) = decree_for(history, pick)
  history.branch(question, choice)
}

// Picks something that never happened. Most of a year's possibilities are deaths and departures, so
// it picks a kind of question first.
pub data PossibilityPick { year: u8, kind: u8, possibility: u8 }

pub fn possibility_for(history: History, pick: PossibilityPick) -> Possibility {
  for step in 0..100 {
    year = Year(1870 + (spread(pick.year, 100) + step) % 100)
    kinds = history.possibilities(year).group_by(each => each.question.turn().stage).values()
    if kinds.is_empty() { continue }

    of_kind = kinds[(Int(pick.kind) * 7 + year) % kinds.size]
    return of_kind[Int(pick.possibility) % of_kind.size]
  }

  panic("something else could have happened")
}

pub fn meetings(history: History) -> List<Question> {
  history.chronicle.events
    .filter(event => event.text.contains(" meets "))
    .map(event => event.question)
}

pub fn meeting_for(history: History, pick: u8) -> Question {
  all = meetings(history)
  all[spread(pick, all.size)]
}

// Returns the first meeting that's told in these words.
fn meeting_of(history: History, words: Str) -> Question {
  history.chronicle.events.first_where(event => event.text.starts_with(words))?.question
    else panic("they meet")
}

// Adds a version to the shelf, and returns a copy of it.
pub fn add_branch(
  edit shelf: Shelf,
  parent: Version,
  question: Question,
  choice: Choice,
) -> Version {
  at = shelf.branch(shelf.find(parent.name) else panic("it's on this shelf"), question, choice)
  shelf.versions[at]
}

// Returns a shelf with only the original version on it, and a copy of that.
pub fn new_shelf(seed: u64) -> (Shelf, Version) {
  shelf = Shelf.new(seed)
  (shelf, shelf.versions[0])
}

// An original version, and the versions that two decrees made.
pub data TwoDecrees { shelf: Shelf, original: Version, first: Version, second: Version }

// Each decree changes an event. The second branches from the first if they're in a row, and from
// the original if not.
pub fn two_changed_events(seed: u64, picks: [EventPick; 2], is_in_a_row: Bool) -> TwoDecrees {
  var (shelf, original) = new_shelf(seed)
  first = add_changed_event(edit shelf, original, picks[0])
  second = add_changed_event(edit shelf, if is_in_a_row { first } else { original }, picks[1])
  TwoDecrees { shelf, original, first, second }
}

fn add_changed_event(edit shelf: Shelf, parent: Version, pick: EventPick) -> Version {
  (question, choice) = decree_for(parent.history, pick)
  add_branch(edit shelf, parent, question, choice)
}

// Each decree makes a possibility of the version before it happen.
pub fn two_possibilities(seed: u64, picks: [PossibilityPick; 2]) -> TwoDecrees {
  var (shelf, original) = new_shelf(seed)
  first = add_possibility(edit shelf, original, picks[0])
  second = add_possibility(edit shelf, first, picks[1])
  TwoDecrees { shelf, original, first, second }
}

fn add_possibility(edit shelf: Shelf, parent: Version, pick: PossibilityPick) -> Version {
  possibility = possibility_for(parent.history, pick)
  add_branch(edit shelf, parent, possibility.question, :outcome(possibility.outcome))
}

// An original version, and one that changes an election, an appointment or the fate of a school or
// a hospital. Few of a century's events are of those kinds, so `decree_for` seldom picks one.
pub data ChangedOffice { shelf: Shelf, original: Version, changed: Version }

pub fn changed_office(seed: u64, pick: EventPick) -> ChangedOffice {
  var (shelf, original) = new_shelf(seed)
  events = original.history.chronicle.events.filter(
    event => event.effects.any(fact => fact is :post(_, _) | :stands(:school | :hospital, _))
  )
  (question, choice) = decree_among(events, original.history, pick)
  changed = add_branch(edit shelf, original, question, choice)
  ChangedOffice { shelf, original, changed }
}

// A decree about an event that only one of two versions has.
pub data OneSidedDecree {
  question: Question,
  lacking: Version,  // has no event for the question
  by_luck: Version,  // has the event as luck brought it
  decreed: Version,  // branches from `by_luck` at the question
}

// One such decree on each side of the mine's failing.
pub data OneSidedDecrees { after_failure: OneSidedDecree, in_original: OneSidedDecree }

// A decree either varies an event, by turning it into another, or prevents it. To decree that two
// people never meet is to prevent it.
pub type Change = vary | prevent

pub fn one_sided_decrees(seed: u64, pick: EventPick, change: Change) -> OneSidedDecrees {
  var (shelf, original) = new_shelf(seed)
  failed = add_branch(edit shelf, original, first_assay, mine_fails)
  after_failure = add_one_sided(edit shelf, failed, original, pick, change)
  in_original = add_one_sided(edit shelf, original, failed, pick, change)
  OneSidedDecrees { after_failure, in_original }
}

// It picks a kind of question first, so that the rare kinds are tried too.
fn add_one_sided(
  edit shelf: Shelf,
  by_luck: Version,
  lacking: Version,
  pick: EventPick,
  change: Change,
) -> OneSidedDecree {
  history = by_luck.history
  decrees = history.chronicle.events
    .filter(event => lacking.history.chronicle.event(event.question) is none)
    .flat_map(event => history.alternatives(event.question).map(choice => (event.question, choice)))
    .filter(
      ((question, choice)) => (change == :prevent)
        == (choice == :nothing or question.matter is :meeting(_, _))
    )
  kinds = decrees.group_by(((question, _)) => question.turn().stage).values()
  of_kind = kinds[Int(pick.choice) % kinds.size]
  (question, choice) = of_kind[Int(pick.event) % of_kind.size]
  decreed = add_branch(edit shelf, by_luck, question, choice)
  OneSidedDecree { question, lacking, by_luck, decreed }
}

// Versions that are far apart, since the mine has a different fate in each.
pub data FatesOfTheMine {
  shelf: Shelf,
  original: Version,
  booming: Version,  // The mine booms at the second assay.
  failed: Version,   // It fails at the first, in a branch of `booming`, whose decree lapses.
  thin: Version,     // It runs thin at the first.
}

pub fn fates_of_the_mine(seed: u64) -> FatesOfTheMine {
  var (shelf, original) = new_shelf(seed)
  booming = add_branch(edit shelf, original, second_assay, mine_booms)
  failed = add_branch(edit shelf, booming, first_assay, mine_fails)
  thin = add_branch(edit shelf, original, first_assay, mine_runs_thin)
  FatesOfTheMine { shelf, original, booming, failed, thin }
}

// Ways of keeping apart one couple, who meet in 1944 in the original version. The shelf also has a
// version where they miss each other and then never meet, and a branch of `apart` with a decree
// that they meet in 1960, which lapses.
pub data NearMisses {
  shelf: Shelf,
  meeting: Question,    // their meeting of 1944
  missed: Version,      // They miss each other, and meet in 1960.
  apart: Version,       // They never meet.
  with_rival: Version,  // In this branch of `apart` he meets a rival first, so "never meet" lapses.
}

pub fn near_misses() -> NearMisses {
  var (shelf, original) = new_shelf(8)
  meeting = meeting_of(original.history, "Lucia Bruno meets Felipe Pacheco")
  missed = add_branch(edit shelf, original, meeting, they_miss)
  apart = add_branch(edit shelf, original, meeting, never_meet)
  second_chance = meeting_of(missed.history, "Lucia Bruno meets Felipe Pacheco")
  _ = add_branch(edit shelf, missed, second_chance, never_meet)
  _ = add_branch(edit shelf, apart, second_chance, they_meet)
  rival = meeting_of(apart.history, "Agnes Harrington meets Felipe Pacheco")
  with_rival = add_branch(edit shelf, apart, Question { ..rival, year: meeting.year }, they_meet)
  NearMisses { shelf, meeting, missed, apart, with_rival }
}

// Any couple of the original version, kept from meeting.
pub data CoupleKeptApart {
  missed: Version,  // They miss each other.
  apart: Version,   // They never meet.
  branch: Version,  // This changes any event of `apart`.
}

pub fn couple_kept_apart(seed: u64, couple: u8, pick: EventPick) -> CoupleKeptApart {
  var (shelf, original) = new_shelf(seed)
  meeting = meeting_for(original.history, couple)
  missed = add_branch(edit shelf, original, meeting, they_miss)
  apart = add_branch(edit shelf, original, meeting, never_meet)
  branch = add_changed_event(edit shelf, apart, pick)
  CoupleKeptApart { missed, apart, branch }
}
