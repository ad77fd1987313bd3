// Finds where two versions differ.
//
// "Never meet" is recorded as an event is, but to a reader it's nothing happening. So there are
// three tests, each of which takes in the one before, and only this file has to know why:
// - A difference is an event that only one version has. Those are what the report counts, and what
//   `differences` lists.
// - A parting is a difference, or a "never meet" that prevents one. Those are what `why` explains.
// - A question goes two ways if its outcomes differ at all. Those are what a chain can follow.
part of causes

pub fn Pair.is_difference(self, question: Question) -> Bool {
  @a.seen(question) != @b.seen(question)
}

pub fn Pair.is_parting(self, question: Question) -> Bool {
  @is_difference(question) or @prevents_later_meeting(question)
}

pub fn Pair.goes_two_ways(self, question: Question) -> Bool {
  @a.choice(question) != @b.choice(question)
}

// Whether two people who met on this occasion in neither version are kept apart from here on in
// just one.
fn Pair.keeps_apart_in_one(self, question: Question) -> Bool {
  question.matter is :meeting(_, _) and @goes_two_ways(question) and not @is_difference(question)
}

fn Pair.prevents_later_meeting(self, question: Question) -> Bool {
  @keeps_apart_in_one(question)
    and [@a, @b].any(
      version => version.chronicle.events.any(
        later => later.question.matter == question.matter
          and later.question.year > question.year
          and not later.is_nonevent
      )
    )
}

// Returns every difference, in order of time.
pub fn Pair.differences(self) -> List<Question> {
  claim every question: Question {
    result.has(question)
      == (seen_in(@a.chronicle.events, question) != seen_in(@b.chronicle.events, question))
  }

  @questions_where(question => @is_difference(question))
}

// Returns every parting, in order of time.
pub fn Pair.partings(self) -> List<Question> {
  claim every question: Question { result.has(question) == @is_parting(question) }

  @questions_where(question => @is_parting(question))
}

// Only a question that one of the chronicles records can have gone two ways.
fn Pair.questions_where(self, is_wanted: fn(Question) -> Bool) -> List<Question> {
  in_a = @a.chronicle.events.map(event => event.question)
  in_b = @b.chronicle.events.map(event => event.question)
  Set.of(in_a + in_b).keys().filter(is_wanted).sorted_by(question => question.turn())
}

// Returns the events that happened in both versions after this turn, in order of time.
pub fn Pair.shared_events(self, after: Turn) -> List<Event> {
  @b.chronicle.events.filter(
    event => event.question.turn() > after and @a.seen(event.question) == :outcome(event.outcome)
  )
}
