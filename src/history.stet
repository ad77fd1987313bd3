// One version of the century: a seed, some decrees, and everything that follows from them.
import ./agenda
import ./chronicle { Chronicle, Event }
import ./meaning
import ./people { first_year, last_year }
import ./questions { Question, Turn, start_of }
import ./rule { Choice, Occasion, when }
import ./rulebook

pub type History {
  pub readonly seed: u64,
  pub readonly decrees: Map<Question, Choice>,
  pub readonly chronicle: Chronicle,
}
  // Nobody appears in a history where their parents never met.
  claim accounts_for_everyone(@chronicle.events, @seed)

// Whoever appears is one of the year's travelers, or the child of two people who met earlier.
pub spec fn accounts_for_everyone(events: [Event], seed: u64) -> Bool {
  every event in events { is_accounted_for(event, events, seed) }
}

pub spec fn is_accounted_for(event: Event, events: [Event], seed: u64) -> Bool {
  question = event.question
  (every fact in event.effects { rulebook.may_bring_about(question, fact) })
    and match question.matter {
      :arrival(person) => people.travelers(seed, question.year).has(person)
      :birth(mother, father) => any earlier in events {
        earlier.question.turn() < question.turn()
          and earlier.question.matter == :meeting(mother, father)
      }
      else => true
    }
}

// Returns the century as luck alone would have it.
pub fn History.new(seed: u64) -> History {
  resume(seed, Map(), Chronicle.new(), start_of(first_year))
}

// Returns the version in which this question goes another way. The other decrees still stand.
pub fn History.branch(self, question: Question, choice: Choice) -> History {
  // Everything before the changed event stays identical, and nothing is slipped in among it.
  claim result.chronicle.events_before(question.turn()) == @chronicle.events_before(question.turn())

  // The luck is the same, and so is every other decree.
  claim result.seed == @seed and result.decrees.get(question) == choice
  claim every other: Question {
    other == question or result.decrees.get(other) == @decrees.get(other)
  }

  var decrees = copy @decrees
  decrees[question] = choice
  resume(@seed, decrees, @chronicle.until(question.turn()), question.turn())
}

pub fn History.occasion(self, question: Question) -> Occasion {
  Occasion { past: @chronicle, question }
}

// Whether there's a decree about this question, and it was possible when its time came.
pub fn History.is_decreed(self, question: Question) -> Bool {
  @decrees.get(question) is some(choice)
    and @occasion(question).allows(rulebook.rule_for(question), choice)
}

// Returns the other ways that this question could have gone, as things stood.
pub fn History.alternatives(self, question: Question) -> List<Choice> {
  rule = rulebook.rule_for(question)
  var choices = List.filled_by(rule.outcomes.size, at => Choice.outcome(at))
  choices.push(:nothing)
  choices.filter(choice => choice != @choice(question) and @occasion(question).allows(rule, choice))
}

// Returns the way that this question went.
pub fn History.choice(self, question: Question) -> Choice {
  if @chronicle.outcome(question) is some(at) { :outcome(at) } else { :nothing }
}

// Runs the century from `start` to its end. `chronicle` holds what happened before that.
fn resume(
  seed: u64,
  take decrees: Map<Question, Choice>,
  take chronicle: Chronicle,
  start: Turn,
) -> History {
  proved require accounts_for_everyone(chronicle.events, seed)
  claim result.chronicle.events_before(start) == (old chronicle).events_before(start)
  claim result.seed == seed and result.decrees == old decrees

  for year in start.year..=last_year {
    for question in agenda.for_year(chronicle, seed, year) {
      invariant chronicle.events_before(start) == (old chronicle).events_before(start)
      invariant accounts_for_everyone(chronicle.events, seed)

      if question.turn() < start { continue }
      if happening(chronicle, question, seed, decrees.get(question)) is some(event) {
        chronicle.record(event)
      }
    }
  }

  History { seed, decrees, chronicle }
}

fn happening(past: Chronicle, question: Question, seed: u64, decree: Choice?) -> Event? {
  proved require accounts_for_everyone(past.events, seed)
  proved require agenda.invites_only_travelers(question, seed)
  claim if result is some(event) {
    event.question == question and is_accounted_for(event, past.events, seed)
  }

  rule = rulebook.rule_for(question)
  :outcome(at) = Occasion { past, question }.settle(rule, seed, decree) else return none
  outcome = rule.outcomes[at]
  prove if question.matter is :birth(mother, father) {
    meaning.is_met(when(:met(mother, father, true)), past.events, question.turn())
  }

  Event {
    question,
    outcome: at,
    text: outcome.text,
    effects: outcome.effects,
    prominence: outcome.prominence,
  }
}
