// One version of the century: a seed, some decrees, and everything that follows from them.
part guarantees, proofs/history, proofs/nonevents

import ./agenda
import ./chronicle { Chronicle, Event, last_word }
import ./facts { Fact }
import ./meaning
import ./people { Person, Year, first_year, last_year }
import ./questions { Question, Turn, start_of }
import ./rule { Choice, Occasion, when }
import ./rulebook
import ./sense

pub type History {
  pub readonly seed: u64,
  pub readonly decrees: Map<Question, Choice>,
  pub readonly chronicle: Chronicle,
}
  // Nobody appears in a history where their parents never met.
  claim accounts_for_everyone(@chronicle.events, @seed)

  // Every question, whether or not the agenda asked it, went as its rule, its luck and its decree
  // say, given the events before it.
  claim every question: Question {
    goes_by_rule(question, @chronicle.events, @seed, @decrees.get(question))
  }

  claim every event in @chronicle.events { is_as_written(event) }
  claim every question, _ in @decrees { agenda.invites_only_travelers(question, @seed) }

// An outcome that could have happened in a version, as things stood, and didn't.
pub data Possibility {
  question: Question,
  outcome: Size,  // a position among the outcomes of the question's rule
}

// Only the year's travelers can arrive, so no rule has a say about anyone else's arrival.
pub spec fn goes_by_rule(question: Question, events: [Event], seed: u64, decree: Choice?) -> Bool {
  opaque
  if rulebook.rule_for(question) returns rule {
    not agenda.invites_only_travelers(question, seed)
      or meaning.is_verdict(choice_in(events, question), rule, question, seed, decree, events)
  }
}

pub spec fn choice_in(events: [Event], question: Question) -> Choice {
  event = events.first_where(event => event.question == question) else return :nothing
  :outcome(event.outcome)
}

// The same, but as a reader sees it, to whom a nonevent is nothing happening.
pub spec fn seen_in(events: [Event], question: Question) -> Choice {
  choice = choice_in(events, question)
  if choice is :outcome(at) and is_nonevent(question, at) { :nothing } else { choice }
}

pub spec fn is_nonevent(question: Question, at: Size) -> Bool {
  rulebook.rule_for(question) returns _
    and if rulebook.rule_for(question) returns rule { rule.outcomes.get(at)?.is_nonevent == true }
}

// An event has the words and the effects of its outcome.
pub spec fn is_as_written(event: Event) -> Bool {
  opaque
  rulebook.rule_for(event.question) returns _
    and if rulebook.rule_for(event.question) returns rule {
      rule.outcomes.get(event.outcome) is some(outcome)
        and event.text == outcome.text
        and event.effects == outcome.effects
        and event.prominence == outcome.prominence
        and event.is_nonevent == outcome.is_nonevent
    }
}

// Whoever appears is one of the year's travelers, or the child of two people who met earlier.
pub spec fn accounts_for_everyone(events: [Event], seed: u64) -> Bool {
  every event in events { is_accounted_for(event, events, seed) }
}

pub spec fn is_accounted_for(event: Event, events: [Event], seed: u64) -> Bool {
  question = event.question
  (every fact in event.effects { rulebook.may_bring_about(question, fact) })
    and match question.matter {
      :arrival(person) => people.travelers(seed, question.year).has(person)
      :birth(mother, father) => any earlier in events {
        earlier.question.turn() < question.turn()
          and earlier.question.matter == :meeting(mother, father)
          and earlier.effects.has(:met(mother, father, true))
      }
      else => true
    }
}

// Returns the century as luck alone would have it.
pub fn History.new(seed: u64) -> History {
  resume(seed, Map(), Chronicle.new(), start_of(first_year))
}

// Returns the version in which this question goes another way. The other decrees still stand.
pub fn History.branch(self, question: Question, choice: Choice) -> History {
  proved require agenda.invites_only_travelers(question, @seed)

  // Everything before the changed event stays identical, and nothing is slipped in among it.
  claim result.chronicle.events_before(question.turn()) == @chronicle.events_before(question.turn())

  // What's decreed happens, if it was possible as things stood.
  claim if @could_go(question, choice) { choice_in(result.chronicle.events, question) == choice }

  // The luck is the same, and so is every other decree.
  claim result.seed == @seed and result.decrees.get(question) == choice
  claim every other: Question {
    other == question or result.decrees.get(other) == @decrees.get(other)
  }

  var decrees = copy @decrees
  decrees[question] = choice
  past = @chronicle.until(question.turn())
  prove every other: Question {
    if other.turn() < question.turn() {
      goes_by_rule(other, past.events, @seed, decrees.get(other))
    }
  } by {
    same_past_same_verdict(
      other,
      @chronicle.events,
      past.events,
      question.turn(),
      @seed,
      @decrees.get(other),
    )
  }

  branched = resume(@seed, decrees, past, question.turn())
  proof if @could_go(question, choice) { possible_decree_happens(self, branched, question, choice) }
  branched
}

// Whether the question arose in this version, and could have gone this way.
pub spec fn History.could_go(self, question: Question, choice: Choice) -> Bool {
  agenda.invites_only_travelers(question, @seed)
    and rulebook.rule_for(question) returns _
    and if rulebook.rule_for(question) returns rule {
      meaning.is_possible(rule, choice, @chronicle.events, question.turn())
    }
}

// Whether this outcome could have happened, as things stood, and didn't. Nothing happening doesn't
// count.
pub spec fn History.misses(self, possibility: Possibility) -> Bool {
  @could_go(possibility.question, :outcome(possibility.outcome))
    and not is_nonevent(possibility.question, possibility.outcome)
    and choice_in(@chronicle.events, possibility.question) != :outcome(possibility.outcome)
}

pub spec fn History.obeys(self, question: Question) -> Bool {
  @decrees.get(question) is some(choice) and @could_go(question, choice)
}

// Whether this is the way that the question would have gone with no decree about it.
pub spec fn History.is_luck(self, question: Question, choice: Choice) -> Bool {
  rulebook.rule_for(question) returns _
    and if rulebook.rule_for(question) returns rule {
      meaning.is_verdict(choice, rule, question, @seed, none, @chronicle.events)
    }
}

// Whether this question had some other event than it would have with no decree about it.
pub spec fn History.defies_luck(self, question: Question) -> Bool {
  events = @chronicle.events
  rulebook.rule_for(question) returns _
    and if rulebook.rule_for(question) returns rule {
      not meaning.is_verdict(seen_in(events, question), rule, question, @seed, none, events)
    }
}

pub fn History.occasion(self, question: Question) -> Occasion {
  Occasion { past: @chronicle, question }
}

// Whether this version had all that the question needs in order to arise.
pub fn History.has_occasion(self, question: Question) -> Bool {
  @occasion(question).meets_all(rulebook.rule_for(question).needs)
}

// Whether there's a decree about this question, and it was possible when its time came.
pub fn History.is_decreed(self, question: Question) -> Bool {
  claim result == @obeys(question)

  // What's marked as decreed is what the decree said.
  claim if result {
    @decrees.get(question) == choice_in(@chronicle.events, question)
  }

  @decrees.get(question) is some(choice)
    and @occasion(question).allows(rulebook.rule_for(question), choice)
}

// Whether a decree sent this question some other way than luck would have. One that was taken back,
// or that an earlier change has made needless, is obeyed but does nothing.
pub fn History.is_overruled(self, question: Question) -> Bool {
  claim result == (@obeys(question) and @defies_luck(question))

  @is_decreed(question) and @seen(question) != @by_luck(question)
}

// Returns the way that this question would have gone with no decree about it.
pub fn History.by_luck(self, question: Question) -> Choice {
  claim @is_luck(question, result)

  @occasion(question).settle(rulebook.rule_for(question), @seed, none)
}

// Whether the chronicle lists this question, for its event or for what a decree prevented.
pub fn History.has_entry(self, question: Question) -> Bool {
  @choice(question) != :nothing or @is_decreed(question)
}

// Returns the year's entries, in order.
pub fn History.entries(self, year: Year) -> List<Question> {
  claim every question in result { agenda.invites_only_travelers(question, @seed) }
  claim every question: Question {
    result.has(question) == (question.year == year and @has_entry(question))
  }

  // Every event has an entry, so only the other decrees have to be asked about.
  var entries = @chronicle.events.filter_map(event => if event.question.year == year {
    event.question
  } else {
    none
  })

  for question, _ in @decrees {
    invariant every other: Question {
      entries.has(other)
        == (other.year == year
          and (choice_in(@chronicle.events, other) != :nothing
            or (@obeys(other) and not _rest.has(other))))
    }

    if question.year == year and not entries.has(question) and @has_entry(question) {
      entries.push(question)
    }
  }

  entries.sorted_by(question => question.turn())
}

// Returns the other ways that this question could have gone, as things stood. Nothing happening
// comes after the events, and nonevents last of all.
pub fn History.alternatives(self, question: Question) -> List<Choice> {
  claim if agenda.invites_only_travelers(question, @seed) {
    every choice: Choice {
      result.has(choice)
        == (@could_go(question, choice) and choice != choice_in(@chronicle.events, question))
    }
  }

  rule = rulebook.rule_for(question)
  var choices = List.filled_by(rule.outcomes.size, at => Choice.outcome(at))
  prove every at in 0..rule.outcomes.size { choices[at] == :outcome(at) }
  choices.push(:nothing)
  prove every choice: Choice {
    if meaning.is_possible(rule, choice, @chronicle.events, question.turn()) { choices.has(choice) }
  } by {
    prove choices[rule.position(choice)] == choice
  }

  choices
    .filter(choice => choice != @choice(question) and @occasion(question).allows(rule, choice))
    .sorted_by(choice => choice is :outcome(at) and rule.outcomes.get(at)?.is_nonevent == true)
}

// Returns all that could have happened in this year and didn't, in the order that the chronicle
// would have told it.
pub fn History.possibilities(self, year: Year) -> List<Possibility> {
  // Nothing impossible is listed, and nothing is left out.
  claim every possibility: Possibility {
    result.has(possibility) == (possibility.question.year == year and @misses(possibility))
  }

  asked = agenda.for_year(@chronicle, @seed, year)
  prove every possibility: Possibility {
    if possibility.question.year == year and @misses(possibility) {
      asked.has(possibility.question)
    }
  } by {
    possible_was_due(self, possibility.question, possibility.outcome)
  }

  var found = List<Possibility>()
  for at, question in asked {
    invariant every possibility: Possibility {
      found.has(possibility) == (asked[..at].has(possibility.question) and @misses(possibility))
    }

    found.append(@possibilities_of(question))
  }

  found
}

fn History.possibilities_of(self, question: Question) -> List<Possibility> {
  proved require agenda.invites_only_travelers(question, @seed)
  claim every possibility: Possibility {
    result.has(possibility) == (possibility.question == question and @misses(possibility))
  }

  rule = rulebook.rule_for(question)
  var found = List<Possibility>()
  for at, outcome in rule.outcomes {
    if outcome.is_nonevent { continue }
    if @occasion(question).allows(rule, :outcome(at)) and @choice(question) != :outcome(at) {
      found.push(Possibility { question, outcome: at })
    }
  }

  found
}

// Returns the way that this question went.
pub fn History.choice(self, question: Question) -> Choice {
  claim result == choice_in(@chronicle.events, question)

  if @chronicle.outcome(question) is some(at) { :outcome(at) } else { :nothing }
}

// Returns what a reader would say happened. For a nonevent, that's nothing.
pub fn History.seen(self, question: Question) -> Choice {
  claim result == seen_in(@chronicle.events, question)

  event = @chronicle.event(question) else return :nothing
  if event.is_nonevent { :nothing } else { :outcome(event.outcome) }
}

// Runs the century from `start` to its end. `chronicle` holds what happened before that.
fn resume(
  seed: u64,
  take decrees: Map<Question, Choice>,
  take chronicle: Chronicle,
  start: Turn,
) -> History {
  proved require start_of(first_year) <= start_of(start.year) <= start
  proved require every question, _ in decrees { agenda.invites_only_travelers(question, seed) }
  proved require is_run_until(start, chronicle.events, seed, decrees)
  claim result.chronicle.events_before(start) == (old chronicle).events_before(start)
  claim result.seed == seed and result.decrees == old decrees

  var from = start
  while from.year <= last_year {
    // Each year leaves the past alone, and settles every question up to the next.
    invariant start <= from and start_of(from.year) <= from
    invariant chronicle.events_before(start) == (old chronicle).events_before(start)
    invariant is_run_until(from, chronicle.events, seed, decrees)

    spec before = chronicle.events
    finish_year(edit chronicle, seed, decrees, from.year, from)
    proof same_past_earlier(before, chronicle.events, start, from)
    from = start_of(from.year + 1)
  }

  History { seed, decrees, chronicle }
}

// Asks those of the year's questions that come at `from` or later.
fn finish_year(
  edit chronicle: Chronicle,
  seed: u64,
  decrees: Map<Question, Choice>,
  year: Year,
  from: Turn,
) {
  proved require start_of(year) <= from < start_of(year + 1)
  proved require is_run_until(from, chronicle.events, seed, decrees)
  claim chronicle.events_before(from) == (old chronicle).events_before(from)
  claim is_run_until(start_of(year + 1), chronicle.events, seed, decrees)

  asked = agenda.for_year(chronicle, seed, year)
  for at, question in asked {
    invariant chronicle.events_before(from) == (old chronicle).events_before(from)
    invariant every event in chronicle.events {
      event.question.turn() < from or asked[..at].has(event.question)
    }

    invariant every other: Question {
      if other.turn() < from or asked[..at].has(other) {
        goes_by_rule(other, chronicle.events, seed, decrees.get(other))
      }
    }

    if question.turn() < from { continue }

    spec before = chronicle.events
    prove every other in asked[..at] { other == question or other.turn() < question.turn() } by {
      questions.turns_are_distinct(other, question)
    }

    ask(edit chronicle, question, seed, decrees.get(question))
    proof same_past_earlier(before, chronicle.events, from, question.turn())
    prove every other: Question {
      if other.turn() < question.turn() and goes_by_rule(other, before, seed, decrees.get(other)) {
        goes_by_rule(other, chronicle.events, seed, decrees.get(other))
      }
    } by {
      same_past_same_verdict(
        other,
        before,
        chronicle.events,
        question.turn(),
        seed,
        decrees.get(other),
      )
    }
  }

  // Whatever the agenda left out would have come to nothing.
  prove every other: Question {
    if other.year == year and other.turn() >= from and not asked.has(other) {
      goes_by_rule(other, chronicle.events, seed, decrees.get(other))
    }
  } by {
    unasked_comes_to_nothing(
      other,
      (old chronicle).events,
      chronicle.events,
      from,
      seed,
      decrees.get(other),
    )
  }
}

fn ask(edit chronicle: Chronicle, question: Question, seed: u64, decree: Choice?) {
  proved require is_well_formed(chronicle.events, seed)
  proved require agenda.invites_only_travelers(question, seed)
  proved require choice_in(chronicle.events, question) == :nothing
    or goes_by_rule(question, chronicle.events, seed, decree)
  claim chronicle.events_before(question.turn()) == (old chronicle).events_before(question.turn())
  claim every event in chronicle.events {
    event.question == question or (old chronicle).events.has(event)
  }

  claim is_well_formed(chronicle.events, seed)
  claim goes_by_rule(question, chronicle.events, seed, decree)

  if happening(chronicle, question, seed, decree) is some(event) {
    spec before = chronicle.events
    spec choice = Choice.outcome(event.outcome)
    chronicle.record(event)
    proof same_past_same_facts(before, chronicle.events, question.turn(), question.turn())
    proof {
      if rulebook.rule_for(question) returns rule {
        meaning.verdict_carries_over(choice, rule, question, seed, decree, before, chronicle.events)
      }
    }
  }
}

fn happening(past: Chronicle, question: Question, seed: u64, decree: Choice?) -> Event? {
  proved require accounts_for_everyone(past.events, seed)
  proved require agenda.invites_only_travelers(question, seed)
  claim if result is some(event) {
    event.question == question
      and is_accounted_for(event, past.events, seed)
      and is_as_written(event)
  }

  claim if rulebook.rule_for(question) returns rule {
    meaning.is_verdict(
      if result is some(event) { :outcome(event.outcome) } else { :nothing },
      rule,
      question,
      seed,
      decree,
      past.events,
    )
  }

  rule = rulebook.rule_for(question)
  :outcome(at) = Occasion { past, question }.settle(rule, seed, decree) else return none
  outcome = rule.outcomes[at]
  prove if question.matter is :birth(mother, father) {
    meaning.is_met(when(:met(mother, father, true)), past.events, question.turn())
  }

  Event {
    question,
    outcome: at,
    text: outcome.text,
    effects: outcome.effects,
    prominence: outcome.prominence,
    is_nonevent: outcome.is_nonevent,
  }
}
