// Why running a century a question at a time leaves every question settled by its rule.
part of history

spec fn is_well_formed(events: [Event], seed: u64) -> Bool {
  accounts_for_everyone(events, seed) and every event in events { is_as_written(event) }
}

// Whether these are the events of a century that has been run as far as this turn, and no further.
spec fn is_run_until(
  turn: Turn,
  events: [Event],
  seed: u64,
  decrees: Map<Question, Choice>,
) -> Bool {
  is_well_formed(events, seed)
    and (every event in events { event.question.turn() < turn })
    and every question: Question {
      if question.turn() < turn { goes_by_rule(question, events, seed, decrees.get(question)) }
    }
}

spec fn past_of(events: [Event], turn: Turn) -> [Event] {
  events.filter(event => event.question.turn() < turn)
}

proof fn same_past_earlier(one: [Event], other: [Event], earlier: Turn, later: Turn) {
  require earlier <= later, past_of(one, later) == past_of(other, later)
  claim past_of(one, earlier) == past_of(other, earlier)

  past_of_past(one, earlier, later)
  past_of_past(other, earlier, later)
}

proof fn past_of_past(events: [Event], earlier: Turn, later: Turn) {
  require earlier <= later
  claim past_of(past_of(events, later), earlier) == past_of(events, earlier)
}

proof fn only_the_past_has_a_word(events: [Event], blank: Fact, turn: Turn) {
  claim last_word(past_of(events, turn), blank, turn) == last_word(events, blank, turn)
}

proof fn only_the_past_has_a_choice(events: [Event], question: Question, turn: Turn) {
  require question.turn() < turn
  claim choice_in(past_of(events, turn), question) == choice_in(events, question)
}

proof fn same_past_same_facts(one: [Event], other: [Event], earlier: Turn, later: Turn) {
  require earlier <= later, past_of(one, later) == past_of(other, later)
  claim every blank: Fact {
    last_word(one, blank, earlier) == last_word(other, blank, earlier)
  } by {
    // Both lookups see only the past, which the two lists share.
    same_past_earlier(one, other, earlier, later)
    only_the_past_has_a_word(one, blank, earlier)
    only_the_past_has_a_word(other, blank, earlier)
  }
}

proof fn same_past_same_verdict(
  question: Question,
  one: [Event],
  other: [Event],
  turn: Turn,
  seed: u64,
  decree: Choice?,
) {
  require question.turn() < turn, past_of(one, turn) == past_of(other, turn)
  require goes_by_rule(question, one, seed, decree)
  claim goes_by_rule(question, other, seed, decree)

  only_the_past_has_a_choice(one, question, turn)
  only_the_past_has_a_choice(other, question, turn)
  same_past_same_facts(one, other, question.turn(), turn)
  if rulebook.rule_for(question) returns rule {
    if agenda.invites_only_travelers(question, seed) {
      meaning.verdict_carries_over(
        choice_in(one, question),
        rule,
        question,
        seed,
        decree,
        one,
        other,
      )
    }
  }
}

// `early` had been recorded when the agenda was made, and `events` is the whole year's.
proof fn unasked_comes_to_nothing(
  question: Question,
  early: [Event],
  events: [Event],
  from: Turn,
  seed: u64,
  decree: Choice?,
) {
  require start_of(question.year) <= from, past_of(early, from) == past_of(events, from)
  require agenda.keeps_to_occasions(events), choice_in(events, question) == :nothing
  require not agenda.invites_only_travelers(question, seed)
    or not agenda.has_its_people(question, early, start_of(question.year))
  claim goes_by_rule(question, events, seed, decree)

  if not agenda.invites_only_travelers(question, seed) { return }
  if rulebook.rule_for(question) returns rule {
    same_past_same_facts(early, events, start_of(question.year), from)
    prove not agenda.has_its_people(question, events, start_of(question.year))

    if agenda.has_its_people(question, events, question.turn()) {
      agenda.people_were_there_all_year(question, events)
    }

    prove every at: Size {
      not meaning.is_possible(rule, :outcome(at), events, question.turn())
    } by {
      // Its people weren't there.
      agenda.rules_need_their_people(question, at, events)
    }
  }
}

// Whatever could have happened had its people as the year began, so it was on the agenda.
proof fn possible_was_due(history: History, question: Question, at: Size) {
  spec events = history.chronicle.events
  claim if history.could_go(question, :outcome(at)) {
    agenda.has_its_people(question, events, start_of(question.year))
  }

  if history.could_go(question, :outcome(at)) {
    // Its people were there when it came up, and so since the year began.
    agenda.rules_need_their_people(question, at, events)
    agenda.people_were_there_all_year(question, events)
  }
}

// Spells out what History's claims say of one question.
pub proof fn went_by_rule(history: History, question: Question) {
  spec events = history.chronicle.events
  spec choice = choice_in(events, question)
  claim if choice != :nothing {
    agenda.invites_only_travelers(question, history.seed) and rulebook.rule_for(question) returns _
  }

  claim if rulebook.rule_for(question) returns rule {
    if agenda.invites_only_travelers(question, history.seed) {
      meaning.is_verdict(
        choice,
        rule,
        question,
        history.seed,
        history.decrees.get(question),
        events,
      )
    }
  }
}

proof fn possible_decree_happens(
  parent: History,
  child: History,
  question: Question,
  choice: Choice,
) {
  require parent.could_go(question, choice), child.seed == parent.seed
  require child.decrees.get(question) == choice
  require past_of(child.chronicle.events, question.turn())
    == past_of(parent.chronicle.events, question.turn())
  claim choice_in(child.chronicle.events, question) == choice

  same_past_same_facts(
    parent.chronicle.events,
    child.chronicle.events,
    question.turn(),
    question.turn(),
  )
  if rulebook.rule_for(question) returns rule {
    prove meaning.is_possible(rule, choice, child.chronicle.events, question.turn())
  }
}

pub proof fn same_choice_same_event(a: History, b: History, question: Question) {
  require choice_in(a.chronicle.events, question) == choice_in(b.chronicle.events, question)
  claim every event in a.chronicle.events {
    event.question != question or b.chronicle.events.has(event)
  }
}

// Bonds are mutual at any turn that has at most `count` events before it.
proof fn bonds_are_mutual(history: History, count: Int, turn: Turn) {
  spec events = history.chronicle.events

  require 0 <= count <= events.size, count == events.size or turn <= events[count].question.turn()
  decreases count

  claim sense.Scene { events, turn }.has_mutual_bonds()

  if count == 0 { return }

  event = events[count - 1]
  if turn <= event.question.turn() {
    bonds_are_mutual(history, count - 1, turn)
    return
  }

  bonds_are_mutual(history, count - 1, event.question.turn())
  before = sense.Scene { events, turn: event.question.turn() }
  event_was_possible(history, event)
  sense.rules_keep_couples(event.question, event.outcome, events)

  prove every fact: Fact {
    meaning.state_at(events, fact, turn)
      == (chronicle.effect_on(event.effects, fact.blank())
        else meaning.state_at(events, fact, event.question.turn()))
  } by {
    last_word_after(events, count - 1, fact.blank(), turn)
  }

  sense.bonds_stay_mutual(before, sense.Scene { events, turn }, event.effects)
}

pub proof fn event_was_possible(history: History, event: Event) {
  require history.chronicle.events.has(event)
  claim rulebook.rule_for(event.question) returns _
  claim if rulebook.rule_for(event.question) returns rule {
    meaning.is_possible(
      rule,
      :outcome(event.outcome),
      history.chronicle.events,
      event.question.turn(),
    ) and event.effects == rule.outcomes[event.outcome].effects
  }

  went_by_rule(history, event.question)
}

// Between one event and the next, only the first one's effects have changed.
proof fn last_word_after(events: [Event], at: Int, blank: Fact, turn: Turn) {
  require every i in 0..events.size {
    every j in 0..i { events[j].question.turn() < events[i].question.turn() }
  }

  require 0 <= at < events.size, events[at].question.turn() < turn
  require at + 1 == events.size or turn <= events[at + 1].question.turn()
  claim last_word(events, blank, turn)?.fact
    == (chronicle.effect_on(events[at].effects, blank)
      else last_word(events, blank, events[at].question.turn())?.fact)

  if at + 1 < events.size {
    last_word_after(events[..events.size - 1], at, blank, turn)
  } else {
    chronicle.last_word_was_last_earlier(events[..at], blank, events[at].question.turn(), turn)
  }
}
