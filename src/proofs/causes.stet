// Why a walk back from a difference can always take another step, and can't go on forever.
part of causes

spec fn Pair.events_before(self, turn: Turn) -> Int {
  (@a.chronicle.events + @b.chronicle.events).count(event => event.question.turn() < turn)
}

proof fn Pair.fewer_events_before(self, cause: Question, turn: Turn) {
  require @differs_on(cause), cause.turn() < turn
  claim @events_before(cause.turn()) < @events_before(turn)

  fewer_before(@a.chronicle.events + @b.chronicle.events, cause, turn)
}

proof fn fewer_before(events: [chronicle.Event], cause: Question, turn: Turn) {
  require cause.turn() < turn

  spec before_cause = events.count(event => event.question.turn() < cause.turn())
  spec before_turn = events.count(event => event.question.turn() < turn)
  claim before_cause <= before_turn
  claim if any event in events { event.question == cause } { before_cause < before_turn }

  if not events.is_empty() { fewer_before(events[..events.size - 1], cause, turn) }
}

// If one version's last word on a subject is at an event that both have, then the other's is the
// same word or a later one.
proof fn Pair.shared_last_words_agree(self, blank: Fact, turn: Turn) {
  spec in_a = last_word(@a.chronicle.events, blank, turn)
  spec in_b = last_word(@b.chronicle.events, blank, turn)
  claim if in_a is some(one) and not @differs_on(one.question) {
    in_b is some(other) and (one.question.turn() < other.question.turn() or one == other)
  }

  claim if in_b is some(other) and not @differs_on(other.question) {
    in_a is some(one) and (other.question.turn() < one.question.turn() or one == other)
  }

  chronicle.last_word_is_latest(@a.chronicle.events, blank, turn)
  chronicle.last_word_is_latest(@b.chronicle.events, blank, turn)
  if in_a is some(one) and not @differs_on(one.question) {
    history.same_choice_same_event(@a, @b, one.question)
  }

  if in_b is some(other) and not @differs_on(other.question) {
    history.same_choice_same_event(@b, @a, other.question)
  }
}

spec fn is_obeyed(decree: Choice?, version: History, question: Question, rule: Rule) -> Bool {
  decree is some(choice)
    and meaning.is_possible(rule, choice, version.chronicle.events, question.turn())
}

// A question that arose in both versions, under the same decree or none, went two ways because the
// decree lapsed in one of them, or else because luck favored an outcome in only one.
proof fn Pair.parting_has_a_reason(self, question: Question, rule: Rule, decree: Choice?) {
  spec turn = question.turn()
  spec a = @a.chronicle.events
  spec b = @b.chronicle.events
  spec at_a = rule.position(seen_in(a, question))
  spec at_b = rule.position(seen_in(b, question))
  spec first = min(at_a, at_b)
  spec roll = luck.roll(question.dice(@a.seed), first)

  require seen_in(a, question) != seen_in(b, question)
  require meaning.is_verdict(seen_in(a, question), rule, question, @a.seed, decree, a)
  require meaning.is_verdict(seen_in(b, question), rule, question, @a.seed, decree, b)
  require meaning.are_met(rule.needs, a, turn) == meaning.are_met(rule.needs, b, turn)

  claim if is_obeyed(decree, @a, question, rule) != is_obeyed(decree, @b, question, rule) {
    decree is some(:outcome(at))
      and at < rule.outcomes.size
      and meaning.are_met(rule.outcomes[at].needs, a, turn)
        != meaning.are_met(rule.outcomes[at].needs, b, turn)
  } else {
    at_a != at_b
      and first < rule.outcomes.size
      and meaning.is_lucky(rule.outcomes[first], roll, a, turn) == (at_a < at_b)
      and meaning.is_lucky(rule.outcomes[first], roll, b, turn) == (at_b < at_a)
  }
}
