// Why a walk back from a difference can always take another step, and can't go on forever.
part of causes

spec fn Pair.events_before(self, turn: Turn) -> Int {
  (@a.chronicle.events + @b.chronicle.events).count(event => event.question.turn() < turn)
}

proof fn Pair.fewer_events_before(self, cause: Question, turn: Turn) {
  require @goes_two_ways(cause), cause.turn() < turn
  claim @events_before(cause.turn()) < @events_before(turn)

  fewer_before(@a.chronicle.events + @b.chronicle.events, cause, turn)
}

proof fn fewer_before(events: [Event], cause: Question, turn: Turn) {
  require cause.turn() < turn

  spec before_cause = events.count(event => event.question.turn() < cause.turn())
  spec before_turn = events.count(event => event.question.turn() < turn)
  claim before_cause <= before_turn
  claim if any event in events { event.question == cause } { before_cause < before_turn }

  if not events.is_empty() { fewer_before(events[..events.size - 1], cause, turn) }
}

// If one version's last word on a subject is at an event that both have, then the other's is the
// same word or a later one.
proof fn Pair.shared_last_words_agree(self, blank: Fact, turn: Turn) {
  spec in_a = last_word(@a.chronicle.events, blank, turn)
  spec in_b = last_word(@b.chronicle.events, blank, turn)
  claim if in_a is some(one) and not @goes_two_ways(one.question) {
    in_b is some(other) and (one.question.turn() < other.question.turn() or one == other)
  }

  claim if in_b is some(other) and not @goes_two_ways(other.question) {
    in_a is some(one) and (other.question.turn() < one.question.turn() or one == other)
  }

  chronicle.last_word_is_latest(@a.chronicle.events, blank, turn)
  chronicle.last_word_is_latest(@b.chronicle.events, blank, turn)
  if in_a is some(one) and not @goes_two_ways(one.question) {
    history.same_choice_same_event(@a, @b, one.question)
  }

  if in_b is some(other) and not @goes_two_ways(other.question) {
    history.same_choice_same_event(@b, @a, other.question)
  }
}

spec fn is_obeyed(decree: Choice?, version: History, question: Question, rule: Rule) -> Bool {
  decree is some(choice)
    and meaning.is_possible(rule, choice, version.chronicle.events, question.turn())
}

// A question goes as luck has it, unless a decree that's obeyed says otherwise.
proof fn luck_has_its_way(version: History, question: Question, by_luck: Choice) {
  spec events = version.chronicle.events
  spec seen = seen_in(events, question)

  require version.is_luck(question, by_luck), agenda.invites_only_travelers(question, version.seed)

  claim every choice: Choice { version.is_luck(question, choice) == (choice == by_luck) }

  claim version.defies_luck(question) == (seen != by_luck)
  claim if version.obeys(question) {
    version.decrees.get(question) == choice_in(events, question)
  } else {
    seen == by_luck and seen == choice_in(events, question)
  }

  history.went_by_rule(version, question)
}

// A difference is one that luck alone would have made, unless it's down to a decree or to a lapse.
proof fn Pair.luck_parts_them(self, question: Question, in_a: Choice, in_b: Choice) {
  require @goes_two_ways(question), @a.is_luck(question, in_a), @b.is_luck(question, in_b)
  require not @is_parted_by_decree_spec(question)
    or any variation: Variation { @is_variation_spec(question, variation) }
  require @a.decrees.get(question) != @b.decrees.get(question)
    or @a.obeys(question) == @b.obeys(question)

  claim in_a != in_b

  history.went_by_rule(@a, question)
  history.went_by_rule(@b, question)
  luck_has_its_way(@a, question, in_a)
  luck_has_its_way(@b, question, in_b)
}

// If luck sends a question that arose in both versions two ways, it favored an outcome in only one.
proof fn Pair.parting_has_a_reason(
  self,
  question: Question,
  rule: Rule,
  in_a: Choice,
  in_b: Choice,
) {
  spec turn = question.turn()
  spec a = @a.chronicle.events
  spec b = @b.chronicle.events
  spec at_a = rule.position(in_a)
  spec at_b = rule.position(in_b)
  spec first = min(at_a, at_b)
  spec roll = luck.roll(question.dice(@a.seed), first)

  require in_a != in_b
  require meaning.is_verdict(in_a, rule, question, @a.seed, none, a)
  require meaning.is_verdict(in_b, rule, question, @a.seed, none, b)
  require meaning.are_met(rule.needs, a, turn) == meaning.are_met(rule.needs, b, turn)

  claim at_a != at_b
    and first < rule.outcomes.size
    and meaning.is_lucky(rule.outcomes[first], roll, a, turn) == (at_a < at_b)
    and meaning.is_lucky(rule.outcomes[first], roll, b, turn) == (at_b < at_a)
}
