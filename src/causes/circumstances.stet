// Finds the fact that sent a question two ways, or that might have.
part of causes

// Returns a fact that bore on the question and was true in only one version, if there is one.
pub fn Pair.changed_circumstance(self, question: Question) -> Fact? {
  claim if result is some(fact) {
    rulebook.rule_for(question).lists(fact)
      and @a.chronicle.holds(fact, question.turn()) != @b.chronicle.holds(fact, question.turn())
  } else {
    meaning.are_alike(
      rulebook.rule_for(question),
      @a.chronicle.events,
      @b.chronicle.events,
      question.turn(),
    )
  }

  conditions = rulebook.rule_for(question).conditions()
  first_differing(conditions, @a.occasion(question), @b.occasion(question))?.fact
}

// Returns the condition that did most to send this question two ways, or that would have if a
// decree hadn't changed how it happened.
fn Pair.turning_point(self, question: Question) -> Condition? {
  proved require @goes_two_ways(question)
  proved require not @is_parted_by_decree_spec(question)
    or any variation: Variation { @is_variation_spec(question, variation) }
  claim result is not none
  claim never panics
  claim if result is some(condition) {
    rulebook.rule_for(question).lists(condition.fact)
      and @a.occasion(question).meets(condition) != @b.occasion(question).meets(condition)
  }

  rule = rulebook.rule_for(question)
  in_a = @a.occasion(question)
  in_b = @b.occasion(question)
  if first_differing(rule.needs, in_a, in_b) is some(need) { return need }

  prove meaning.are_met(rule.needs, @a.chronicle.events, question.turn())
    == meaning.are_met(rule.needs, @b.chronicle.events, question.turn())

  // So a decree that both have can only lapse in one for want of what its own outcome needs.
  prove @a.obeys(question) == is_obeyed(@a.decrees.get(question), @a, question, rule)
  prove @b.obeys(question) == is_obeyed(@b.decrees.get(question), @b, question, rule)

  // A decree that both versions have may have lapsed in one.
  if @a.decrees.get(question) is some(:outcome(at))
      and @a.decrees.get(question) == @b.decrees.get(question)
      and @a.is_decreed(question) != @b.is_decreed(question) {
    return first_differing(rule.outcomes[at].needs, in_a, in_b)
  }

  // Otherwise luck alone would have parted the versions here.
  luck_a = @a.by_luck(question)
  luck_b = @b.by_luck(question)
  proof @luck_parts_them(question, luck_a, luck_b)
  proof @parting_has_a_reason(question, rule, luck_a, luck_b)

  // Outcomes are tried in order, so the earlier of the two was tried in both and came up in one.
  at_a = rule.position(luck_a)
  at_b = rule.position(luck_b)
  if at_a < at_b {
    advantage(rule.outcomes[at_a], in_a, in_b)
  } else {
    advantage(rule.outcomes[at_b], in_b, in_a)
  }
}

// Returns the strongest reason that an outcome came up on one occasion and not on the other.
pub fn advantage(outcome: Outcome, came_up: Occasion, did_not: Occasion) -> Condition? {
  claim if result is some(condition) {
    outcome.lists(condition.fact) and came_up.meets(condition) != did_not.meets(condition)
  }

  // There's always a reason to give.
  claim every roll: luck.Roll {
    if meaning.is_lucky(outcome, roll, came_up.past.events, came_up.question.turn())
        and not meaning.is_lucky(outcome, roll, did_not.past.events, did_not.question.turn()) {
      result is not none
    }
  }

  if first_differing(outcome.needs, came_up, did_not) is some(need) { return need }

  helpful = outcome.sways.filter(sway => came_up.pull(sway) > did_not.pull(sway))
  helpful.max_by(sway => Int(sway.shift).abs())?.condition
}

fn first_differing(conditions: [Condition], one: Occasion, other: Occasion) -> Condition? {
  conditions.first_where(condition => one.meets(condition) != other.meets(condition))
}
