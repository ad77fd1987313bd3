// What a rule means, said of a plain list of events. Only claims use this module, and it shares no
// code with the settling in src/rule.stet, which is proved to agree with it.
import ./chronicle { Event, last_word }
import ./facts { Fact }
import ./luck
import ./questions { Question, Turn }
import ./rule { Choice, Condition, Outcome, Rule }

pub spec fn state_at(events: [Event], subject: Fact, turn: Turn) -> Fact {
  last_word(events, subject.blank(), turn)?.fact else subject.blank()
}

pub spec fn is_true(fact: Fact, events: [Event], turn: Turn) -> Bool {
  state_at(events, fact, turn) == fact
}

pub spec fn is_met(condition: Condition, events: [Event], turn: Turn) -> Bool {
  is_true(condition.fact, events, turn) == condition.is_wanted
}

pub spec fn are_met(conditions: [Condition], events: [Event], turn: Turn) -> Bool {
  every condition in conditions { is_met(condition, events, turn) }
}

pub spec fn is_possible(rule: Rule, choice: Choice, events: [Event], turn: Turn) -> Bool {
  are_met(rule.needs, events, turn) and match choice {
    :outcome(at) => at < rule.outcomes.size and are_met(rule.outcomes[at].needs, events, turn)
    :nothing => rule.otherwise is not none
  }
}

pub spec fn odds_of(outcome: Outcome, events: [Event], turn: Turn) -> Int {
  outcome.odds + outcome.sways.sum(sway => if is_met(sway.condition, events, turn) {
    Int(sway.shift)
  } else {
    0
  })
}

pub spec fn is_lucky(outcome: Outcome, roll: Int, events: [Event], turn: Turn) -> Bool {
  are_met(outcome.needs, events, turn) and roll < odds_of(outcome, events, turn)
}

// Whether this is the way that the question has to go. A decree is obeyed if it's possible, and
// otherwise the first outcome that luck favors happens.
pub spec fn is_verdict(
  choice: Choice,
  rule: Rule,
  question: Question,
  seed: u64,
  decree: Choice?,
  events: [Event],
) -> Bool {
  turn = question.turn()
  if decree is some(decreed) and is_possible(rule, decreed, events, turn) {
    return choice == decreed
  }

  if not are_met(rule.needs, events, turn) { return choice == :nothing }

  (choice is not :outcome(at) or at < rule.outcomes.size) and every at, outcome in rule.outcomes {
    if at <= rule.position(choice) {
      is_lucky(outcome, luck.roll(question.dice(seed), at), events, turn)
        == (choice == :outcome(at))
    }
  }
}

// Whether these rolls, one for each outcome, would bring this one if there were no decree.
pub spec fn is_brought_by(
  rolls: [Int],
  rule: Rule,
  outcome: Size,
  events: [Event],
  turn: Turn,
) -> Bool {
  outcome < rule.outcomes.size
    and rolls.size == rule.outcomes.size
    and (every roll in rolls { 0 <= roll < luck.certain })
    and every at in 0..=outcome {
      is_lucky(rule.outcomes[at], rolls[at], events, turn) == (at == outcome)
    }
}

// Whether every fact that the rule lists is the same in two pasts.
pub spec fn are_alike(rule: Rule, one: [Event], other: [Event], turn: Turn) -> Bool {
  every fact: Fact {
    if rule.lists(fact) { is_true(fact, one, turn) == is_true(fact, other, turn) }
  }
}

pub proof fn verdict_carries_over(
  choice: Choice,
  rule: Rule,
  question: Question,
  seed: u64,
  decree: Choice?,
  one: [Event],
  other: [Event],
) {
  require are_alike(rule, one, other, question.turn())
  require is_verdict(choice, rule, question, seed, decree, one)
  claim is_verdict(choice, rule, question, seed, decree, other)

  turn = question.turn()
  prove every outcome in rule.outcomes {
    are_met(outcome.needs, one, turn) == are_met(outcome.needs, other, turn)
  }

  prove every outcome in rule.outcomes {
    odds_of(outcome, one, turn) == odds_of(outcome, other, turn)
  }
}

pub proof fn alike_pasts_agree(
  in_one: Choice,
  in_other: Choice,
  rule: Rule,
  question: Question,
  seed: u64,
  decree: Choice?,
  one: [Event],
  other: [Event],
) {
  require are_alike(rule, one, other, question.turn())
  require is_verdict(in_one, rule, question, seed, decree, one)
  require is_verdict(in_other, rule, question, seed, decree, other)
  claim in_one == in_other

  verdict_carries_over(in_one, rule, question, seed, decree, one, other)
  turn = question.turn()
  at = min(rule.position(in_one), rule.position(in_other))
  if are_met(rule.needs, other, turn)
      and (decree is not some(decreed) or not is_possible(rule, decreed, other, turn))
      and at < rule.outcomes.size {
    is_first = is_lucky(rule.outcomes[at], luck.roll(question.dice(seed), at), other, turn)
    prove is_first == (in_one == :outcome(at))
    prove is_first == (in_other == :outcome(at))
  }
}
