// A rule says how one question may turn out, and which facts bear on it. Rules are plain data, made
// without a look at any version, so nothing can affect an outcome unless its rule lists it. That's
// what lets the historian find the cause of every difference.
import ./chronicle { Chronicle, Prominence }
import ./facts { Fact }
import ./luck
import ./meaning
import ./people { Child, Person }
import ./questions { Question }

pub data Condition { fact: Fact, is_wanted: Bool }

pub fn when(fact: Fact) -> Condition { Condition { fact, is_wanted: true } }
pub fn unless(fact: Fact) -> Condition { Condition { fact, is_wanted: false } }
pub fn here(person: Person) -> Condition { when(:presence(person, :here)) }

// A person's tag is only a hash of their parents, so a rule about a child needs that very birth.
pub fn born(child: Child) -> Condition { when(:born(child, true)) }

// Changes an outcome's odds, in thousandths, while the condition is met.
pub data Sway { condition: Condition, shift: i16 }

pub fn sway(shift: i16, fact: Fact) -> Sway { Sway { condition: when(fact), shift } }
pub fn sway_unless(shift: i16, fact: Fact) -> Sway { Sway { condition: unless(fact), shift } }

pub data Outcome {
  text: Text,
  odds: i16,                    // Odds of 0 or less leave it to sways and decrees.
  needs: List<Condition> = [],  // Without these it can't happen, even by decree.
  sways: List<Sway> = [],
  effects: List<Fact> = [],
  prominence: Prominence = :everyday,
  is_nonevent: Bool = false,  // It's nothing happening, but with effects that last.
}

// Returns whether this outcome leaves a fact true, or none if it has no word on the fact's subject.
pub fn Outcome.word_on(self, fact: Fact) -> Bool? {
  (try @effects.last_where(effect => effect.blank() == fact.blank())) == fact
}

pub data Rule {
  needs: List<Condition> = [],   // Without these the question doesn't arise.
  outcomes: List<Outcome> = [],  // Each has its own roll, and the first to come up happens.
  otherwise: Text? = none,       // Words for nothing happening, if a reader may decree that.
}

// The rule of a question that can't arise in any version, such as one about a child's trade.
pub fn never_arises() -> Rule { Rule {} }

// Returns everything that can bear on the question.
pub fn Rule.conditions(self) -> List<Condition> {
  claim every fact: Fact {
    @lists(fact) == any condition in result { condition.fact == fact }
  }

  @needs + @outcomes.flat_map(outcome => outcome.needs + outcome.sways.map(sway => sway.condition))
}

pub spec fn Rule.lists(self, fact: Fact) -> Bool {
  (any need in @needs { need.fact == fact }) or any outcome in @outcomes { outcome.lists(fact) }
}

pub spec fn Outcome.lists(self, fact: Fact) -> Bool {
  (any need in @needs { need.fact == fact }) or any sway in @sways { sway.condition.fact == fact }
}

pub type Choice = outcome(Size) | nothing

// Where a choice comes in the order that they're tried. Nothing happening comes last.
pub fn Rule.position(self, choice: Choice) -> Size {
  if choice is :outcome(at) { at } else { @outcomes.size }
}

// One question in one version. Only what came before the question is visible from here.
pub data Occasion { past: read Chronicle, question: Question }

pub fn Occasion.meets(self, condition: Condition) -> Bool {
  claim result == meaning.is_met(condition, @past.events, @question.turn())

  @past.holds(condition.fact, @question.turn()) == condition.is_wanted
}

pub fn Occasion.meets_all(self, conditions: [Condition]) -> Bool {
  conditions.all(condition => @meets(condition))
}

pub fn Occasion.pull(self, sway: Sway) -> Int {
  if @meets(sway.condition) { sway.shift } else { 0 }
}

// The total is wide enough for any number of sways, so the search for a chain can't panic on it.
pub fn Occasion.odds(self, outcome: Outcome) -> i128 {
  claim result == meaning.odds_of(outcome, @past.events, @question.turn())

  outcome.odds + outcome.sways.sum(sway => i128(@pull(sway)))
}

pub fn Occasion.allows(self, rule: Rule, choice: Choice) -> Bool {
  claim result == meaning.is_possible(rule, choice, @past.events, @question.turn())

  @meets_all(rule.needs) and match choice {
    :outcome(at) => at < rule.outcomes.size and @meets_all(rule.outcomes[at].needs)
    :nothing => rule.otherwise is not none
  }
}

// Whether luck favors this outcome. The roll is the same in every version, and only the odds move.
pub fn Occasion.comes_up(self, outcome: Outcome, roll: luck.Roll) -> Bool {
  claim result == meaning.is_lucky(outcome, roll, @past.events, @question.turn())

  @meets_all(outcome.needs) and roll < @odds(outcome)
}

// Decides the question. A decree that isn't possible here lapses, and leaves it to luck.
pub fn Occasion.settle(self, rule: Rule, seed: u64, decree: Choice?) -> Choice {
  claim meaning.is_verdict(result, rule, @question, seed, decree, @past.events)

  // Nothing impossible happens, even by decree.
  claim result == :nothing or @allows(rule, result)

  // A decree that's possible is obeyed.
  claim if decree is some(choice) and @allows(rule, choice) { result == choice }

  // Otherwise the first outcome that comes up happens.
  claim if @meets_all(rule.needs) and (decree is not some(choice) or not @allows(rule, choice)) {
    every at, outcome in rule.outcomes {
      if at <= rule.position(result) {
        @comes_up(outcome, luck.roll(@question.dice(seed), at)) == (at == rule.position(result))
      }
    }
  }

  if rule.outcomes.is_empty() or not @meets_all(rule.needs) { return :nothing }
  if decree is some(choice) and @allows(rule, choice) { return choice }

  dice = @question.dice(seed)
  for at, outcome in rule.outcomes {
    if @comes_up(outcome, luck.roll(dice, at)) { return :outcome(at) }
  }

  :nothing
}

// However else two pasts differ, a question goes the same way in both if its circumstances are
// alike.
pub proof fn same_circumstances_same_luck(
  one: Occasion,
  other: Occasion,
  rule: Rule,
  seed: u64,
  decree: Choice?,
) {
  require one.question == other.question
  require meaning.are_alike(rule, one.past.events, other.past.events, one.question.turn())

  claim one.settle(rule, seed, decree) == other.settle(rule, seed, decree)

  meaning.alike_pasts_agree(
    one.settle(rule, seed, decree),
    other.settle(rule, seed, decree),
    rule,
    one.question,
    seed,
    decree,
    one.past.events,
    other.past.events,
  )
}
