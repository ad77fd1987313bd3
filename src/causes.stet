// Finds where two versions differ, and why.
//
// Luck is shared, so a question can only go two ways if a decree says so, or if a fact in its rule
// differs. A fact can only differ if an earlier question went two ways. Following those two steps
// back has to end at a decree. If that decree only changed how something happened, then luck would
// have sent the question two ways too, so the walk can go on.
part proofs/causes

import ./agenda
import ./chronicle { Setting, last_word }
import ./facts { Fact }
import ./history { History, choice_in, seen_in }
import ./luck
import ./meaning
import ./questions { Question, Turn }
import ./rule { Choice, Condition, Occasion, Outcome, Rule }
import ./rulebook

// Two versions of the same town.
pub data Pair { a: read History, b: read History } where a.seed == b.seed

// `cause` went two ways, so the circumstance differed when `effect` came up, and it went two ways.
pub data Link { effect: Question, circumstance: Fact, cause: Question }

// The links run backward in time, from the difference that was asked about to the decree.
pub data Chain { links: List<Link>, decree: Question }

// A decree that only changed how something happened. One version has the event by a decree that the
// other doesn't share, the other has no entry for it, and luck would have brought another event.
// These are positions among the outcomes of the question's rule.
pub data Variation { decreed: Size, by_luck: Size }

// What a chain is explaining as it comes back to a question: a fact that the question changed, and
// the later difference that this led to, if any.
pub data Sequel { fact: Fact, effect: Question? = none }

pub fn Pair.differs_on(self, question: Question) -> Bool {
  @a.choice(question) != @b.choice(question)
}

// Whether something happened in one version that didn't in the other. If a question went two ways
// and this is false, then two people are kept apart from there on in just one of them.
pub fn Pair.differs_in_event(self, question: Question) -> Bool {
  @a.seen(question) != @b.seen(question)
}

// Whether a reader would say that the versions differ here. Keeping two people apart, where they
// didn't meet anyway, only matters if they meet later in the other version.
pub fn Pair.matters(self, question: Question) -> Bool {
  @differs_in_event(question)
    or (@differs_on(question)
      and [@a, @b].any(
        version => version.chronicle.events.any(
          later => later.question.matter == question.matter
            and later.question.year > question.year
            and not later.is_nonevent
        )
      ))
}

// Returns every question that went two ways, in order of time.
pub fn Pair.differences(self) -> List<Question> {
  claim every question: Question { result.has(question) == @differs_on(question) }

  in_a = @a.chronicle.events.map(event => event.question)
  in_b = @b.chronicle.events.map(event => event.question)
  differing = (in_a + in_b).filter(question => @differs_on(question))
  Set.of(differing).keys().sorted_by(question => question.turn())
}

// Whether a decree that only one version has went against this question's luck there, or else keeps
// apart two people who met on this occasion in neither.
pub fn Pair.is_parted_by_decree(self, question: Question) -> Bool {
  claim result == @has_telling_decree(question)

  @a.decrees.get(question) != @b.decrees.get(question)
    and (@a.is_overruled(question)
      or @b.is_overruled(question)
      or (@differs_on(question) and not @differs_in_event(question)))
}

pub spec fn Pair.has_telling_decree(self, question: Question) -> Bool {
  @a.decrees.get(question) != @b.decrees.get(question)
    and ((@a.obeys(question) and @a.defies_luck(question))
      or (@b.obeys(question) and @b.defies_luck(question))
      or (@differs_on(question) and not @differs_in_event(question)))
}

pub spec fn Pair.is_varied(self, question: Question, variation: Variation) -> Bool {
  @a.decrees.get(question) != @b.decrees.get(question)
    and (is_varied_in(@a, @b, question, variation) or is_varied_in(@b, @a, question, variation))
}

spec fn is_varied_in(
  version: History,
  other: History,
  question: Question,
  variation: Variation,
) -> Bool {
  version.obeys(question)
    and seen_in(version.chronicle.events, question) == :outcome(variation.decreed)
    and version.is_luck(question, :outcome(variation.by_luck))
    and variation.by_luck != variation.decreed
    and choice_in(other.chronicle.events, question) == :nothing
    and not other.obeys(question)
}

// If a decree only changed how this question's event happened, returns what it changed.
pub fn Pair.variation(self, question: Question) -> Variation? {
  claim every variation: Variation { (result == variation) == @is_varied(question, variation) }

  if @a.decrees.get(question) == @b.decrees.get(question) { return none }
  variation_in(@a, @b, question) else variation_in(@b, @a, question)
}

fn variation_in(version: History, other: History, question: Question) -> Variation? {
  if not version.is_overruled(question) or other.has_entry(question) { return none }
  (:outcome(decreed), :outcome(by_luck)) =
    (version.seen(question), version.by_luck(question)) else return none
  Variation { decreed, by_luck }
}

// Whether a chain goes no further back than this question.
fn Pair.ends_chain(self, question: Question, sequel: Sequel?) -> Bool {
  claim result == @is_whole_reason(question, sequel)

  variation = @variation(question) else return @is_parted_by_decree(question)
  Sequel { fact, effect } = sequel else return false
  outcomes = rulebook.rule_for(question).outcomes
  by_luck = outcomes[variation.by_luck]
  if outcomes[variation.decreed].word_on(fact) != by_luck.word_on(fact) { return true }

  // Luck's event would have done as much for the fact, but perhaps not for what came of it.
  later = effect else return false
  if @a.is_decreed(question) {
    is_undone(question, by_luck, later, @a, @b)
  } else {
    is_undone(question, by_luck, later, @b, @a)
  }
}

// Asks a later question again, supposing that one of a version's events had had another outcome.
fn is_undone(
  question: Question,
  instead: Outcome,
  later: Question,
  version: History,
  other: History,
) -> Bool {
  claim result == would_undo(question, instead, later, version, other)

  past = version.chronicle.supposing(question, instead.effects)
  occasion = Occasion { past, question: later }
  rule = rulebook.rule_for(later)
  (version.choice(later) != :nothing and not occasion.allows(rule, version.choice(later)))
    or occasion.settle(rule, version.seed, version.decrees.get(later)) == other.choice(later)
}

// Whether a decree on this question is all there is to say of its sequel or, if there's none, of
// its own entry. One that only changed how something happened never explains its happening. It only
// explains a sequel that needed its outcome, and not luck's.
pub spec fn Pair.is_whole_reason(self, question: Question, sequel: Sequel?) -> Bool {
  @has_telling_decree(question)
    and if rulebook.rule_for(question) returns rule {
      every variation: Variation {
        if @is_varied(question, variation) {
          sequel is some(Sequel { fact, effect })
            and (makes_true(rule, variation.decreed, fact)
                != makes_true(rule, variation.by_luck, fact)
              or (effect is some(later)
                and rule.outcomes.get(variation.by_luck) is some(by_luck)
                and if @a.obeys(question) {
                  would_undo(question, by_luck, later, @a, @b)
                } else {
                  would_undo(question, by_luck, later, @b, @a)
                }))
        }
      }
    }
}

// Whether, if a version's event had had the effects of another outcome, its later event would have
// been impossible, or that question would have gone as it did in the other version.
spec fn would_undo(
  question: Question,
  instead: Outcome,
  later: Question,
  version: History,
  other: History,
) -> Bool {
  events = chronicle.supposing(version.chronicle.events, question, instead.effects)
  here = choice_in(version.chronicle.events, later)
  there = choice_in(other.chronicle.events, later)
  if rulebook.rule_for(later) returns rule {
    (here != :nothing and not meaning.is_possible(rule, here, events, later.turn()))
      or meaning.is_verdict(there, rule, later, version.seed, version.decrees.get(later), events)
  }
}

// Whether an outcome leaves a fact true or false. It's none if it has no word on the subject.
spec fn makes_true(rule: Rule, at: Size, fact: Fact) -> Bool? {
  outcome = try rule.outcomes.get(at)
  (try chronicle.effect_on(outcome.effects, fact.blank())) == fact
}

// The earlier question went two ways, and parted the versions on a fact that the later one's rule
// lists. That fact was true in only one version when the later one came up.
pub spec fn Pair.is_sound(self, link: Link) -> Bool {
  turn = link.effect.turn()
  link.cause.turn() < turn
    and @differs_on(link.cause)
    and @sets(link.cause, link.circumstance)
    and rulebook.rule_for(link.effect).lists(link.circumstance)
    and @a.chronicle.holds(link.circumstance, turn) != @b.chronicle.holds(link.circumstance, turn)
    and @dates_from(link.cause, link.circumstance, turn)
}

// Whether this question changed where a fact is true, and nothing has changed that since.
pub spec fn Pair.dates_from(self, question: Question, fact: Fact, turn: Turn) -> Bool {
  @truths(fact, question.turn()) != @truths(fact, turn) and every since: Turn {
    if question.turn() < since <= turn { @truths(fact, since) == @truths(fact, turn) }
  }
}

pub spec fn Pair.truths(self, fact: Fact, turn: Turn) -> (Bool, Bool) {
  (
    meaning.is_true(fact, @a.chronicle.events, turn),
    meaning.is_true(fact, @b.chronicle.events, turn),
  )
}

// Whether this question's event, in either version, had something to say of the fact's subject.
pub spec fn Pair.sets(self, question: Question, subject: Fact) -> Bool {
  any fact: Fact {
    fact.blank() == subject.blank()
      and (chronicle.is_among(Setting { question, fact }, @a.chronicle.events)
        or chronicle.is_among(Setting { question, fact }, @b.chronicle.events))
  }
}

// Whether the links join end to end, from one question back to another.
pub spec fn leads(links: [Link], from: Question, to: Question) -> Bool {
  if links.is_empty() { return from == to }
  links[0].effect == from
    and links[links.size - 1].cause == to
    and every at in 1..links.size { links[at].effect == links[at - 1].cause }
}

// Returns what the walk was explaining once it had taken these links back.
pub spec fn sequel_after(links: [Link], first: Sequel?) -> Sequel? {
  link = links.last() else return first
  Sequel { fact: link.circumstance, effect: link.effect }
}

// Follows a difference back to its decree. If it's only of interest for what came of it, pass that
// as `explaining`.
pub fn Pair.trace(self, question: Question, explaining: Sequel? = none) -> Chain {
  proved require @differs_on(question)

  // Every difference has a chain.
  claim never panics
  claim terminates

  // The chain has no gaps, every link in it is real, and it ends at a decree that made a
  // difference.
  claim leads(result.links, question, result.decree)
  claim every link in result.links { @is_sound(link) }
  claim @differs_on(result.decree) and @has_telling_decree(result.decree)

  // That decree is the whole reason for what follows it, and the chain passes no other that is.
  claim @is_whole_reason(result.decree, sequel_after(result.links, explaining))
  claim every at, link in result.links {
    not @is_whole_reason(link.effect, sequel_after(result.links[..at], explaining))
  }

  var links = List<Link>(), effect = question, sequel = explaining
  while not @ends_chain(effect, sequel) {
    // The walk is always at a difference, with fewer events before it than the last.
    invariant leads(links, question, effect) and @differs_on(effect)
    invariant sequel == sequel_after(links, explaining)
    invariant every link in links { @is_sound(link) }
    decreases @events_before(effect.turn())

    condition = @turning_point(effect) else panic("the same circumstances meet the same luck")
    cause = @origin(condition.fact, effect.turn())
    links.push(Link { effect, circumstance: condition.fact, cause })
    proof @fewer_events_before(cause, effect.turn())
    sequel = Sequel { fact: condition.fact, effect }
    effect = cause
  }

  Chain { links, decree: effect }
}

// Returns the question that made this fact true in one version and not in the other, as of a turn.
// Events that left it as true or as false as it was are passed over, since they caused nothing.
pub fn Pair.origin(self, fact: Fact, turn: Turn) -> Question {
  proved require @a.chronicle.holds(fact, turn) != @b.chronicle.holds(fact, turn)
  claim result.turn() < turn and @differs_on(result) and @sets(result, fact)
  claim @dates_from(result, fact, turn)
  claim never panics
  claim terminates

  var since = turn
  loop {
    invariant since <= turn and every later: Turn {
      if since <= later <= turn { @truths(fact, later) == @truths(fact, turn) }
    }

    decreases @events_before(since)

    latest = @latest_word(fact, since)
    proof @fewer_events_before(latest, since)
    since = latest.turn()
    if @a.chronicle.holds(fact, since) != @a.chronicle.holds(fact, turn)
        or @b.chronicle.holds(fact, since) != @b.chronicle.holds(fact, turn) {
      return latest
    }
  }
}

// Returns the last question before the turn at which either version set the fact's subject.
fn Pair.latest_word(self, fact: Fact, turn: Turn) -> Question {
  proved require @a.chronicle.holds(fact, turn) != @b.chronicle.holds(fact, turn)
  claim result.turn() < turn and @differs_on(result) and @sets(result, fact)
  claim every since: Turn {
    if result.turn() < since <= turn { @truths(fact, since) == @truths(fact, turn) }
  }

  claim never panics

  proof @shared_last_words_agree(fact.blank(), turn)
  latest = match (@a.chronicle.setting(fact, turn), @b.chronicle.setting(fact, turn)) {
    (some(in_a), some(in_b)) => if in_a.question.turn() < in_b.question.turn() {
      in_b
    } else {
      in_a
    }
    (some(only), none) | (none, some(only)) => only
    (none, none) => panic("only an event changes a fact")
  }

  prove every since: Turn {
    if latest.question.turn() < since <= turn { @truths(fact, since) == @truths(fact, turn) }
  } by {
    chronicle.last_word_was_last_earlier(@a.chronicle.events, fact.blank(), since, turn)
    chronicle.last_word_was_last_earlier(@b.chronicle.events, fact.blank(), since, turn)
  }

  latest.question
}

// Returns the entry to cite for a fact that's true in only one version as of a turn. That's the
// last word on it where it's true, unless both versions have that event.
pub fn Pair.source(self, fact: Fact, turn: Turn) -> Question {
  proved require @a.chronicle.holds(fact, turn) != @b.chronicle.holds(fact, turn)
  claim result.turn() < turn and @differs_on(result) and @sets(result, fact)

  version = if @a.chronicle.holds(fact, turn) { @a } else { @b }
  if version.chronicle.setting(fact, turn) is some(setting) and @differs_on(setting.question) {
    return setting.question
  }

  @latest_word(fact, turn)
}

// Returns a fact that bore on the question and was true in only one version, if there is one.
pub fn Pair.changed_circumstance(self, question: Question) -> Fact? {
  claim if result is some(fact) {
    rulebook.rule_for(question).lists(fact)
      and @a.chronicle.holds(fact, question.turn()) != @b.chronicle.holds(fact, question.turn())
  } else {
    meaning.are_alike(
      rulebook.rule_for(question),
      @a.chronicle.events,
      @b.chronicle.events,
      question.turn(),
    )
  }

  conditions = rulebook.rule_for(question).conditions()
  first_differing(conditions, @a.occasion(question), @b.occasion(question))?.fact
}

// Returns the condition that did most to send this question two ways, or that would have if a
// decree hadn't changed how it happened.
fn Pair.turning_point(self, question: Question) -> Condition? {
  proved require @differs_on(question)
  proved require not @has_telling_decree(question)
    or any variation: Variation { @is_varied(question, variation) }
  claim result is not none
  claim never panics
  claim if result is some(condition) {
    rulebook.rule_for(question).lists(condition.fact)
      and @a.occasion(question).meets(condition) != @b.occasion(question).meets(condition)
  }

  rule = rulebook.rule_for(question)
  in_a = @a.occasion(question)
  in_b = @b.occasion(question)
  if first_differing(rule.needs, in_a, in_b) is some(need) { return need }

  prove meaning.are_met(rule.needs, @a.chronicle.events, question.turn())
    == meaning.are_met(rule.needs, @b.chronicle.events, question.turn())

  // So a decree that both have can only lapse in one for want of what its own outcome needs.
  prove @a.obeys(question) == is_obeyed(@a.decrees.get(question), @a, question, rule)
  prove @b.obeys(question) == is_obeyed(@b.decrees.get(question), @b, question, rule)

  // A decree that both versions have may have lapsed in one.
  if @a.decrees.get(question) is some(:outcome(at))
      and @a.decrees.get(question) == @b.decrees.get(question)
      and @a.is_decreed(question) != @b.is_decreed(question) {
    return first_differing(rule.outcomes[at].needs, in_a, in_b)
  }

  // Otherwise luck alone would have parted the versions here.
  luck_a = @a.by_luck(question)
  luck_b = @b.by_luck(question)
  proof @luck_parts_them(question, luck_a, luck_b)
  proof @parting_has_a_reason(question, rule, luck_a, luck_b)

  // Outcomes are tried in order, so the earlier of the two was tried in both and came up in one.
  at_a = rule.position(luck_a)
  at_b = rule.position(luck_b)
  if at_a < at_b {
    advantage(rule.outcomes[at_a], in_a, in_b)
  } else {
    advantage(rule.outcomes[at_b], in_b, in_a)
  }
}

// Returns the strongest reason that an outcome came up on one occasion and not on the other.
pub fn advantage(outcome: Outcome, came_up: Occasion, did_not: Occasion) -> Condition? {
  claim if result is some(condition) {
    outcome.lists(condition.fact) and came_up.meets(condition) != did_not.meets(condition)
  }

  // There's always a reason to give.
  claim every roll: luck.Roll {
    if meaning.is_lucky(outcome, roll, came_up.past.events, came_up.question.turn())
        and not meaning.is_lucky(outcome, roll, did_not.past.events, did_not.question.turn()) {
      result is not none
    }
  }

  if first_differing(outcome.needs, came_up, did_not) is some(need) { return need }

  helpful = outcome.sways.filter(sway => came_up.pull(sway) > did_not.pull(sway))
  helpful.max_by(sway => Int(sway.shift).abs())?.condition
}

fn first_differing(conditions: [Condition], one: Occasion, other: Occasion) -> Condition? {
  conditions.first_where(condition => one.meets(condition) != other.meets(condition))
}
