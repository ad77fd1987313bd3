// What the claims in the other parts mean. Only claims and proofs use this file. A name that ends
// in `_spec` says what the function of that name has to answer, and is written apart from it so
// that one slip can't change both.
part of causes

pub spec fn Pair.is_parted_by_decree_spec(self, question: Question) -> Bool {
  @a.decrees.get(question) != @b.decrees.get(question)
    and ((@a.obeys(question) and @a.defies_luck(question))
      or (@b.obeys(question) and @b.defies_luck(question))
      or (@goes_two_ways(question) and not @is_difference(question)))
}

// Whether `variation` has to return this one.
pub spec fn Pair.is_variation_spec(self, question: Question, variation: Variation) -> Bool {
  @a.decrees.get(question) != @b.decrees.get(question) and match variation.side {
    :a => is_varied_in(@a, @b, question, variation)
    :b => is_varied_in(@b, @a, question, variation)
  }
}

spec fn is_varied_in(
  version: History,
  other: History,
  question: Question,
  variation: Variation,
) -> Bool {
  version.obeys(question)
    and seen_in(version.chronicle.events, question) == :outcome(variation.decreed)
    and version.is_luck(question, :outcome(variation.by_luck))
    and variation.by_luck != variation.decreed
    and choice_in(other.chronicle.events, question) == :nothing
    and not other.obeys(question)
}

// Whether a decree on this question is all there is to say of its sequel or, if there's none, of
// its own entry. One that only changed how something happened never explains its happening. It only
// explains a sequel that needed its outcome, and not luck's.
pub spec fn Pair.is_whole_reason_spec(self, question: Question, sequel: Sequel?) -> Bool {
  @is_parted_by_decree_spec(question)
    and if rulebook.rule_for(question) returns rule {
      every variation: Variation {
        if @is_variation_spec(question, variation) {
          sequel is some(Sequel { fact, effect })
            and (makes_true(rule, variation.decreed, fact)
                != makes_true(rule, variation.by_luck, fact)
              or (effect is some(later)
                and rule.outcomes.get(variation.by_luck) is some(by_luck)
                and if @a.obeys(question) {
                  would_undo_spec(question, by_luck, later, @a, @b)
                } else {
                  would_undo_spec(question, by_luck, later, @b, @a)
                }))
        }
      }
    }
}

// Whether, if a version's event had had the effects of another outcome, its later event would have
// been impossible, or that question would have gone as it did in the other version.
spec fn would_undo_spec(
  question: Question,
  instead: Outcome,
  later: Question,
  version: History,
  other: History,
) -> Bool {
  events = chronicle.supposing(version.chronicle.events, question, instead.effects)
  here = choice_in(version.chronicle.events, later)
  there = choice_in(other.chronicle.events, later)
  if rulebook.rule_for(later) returns rule {
    (here != :nothing and not meaning.is_possible(rule, here, events, later.turn()))
      or meaning.is_verdict(there, rule, later, version.seed, version.decrees.get(later), events)
  }
}

// Whether an outcome leaves a fact true or false. It's none if it has no word on the subject.
spec fn makes_true(rule: Rule, at: Size, fact: Fact) -> Bool? {
  outcome = try rule.outcomes.get(at)
  (try chronicle.effect_on(outcome.effects, fact.blank())) == fact
}

// The earlier question went two ways, and parted the versions on a fact that the later one's rule
// lists. That fact was true in only one version when the later one came up.
pub spec fn Pair.is_sound(self, link: Link) -> Bool {
  turn = link.effect.turn()
  link.cause.turn() < turn
    and @goes_two_ways(link.cause)
    and @sets(link.cause, link.circumstance)
    and rulebook.rule_for(link.effect).lists(link.circumstance)
    and @a.chronicle.holds(link.circumstance, turn) != @b.chronicle.holds(link.circumstance, turn)
    and @dates_from(link.cause, link.circumstance, turn)
}

// Whether a fact is true in only one version as of a turn.
pub spec fn Pair.disagrees_on(self, fact: Fact, turn: Turn) -> Bool {
  @a.chronicle.holds(fact, turn) != @b.chronicle.holds(fact, turn)
}

// Whether this question changed where a fact is true, and nothing has changed that since.
pub spec fn Pair.dates_from(self, question: Question, fact: Fact, turn: Turn) -> Bool {
  @truths(fact, question.turn()) != @truths(fact, turn) and every since: Turn {
    if question.turn() < since <= turn { @truths(fact, since) == @truths(fact, turn) }
  }
}

pub spec fn Pair.truths(self, fact: Fact, turn: Turn) -> (Bool, Bool) {
  (
    meaning.is_true(fact, @a.chronicle.events, turn),
    meaning.is_true(fact, @b.chronicle.events, turn),
  )
}

// Whether this question's event, in either version, had something to say of the fact's subject.
pub spec fn Pair.sets(self, question: Question, subject: Fact) -> Bool {
  any fact: Fact {
    fact.blank() == subject.blank()
      and (chronicle.is_among(Setting { question, fact }, @a.chronicle.events)
        or chronicle.is_among(Setting { question, fact }, @b.chronicle.events))
  }
}

// Whether the links join end to end, from one question back to another.
pub spec fn leads(links: [Link], from: Question, to: Question) -> Bool {
  if links.is_empty() { return from == to }
  links[0].effect == from
    and links[links.size - 1].cause == to
    and every at in 1..links.size { links[at].effect == links[at - 1].cause }
}

// Returns what the walk was explaining once it had taken these links back.
pub spec fn sequel_after(links: [Link], first: Sequel?) -> Sequel? {
  link = links.last() else return first
  Sequel { fact: link.circumstance, effect: link.effect }
}
