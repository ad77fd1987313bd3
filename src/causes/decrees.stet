// Judges how much of a difference a decree explains.
part of causes

// A decree that only changed how something happened. One version has the event by a decree that the
// other doesn't share, the other has no entry for it, and luck would have brought another event.
pub data Variation {
  side: Side,     // the version that has the decree
  decreed: Size,  // a position among the outcomes of the question's rule
  by_luck: Size,  // likewise
}

// What a chain is explaining as it comes back to a question: a fact that the question changed, and
// the later difference that this led to, if any.
pub data Sequel { fact: Fact, effect: Question? = none }

// Whether a decree that only one version has went against this question's luck there, or else keeps
// apart two people who met on this occasion in neither.
pub fn Pair.is_parted_by_decree(self, question: Question) -> Bool {
  claim result == @is_parted_by_decree_spec(question)

  @a.decrees.get(question) != @b.decrees.get(question)
    and (@a.is_overruled(question) or @b.is_overruled(question) or @keeps_apart_in_one(question))
}

// If a decree only changed how this question's event happened, returns what it changed.
pub fn Pair.variation(self, question: Question) -> Variation? {
  claim every variation: Variation {
    (result == variation) == @is_variation_spec(question, variation)
  }

  if @a.decrees.get(question) == @b.decrees.get(question) { return none }
  @variation_on(:a, question) else @variation_on(:b, question)
}

fn Pair.variation_on(self, side: Side, question: Question) -> Variation? {
  version = @version_on(side)
  if not version.is_overruled(question) or @version_opposite(side).has_entry(question) {
    return none
  }

  (:outcome(decreed), :outcome(by_luck)) =
    (version.seen(question), version.by_luck(question)) else return none
  Variation { side, decreed, by_luck }
}

// Whether a decree on this question is all there is to say of its sequel or, if there's none, of
// its own entry. If so, a chain goes no further back.
fn Pair.is_whole_reason(self, question: Question, sequel: Sequel?) -> Bool {
  claim result == @is_whole_reason_spec(question, sequel)

  variation = @variation(question) else return @is_parted_by_decree(question)
  Sequel { fact, effect } = sequel else return false
  outcomes = rulebook.rule_for(question).outcomes
  by_luck = outcomes[variation.by_luck]
  if outcomes[variation.decreed].word_on(fact) != by_luck.word_on(fact) { return true }

  // Luck's event would have done as much for the fact, but perhaps not for what came of it.
  later = effect else return false
  would_undo(
    question,
    by_luck,
    later,
    @version_on(variation.side),
    @version_opposite(variation.side),
  )
}

// Asks a later question again, supposing that one of a version's events had had another outcome.
fn would_undo(
  question: Question,
  instead: Outcome,
  later: Question,
  version: History,
  other: History,
) -> Bool {
  claim result == would_undo_spec(question, instead, later, version, other)

  past = version.chronicle.supposing(question, instead.effects)
  occasion = Occasion { past, question: later }
  rule = rulebook.rule_for(later)
  (version.choice(later) != :nothing and not occasion.allows(rule, version.choice(later)))
    or occasion.settle(rule, version.seed, version.decrees.get(later)) == other.choice(later)
}
