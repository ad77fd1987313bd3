// Judges how much of a difference a decree explains.
part of causes

// A decree that only changed how something happened. One version has the event by a decree that the
// other doesn't share, the other has no entry for it, and luck would have brought another event.
// These are positions among the outcomes of the question's rule.
pub data Variation { decreed: Size, by_luck: Size }

// What a chain is explaining as it comes back to a question: a fact that the question changed, and
// the later difference that this led to, if any.
pub data Sequel { fact: Fact, effect: Question? = none }

// Whether a decree that only one version has went against this question's luck there, or else keeps
// apart two people who met on this occasion in neither.
pub fn Pair.is_parted_by_decree(self, question: Question) -> Bool {
  claim result == @is_parted_by_decree_spec(question)

  @a.decrees.get(question) != @b.decrees.get(question)
    and (@a.is_overruled(question)
      or @b.is_overruled(question)
      or (@differs_on(question) and not @differs_in_event(question)))
}

// If a decree only changed how this question's event happened, returns what it changed.
pub fn Pair.variation(self, question: Question) -> Variation? {
  claim every variation: Variation {
    (result == variation) == @is_variation_spec(question, variation)
  }

  if @a.decrees.get(question) == @b.decrees.get(question) { return none }
  variation_in(@a, @b, question) else variation_in(@b, @a, question)
}

fn variation_in(version: History, other: History, question: Question) -> Variation? {
  if not version.is_overruled(question) or other.has_entry(question) { return none }
  (:outcome(decreed), :outcome(by_luck)) =
    (version.seen(question), version.by_luck(question)) else return none
  Variation { decreed, by_luck }
}

// Whether a decree on this question is all there is to say of its sequel or, if there's none, of
// its own entry. If so, a chain goes no further back.
fn Pair.is_whole_reason(self, question: Question, sequel: Sequel?) -> Bool {
  claim result == @is_whole_reason_spec(question, sequel)

  variation = @variation(question) else return @is_parted_by_decree(question)
  Sequel { fact, effect } = sequel else return false
  outcomes = rulebook.rule_for(question).outcomes
  by_luck = outcomes[variation.by_luck]
  if outcomes[variation.decreed].word_on(fact) != by_luck.word_on(fact) { return true }

  // Luck's event would have done as much for the fact, but perhaps not for what came of it.
  later = effect else return false
  if @a.is_decreed(question) {
    would_undo(question, by_luck, later, @a, @b)
  } else {
    would_undo(question, by_luck, later, @b, @a)
  }
}

// Asks a later question again, supposing that one of a version's events had had another outcome.
fn would_undo(
  question: Question,
  instead: Outcome,
  later: Question,
  version: History,
  other: History,
) -> Bool {
  claim result == would_undo_spec(question, instead, later, version, other)

  past = version.chronicle.supposing(question, instead.effects)
  occasion = Occasion { past, question: later }
  rule = rulebook.rule_for(later)
  (version.choice(later) != :nothing and not occasion.allows(rule, version.choice(later)))
    or occasion.settle(rule, version.seed, version.decrees.get(later)) == other.choice(later)
}
