// Finds the event behind a fact that's true in only one version.
part of causes

// Returns the question that made this fact true in one version and not in the other, as of a turn.
// Events that left it as true or as false as it was are passed over, since they caused nothing.
pub fn Pair.cause_of(self, fact: Fact, turn: Turn) -> Question {
  proved require @disagrees_on(fact, turn)
  claim result.turn() < turn and @goes_two_ways(result) and @sets(result, fact)
  claim @dates_from(result, fact, turn)
  claim never panics
  claim terminates

  var since = turn
  loop {
    invariant since <= turn and every later: Turn {
      if since <= later <= turn { @truths(fact, later) == @truths(fact, turn) }
    }

    decreases @events_before(since)

    latest = @last_to_set(fact, since)
    proof @fewer_events_before(latest, since)
    since = latest.turn()
    if @a.chronicle.holds(fact, since) != @a.chronicle.holds(fact, turn)
        or @b.chronicle.holds(fact, since) != @b.chronicle.holds(fact, turn) {
      return latest
    }
  }
}

// Returns the entry to cite for a fact that's true in only one version as of a turn. That's the
// last word on it where it's true, unless both versions have that event.
pub fn Pair.entry_to_cite(self, fact: Fact, turn: Turn) -> Question {
  proved require @disagrees_on(fact, turn)
  claim result.turn() < turn and @goes_two_ways(result) and @sets(result, fact)

  version = if @a.chronicle.holds(fact, turn) { @a } else { @b }
  if version.chronicle.setting(fact, turn) is some(setting) and @goes_two_ways(setting.question) {
    return setting.question
  }

  @last_to_set(fact, turn)
}

// Returns the last question before the turn at which either version set the fact's subject.
fn Pair.last_to_set(self, fact: Fact, turn: Turn) -> Question {
  proved require @disagrees_on(fact, turn)
  claim result.turn() < turn and @goes_two_ways(result) and @sets(result, fact)
  claim every since: Turn {
    if result.turn() < since <= turn { @truths(fact, since) == @truths(fact, turn) }
  }

  claim never panics

  proof @shared_last_words_agree(fact.blank(), turn)
  latest = match (@a.chronicle.setting(fact, turn), @b.chronicle.setting(fact, turn)) {
    (some(in_a), some(in_b)) => if in_a.question.turn() < in_b.question.turn() {
      in_b
    } else {
      in_a
    }
    (some(only), none) | (none, some(only)) => only
    (none, none) => panic("only an event changes a fact")
  }

  prove every since: Turn {
    if latest.question.turn() < since <= turn { @truths(fact, since) == @truths(fact, turn) }
  } by {
    chronicle.last_word_was_last_earlier(@a.chronicle.events, fact.blank(), since, turn)
    chronicle.last_word_was_last_earlier(@b.chronicle.events, fact.blank(), since, turn)
  }

  latest.question
}
