// Why a nonevent takes a decree, and why two people whom it keeps apart stay so.
part of history

// What's left to luck is just as a reader sees it.
pub proof fn luck_is_seen(history: History, question: Question) {
  spec events = history.chronicle.events
  claim history.obeys(question) or seen_in(events, question) == choice_in(events, question)

  went_by_rule(history, question)
}

// No event is about the two of them meeting, apart from the decree's own.
proof fn only_entry_keeps_them_apart(
  history: History,
  question: Question,
  woman: Person,
  man: Person,
) {
  spec events = history.chronicle.events

  require question.matter == :meeting(woman, man), history.obeys(question)
  require history.decrees.get(question) is some(:outcome(at)) and is_nonevent(question, at)

  claim every event in events {
    event.question.matter != :meeting(man, woman)
      and if event.question.matter == question.matter {
        event.question == question and event.effects == [:kept_apart(woman, man, true)]
      }
  }

  went_by_rule(history, question)
  entry = events.first_where(event => event.question == question) else return
  prove entry.effects == [:kept_apart(woman, man, true)]
  meeting_had_its_needs(history, entry, woman, man)
  prove every event in events { event.question.matter != :meeting(man, woman) } by {
    if event.question.matter == :meeting(man, woman) {
      meeting_had_its_needs(history, event, man, woman)
    }
  }

  prove every event in events { event.question.matter != question.matter or event == entry } by {
    if event.question.matter == question.matter {
      settled_once(history, event, entry, woman, man)
      settled_once(history, entry, event, woman, man)
    }
  }
}

// Once two people have met or been kept apart, the question never arises again.
proof fn settled_once(history: History, first: Event, second: Event, woman: Person, man: Person) {
  spec events = history.chronicle.events

  require events.has(first), first.question.matter == :meeting(woman, man)
  require events.has(second), second.question.matter == :meeting(woman, man)

  claim second.question.turn() <= first.question.turn()

  meeting_had_its_needs(history, first, woman, man)
  meeting_had_its_needs(history, second, woman, man)
  stays_true(history, first, :met(woman, man, true), second.question.turn())
  stays_true(history, first, :kept_apart(woman, man, true), second.question.turn())
}

proof fn meeting_had_its_needs(history: History, event: Event, woman: Person, man: Person) {
  spec scene = sense.Scene { events: history.chronicle.events, turn: event.question.turn() }

  require history.chronicle.events.has(event), event.question.matter == :meeting(woman, man)

  claim woman.is_woman() and not man.is_woman()
  claim not scene.has(:met(woman, man, true)) and not scene.has(:kept_apart(woman, man, true))
  claim event.effects.has(:met(woman, man, true))
    or event.effects.has(:kept_apart(woman, man, true))

  event_was_possible(history, event)
}

proof fn stays_true(history: History, event: Event, fact: Fact, turn: Turn) {
  spec events = history.chronicle.events

  require events.has(event), fact is :met(_, _, true) | :kept_apart(_, _, true)

  claim if event.effects.has(fact) and event.question.turn() < turn {
    meaning.is_true(fact, events, turn)
  }

  chronicle.last_word_is_latest(events, fact.blank(), turn)
  if last_word(events, fact.blank(), turn) is some(setting) {
    prove rulebook.may_bring_about(setting.question, setting.fact)
  }
}
