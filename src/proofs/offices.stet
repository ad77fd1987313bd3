// Why a life is enough to tell when its person is in office: the other events don't change that.
part of offices

// The last part carries the agreement across the person's arrival or birth.
spec fn agree_on_tenure(whole: Scene, extract: Scene, person: Person, post: Post) -> Bool {
  whole.is_here(person) == extract.is_here(person)
    and is_in_office(whole, person, post) == is_in_office(extract, person, post)
    and if whole.has(:presence(person, :unknown)) {
      not whole.has(:post(post, person)) and not extract.has(:post(post, person))
    }
}

// The first `count` events agree with those of them that are in the life.
proof fn life_tells_tenure(
  version: History,
  life: [Event],
  count: Int,
  person: Person,
  post: Post,
  turn: Turn,
) {
  spec events = version.chronicle.events

  require 0 <= count <= events.size
  require every event in events { not concerns(event, person, events) or life.has(event) }
  decreases count

  claim agree_on_tenure(
    Scene { events: events[..count], turn },
    Scene { events: events[..count].filter(event => life.has(event)), turn },
    person,
    post,
  )

  if count == 0 { return }

  life_tells_tenure(version, life, count - 1, person, post, turn)
  event = events[count - 1]
  earlier = events[..count - 1]
  extract = earlier.filter(each => life.has(each))

  if event.question.turn() < turn {
    prove every blank: Fact {
      last_word(earlier, blank, turn) == last_word(events, blank, event.question.turn())
    } by {
      last_word_before(events, count - 1, blank, turn)
    }

    history.every_event_makes_sense(version)
    rules_name_their_subjects(event.question, event.outcome)
  }

  extract_keeps_up(events, earlier, extract, event, life.has(event), person, post, turn)
}

// One more event keeps them in agreement, so long as the extract has it if it concerns the person.
proof fn extract_keeps_up(
  events: [Event],
  earlier: [Event],
  extract: [Event],
  event: Event,
  is_kept: Bool,
  person: Person,
  post: Post,
  turn: Turn,
) {
  require agree_on_tenure(
    Scene { events: earlier, turn },
    Scene { events: extract, turn },
    person,
    post,
  )
  require is_kept or not concerns(event, person, events)
  require if event.question.turn() < turn {
    sense.makes_sense(event.question, event.effects, events)
      and names_its_subjects(event.question, event.effects)
      and (not event.is_nonevent or every fact in event.effects { fact is :kept_apart(_, _, _) })
      and every blank: Fact {
        last_word(earlier, blank, turn) == last_word(events, blank, event.question.turn())
      }
  }

  claim agree_on_tenure(
    Scene { events: earlier + [event], turn },
    Scene { events: if is_kept { extract + [event] } else { extract }, turn },
    person,
    post,
  )

  if turn <= event.question.turn() { return }

  before = Scene { events, turn: event.question.turn() }
  presence = effect_on(event.effects, :presence(person, :unknown))
  holder = effect_on(event.effects, :post(post, none))
  prove presence is not some(fact) or (is_kept and fact != :presence(person, :unknown))
  prove presence != :presence(person, :here) or before.has(:presence(person, :unknown))
  prove holder != :post(post, person) or (is_kept and before.is_here(person))
  prove holder is none or is_kept or not is_in_office(before, person, post)
}

proof fn last_word_before(events: [Event], at: Int, blank: Fact, turn: Turn) {
  require every i in 0..events.size {
    every j in 0..i { events[j].question.turn() < events[i].question.turn() }
  }

  require 0 <= at < events.size, events[at].question.turn() < turn
  claim last_word(events[..at], blank, turn) == last_word(events, blank, events[at].question.turn())

  if at + 1 < events.size {
    last_word_before(events[..events.size - 1], at, blank, turn)
  } else {
    chronicle.last_word_was_last_earlier(events[..at], blank, events[at].question.turn(), turn)
  }
}

// Whoever comes, goes or takes office is one of the question's subjects.
spec fn names_its_subjects(question: Question, effects: [Fact]) -> Bool {
  every fact in effects {
    if fact is :presence(person, _) | :post(_, some(person)) { question.subjects().has(person) }
  }
}

pub spec fn always_names_its_subjects(question: Question, rule: Rule) -> Bool {
  opaque
  every outcome in rule.outcomes { names_its_subjects(question, outcome.effects) }
}

proof fn rules_name_their_subjects(question: Question, at: Size) {
  claim if rulebook.rule_for(question) returns rule {
    at >= rule.outcomes.size or names_its_subjects(question, rule.outcomes[at].effects)
  }
}
