// What has happened in one version, and what was true at each moment of it.
import ./facts { Fact }
import ./meaning
import ./people { Child, Person }
import ./questions { Question, Turn }

// How much of the chronicle a reader has to ask for to see an event.
pub type Prominence = headline | notable | everyday

pub data Event {
  question: Question,
  outcome: Size,  // a position among the outcomes of the question's rule
  text: Text,
  effects: List<Fact>,
  prominence: Prominence,
  is_nonevent: Bool = false,  // It's recorded for its effects, but to a reader nothing happened.
}

// A fact, and the question whose outcome made it true.
pub data Setting { question: Question, fact: Fact }

// A question on which nothing happened has no event, unless that was a nonevent.
pub type Chronicle {
  pub readonly events: List<Event> = [],
  settings: Map<Fact, List<Setting>> = Map(),  // the events' effects, in order, by their blanks
}
  claim every i in 0..@events.size {
    every j in 0..i { @events[j].question.turn() < @events[i].question.turn() }
  }

  // The index gives the same answers as reading the events.
  claim every blank: Fact {
    every turn: Turn {
      indexed(@settings, blank, turn) == last_word(@events, blank, turn)
    }
  }

spec fn indexed(settings: Map<Fact, List<Setting>>, blank: Fact, turn: Turn) -> Setting? {
  (try settings.get(blank)).last_where(setting => setting.question.turn() < turn)
}

// Reads the events backward, for the latest one before the turn that set a fact with this blank.
pub spec fn last_word(events: [Event], blank: Fact, turn: Turn) -> Setting? {
  claim if result is some(setting) {
    setting.question.turn() < turn and setting.fact.blank() == blank and is_among(setting, events)
  }

  event = try events.last()
  if event.question.turn() < turn and effect_on(event.effects, blank) is some(fact) {
    return Setting { question: event.question, fact }
  }

  last_word(events[..events.size - 1], blank, turn)
}

// The last word at a later turn was already the last at an earlier one, if it had been said by
// then.
pub proof fn last_word_was_last_earlier(events: [Event], blank: Fact, earlier: Turn, later: Turn) {
  require earlier <= later
  claim if last_word(events, blank, later) is not some(setting)
      or setting.question.turn() < earlier {
    last_word(events, blank, earlier) == last_word(events, blank, later)
  }
}

// No later event before the turn has a word on the same subject.
pub proof fn last_word_is_latest(events: [Event], blank: Fact, turn: Turn) {
  require every i in 0..events.size {
    every j in 0..i { events[j].question.turn() < events[i].question.turn() }
  }

  claim if last_word(events, blank, turn) is some(setting) {
    any event in events {
      event.question == setting.question and effect_on(event.effects, blank) == setting.fact
    }
  }

  claim every event in events {
    if event.question.turn() < turn and effect_on(event.effects, blank) is some(fact) {
      last_word(events, blank, turn) is some(setting)
        and (event.question.turn() < setting.question.turn()
          or setting == Setting { question: event.question, fact })
    }
  }

  if not events.is_empty() { last_word_is_latest(events[..events.size - 1], blank, turn) }
}

pub spec fn effect_on(effects: [Fact], blank: Fact) -> Fact? {
  effects.last_where(fact => fact.blank() == blank)
}

pub spec fn is_among(setting: Setting, events: [Event]) -> Bool {
  any event in events {
    event.question == setting.question and event.effects.has(setting.fact)
  }
}

pub fn Chronicle.new() -> Chronicle { Chronicle {} }

pub fn Chronicle.record(edit self, take event: Event) {
  require @events.last() is not some(last) or last.question.turn() < event.question.turn()
  claim @events == old @events + [old event]

  for at, fact in event.effects {
    invariant every blank: Fact {
      every turn: Turn {
        indexed(@settings, blank, turn)
          == if event.question.turn() < turn
              and effect_on(event.effects[..at], blank) is some(effect) {
                Setting { question: event.question, fact: effect }
              } else {
                last_word(@events, blank, turn)
              }
      }
    }

    @settings.get_or_insert(fact.blank(), []).push(Setting { question: event.question, fact })
  }

  @events.push(event)
}

pub spec fn Chronicle.events_before(self, turn: Turn) -> [Event] {
  @events.filter(event => event.question.turn() < turn)
}

// Returns the chronicle as it stood just before this turn.
pub fn Chronicle.until(self, turn: Turn) -> Chronicle {
  claim result.events == @events_before(turn)

  var past = Chronicle.new()
  for event in @events {
    if event.question.turn() < turn { past.record(event) }
  }

  past
}

// Returns the chronicle as it would be if one event had had other effects, and the rest were the
// same.
pub fn Chronicle.supposing(self, question: Question, effects: List<Fact>) -> Chronicle {
  claim result.events == supposing(@events, question, effects)

  var supposed = Chronicle.new()
  for at, event in @events {
    invariant supposed.events == supposing(@events[..at], question, effects)

    supposed.record(if event.question == question { Event { ..event, effects } } else { event })
  }

  supposed
}

pub spec fn supposing(events: [Event], question: Question, effects: List<Fact>) -> [Event] {
  events.map(event => if event.question == question { Event { ..event, effects } } else { event })
}

pub fn Chronicle.event(self, question: Question) -> read Event? {
  @events.first_where(event => event.question == question)
}

pub fn Chronicle.outcome(self, question: Question) -> Size? { @event(question)?.outcome }

// Returns the last word on this fact's subject before the turn, if there was one.
pub fn Chronicle.setting(self, subject: Fact, turn: Turn) -> Setting? {
  claim result == last_word(@events, subject.blank(), turn)

  (try @settings.get(subject.blank())).last_where(setting => setting.question.turn() < turn)
}

// Returns what was true of this fact's subject just before the turn.
pub fn Chronicle.state(self, subject: Fact, turn: Turn) -> Fact {
  @setting(subject, turn)?.fact else subject.blank()
}

pub fn Chronicle.holds(self, fact: Fact, turn: Turn) -> Bool { @state(fact, turn) == fact }

// Returns everyone who is born here or settles here, in the order that they appear.
pub fn Chronicle.cast(self) -> List<Person> {
  claim every person: Person {
    result.has(person) == any event in @events { event.effects.has(:presence(person, :here)) }
  }

  var cast = List<Person>()
  for event in @events {
    for fact in event.effects {
      if fact is :presence(person, :here) { cast.push(person) }
    }
  }

  cast
}

pub fn Chronicle.residents(self, turn: Turn) -> List<Person> {
  claim every person: Person {
    result.has(person) == meaning.is_true(:presence(person, :here), @events, turn)
  }

  @cast().filter(person => @holds(:presence(person, :here), turn))
}

pub fn Chronicle.children(self) -> List<Child> {
  claim every event in @events {
    if event.question.matter is :birth(mother, father) {
      result.has(Child { mother, father, born: event.question.year })
    }
  }

  @events.filter_map(event => {
    :birth(mother, father) = event.question.matter else return none
    Child { mother, father, born: event.question.year }
  })
}
