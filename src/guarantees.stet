// What's true of every version, however it was made. These follow from History's own claims.
part of history

// Nothing impossible happens in any version, whatever has been decreed.
pub proof fn every_event_makes_sense(history: History) {
  spec events = history.chronicle.events
  claim every event in events { sense.makes_sense(event.question, event.effects, events) } by {
    // Its rule allowed it, and no rule allows nonsense.
    event_was_possible(history, event)
    sense.rules_make_sense(event.question, event.outcome, events)
  }
}

// At no moment are two living people married to the same person.
pub proof fn nobody_has_two_spouses(
  history: History,
  turn: Turn,
  spouse: Person,
  one: Person,
  other: Person,
) {
  spec scene = sense.Scene { events: history.chronicle.events, turn }

  require scene.is_living_spouse(one, spouse), scene.is_living_spouse(other, spouse)

  claim one == other

  bonds_are_mutual(history, history.chronicle.events.size, turn)
}

// Whoever marries was courting that person until then, and so wasn't married already.
pub proof fn only_sweethearts_marry(
  history: History,
  event: Event,
  person: Person,
  spouse: Person,
) {
  spec events = history.chronicle.events

  require events.has(event), event.effects.has(:bond(person, :married(spouse)))

  claim meaning.is_true(:bond(person, :courting(spouse)), events, event.question.turn())

  every_event_makes_sense(history)
  bonds_are_mutual(history, events.size, event.question.turn())
  prove sense.Scene { events, turn: event.question.turn() }.could_lead_to(
    :bond(person, :married(spouse))
  )
}

// However else two versions of a town differ, a question has the same event in both, or none in
// either, if it has the same decree and every fact that its rule lists is the same.
pub proof fn like_circumstances_like_event(a: History, b: History, question: Question) {
  require a.seed == b.seed, a.decrees.get(question) == b.decrees.get(question)
  claim if rulebook.rule_for(question) returns rule {
    if meaning.are_alike(rule, a.chronicle.events, b.chronicle.events, question.turn()) {
      every event in a.chronicle.events + b.chronicle.events {
        if event.question == question {
          a.chronicle.events.has(event) and b.chronicle.events.has(event)
        }
      }
    }
  }

  // Both versions followed the same rule.
  went_by_rule(a, question)
  went_by_rule(b, question)
  if rulebook.rule_for(question) returns rule {
    if meaning.are_alike(rule, a.chronicle.events, b.chronicle.events, question.turn()) {
      if agenda.invites_only_travelers(question, a.seed) {
        meaning.alike_pasts_agree(
          choice_in(a.chronicle.events, question),
          choice_in(b.chronicle.events, question),
          rule,
          question,
          a.seed,
          a.decrees.get(question),
          a.chronicle.events,
          b.chronicle.events,
        )
      }

      // Each version has the other's event.
      same_choice_same_event(a, b, question)
      same_choice_same_event(b, a, question)
    }
  }
}

// While a decree that two people never meet stands, they don't, before it or after. They never
// court, marry or have a child together, and the decree's is the only entry about their meeting.
pub proof fn those_kept_apart_never_meet(
  history: History,
  question: Question,
  woman: Person,
  man: Person,
  event: Event,
) {
  spec events = history.chronicle.events

  require question.matter == :meeting(woman, man), history.obeys(question)
  require history.decrees.get(question) is some(:outcome(at)) and is_nonevent(question, at)
  require events.has(event)

  claim not brings_together(event, woman, man) and not brings_together(event, man, woman)
  claim event.question.matter != question.matter or event.question == question

  only_entry_keeps_them_apart(history, question, woman, man)
  prove is_accounted_for(event, events, history.seed)
  if event.effects.has(:bond(woman, :married(man))) {
    only_sweethearts_marry(history, event, woman, man)
  }

  if event.effects.has(:bond(man, :married(woman))) {
    only_sweethearts_marry(history, event, man, woman)
  }
}

pub spec fn brings_together(event: Event, one: Person, other: Person) -> Bool {
  event.effects.has(:met(one, other, true))
    or event.effects.has(:bond(one, :courting(other)))
    or event.effects.has(:bond(one, :married(other)))
    or event.question.matter == :birth(one, other)
}

// Never meeting can be decreed just when the meeting could have happened.
pub proof fn any_meeting_can_be_ruled_out(history: History, question: Question) {
  require question.matter is :meeting(_, _)
  claim history.could_go(question, :outcome(0))
    == (history.could_go(question, :outcome(1)) and is_nonevent(question, 1))
}

// Luck never keeps two people apart for good.
pub proof fn only_a_decree_keeps_apart(history: History, event: Event) {
  require history.chronicle.events.has(event)
  require event.is_nonevent or any fact in event.effects { fact is :kept_apart(_, _, _) }
  claim history.decrees.get(event.question) == :outcome(event.outcome)

  unfold is_as_written(event)
  prove is_nonevent(event.question, event.outcome)
  luck_is_seen(history, event.question)
}
