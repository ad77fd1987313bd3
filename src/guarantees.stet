// What's true of every version, however it was made. These follow from History's own claims.
part of history

// Nothing impossible happens in any version, whatever has been decreed.
pub proof fn every_event_makes_sense(history: History) {
  spec events = history.chronicle.events
  claim every event in events { sense.makes_sense(event.question, event.effects, events) } by {
    event_was_possible(history, event)
    sense.rules_make_sense(event.question, event.outcome, events)
  }
}

// At no moment are two living people married to the same person.
pub proof fn nobody_has_two_spouses(
  history: History,
  turn: Turn,
  spouse: Person,
  one: Person,
  other: Person,
) {
  spec scene = sense.Scene { events: history.chronicle.events, turn }

  require scene.is_living_spouse(one, spouse), scene.is_living_spouse(other, spouse)

  claim one == other

  bonds_are_mutual(history, history.chronicle.events.size, turn)
}

// Whoever marries was courting that person until then, and so wasn't married already.
pub proof fn only_sweethearts_marry(
  history: History,
  event: Event,
  person: Person,
  spouse: Person,
) {
  spec events = history.chronicle.events

  require events.has(event), event.effects.has(:bond(person, :married(spouse)))

  claim meaning.is_true(:bond(person, :courting(spouse)), events, event.question.turn())

  every_event_makes_sense(history)
  bonds_are_mutual(history, events.size, event.question.turn())
  prove sense.Scene { events, turn: event.question.turn() }.could_lead_to(
    :bond(person, :married(spouse))
  )
}

// However else two versions of a town differ, a question has the same event in both, or none in
// either, if it has the same decree and every fact that its rule lists is the same.
pub proof fn like_circumstances_like_event(a: History, b: History, question: Question) {
  require a.seed == b.seed, a.decrees.get(question) == b.decrees.get(question)
  claim if rulebook.rule_for(question) returns rule {
    if meaning.are_alike(rule, a.chronicle.events, b.chronicle.events, question.turn()) {
      every event in a.chronicle.events + b.chronicle.events {
        if event.question == question {
          a.chronicle.events.has(event) and b.chronicle.events.has(event)
        }
      }
    }
  }

  went_by_rule(a, question)
  went_by_rule(b, question)
  if rulebook.rule_for(question) returns rule {
    if meaning.are_alike(rule, a.chronicle.events, b.chronicle.events, question.turn()) {
      if agenda.invites_only_travelers(question, a.seed) {
        meaning.alike_pasts_agree(
          choice_in(a.chronicle.events, question),
          choice_in(b.chronicle.events, question),
          rule,
          question,
          a.seed,
          a.decrees.get(question),
          a.chronicle.events,
          b.chronicle.events,
        )
      }

      // Each version has the other's event.
      same_choice_same_event(a, b, question)
      same_choice_same_event(b, a, question)
    }
  }
}
