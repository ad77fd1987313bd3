// Why bonds stay mutual: no event changes one side of a living couple and leaves the other.
part of sense

pub spec fn Scene.keeps_couples(self, effects: [Fact]) -> Bool {
  every fact in effects {
    if fact is :bond(_, _) {
      (mirror(fact) is not some(new_side) or effect_on(effects, new_side.blank()) == new_side)
        and (mirror(state_at(@events, fact, @turn)) is not some(:bond(partner, _))
          or @has(:presence(partner, :dead))
          or effect_on(effects, :bond(partner, :single)) is not none)
    }
  }
}

// The only ways in which a rule changes bonds.
spec fn Scene.is_a_couples_event(self, effects: [Fact], one: Person, other: Person) -> Bool {
  is_bound =
    @is_here(one) and (@has(:bond(one, :courting(other))) or @has(:bond(one, :married(other))))
  are_single = @has(:bond(one, :single)) and @has(:bond(other, :single))
  (are_single
      and one != other
      and effects
        == [:met(one, other, true), :bond(one, :courting(other)), :bond(other, :courting(one))])
    or (is_bound and effects == [:bond(one, :married(other)), :bond(other, :married(one))])
    or (is_bound and effects == [:bond(one, :single), :bond(other, :single)])
    or (is_bound and @has(:presence(other, :dead)) and effects == [:bond(one, :single)])
}

pub spec fn treats_couples_as_couples(question: Question, rule: Rule) -> Bool {
  opaque
  every events: [Event] {
    every at: Size {
      if meaning.is_possible(rule, :outcome(at), events, question.turn()) {
        (every fact in rule.outcomes[at].effects { fact is not :bond(_, _) })
          or (question.matter is :meeting(one, other) | :wedding(one, other) | :parting(one, other)
            and Scene { events, turn: question.turn() }.is_a_couples_event(
              rule.outcomes[at].effects,
              one,
              other,
            ))
      }
    }
  }
}

pub proof fn rules_keep_couples(question: Question, at: Size, events: [Event]) {
  spec scene = Scene { events, turn: question.turn() }

  require scene.has_mutual_bonds()

  claim if rulebook.rule_for(question) returns rule {
    if meaning.is_possible(rule, :outcome(at), events, question.turn()) {
      scene.keeps_couples(rule.outcomes[at].effects)
    }
  }

  if rulebook.rule_for(question) returns rule {
    if not meaning.is_possible(rule, :outcome(at), events, question.turn()) { return }

    effects = rule.outcomes[at].effects
    if question.matter is :meeting(one, other) | :wedding(one, other) | :parting(one, other)
        and scene.is_a_couples_event(effects, one, other) {
      couples_events_keep_couples(scene, effects, one, other)
    }
  }
}

proof fn couples_events_keep_couples(scene: Scene, effects: [Fact], one: Person, other: Person) {
  require scene.has_mutual_bonds(), scene.is_a_couples_event(effects, one, other)
  claim scene.keeps_couples(effects)

  prove not scene.is_here(one)
    or mirror(state_at(scene.events, :bond(one, :single), scene.turn)) is not some(other_side)
    or scene.has(other_side)
  prove effect_on(effects, :bond(one, :single)) is not none
}

pub proof fn bonds_stay_mutual(before: Scene, after: Scene, effects: [Fact]) {
  require before.has_mutual_bonds(), before.keeps_couples(effects)
  require every fact in effects { before.could_lead_to(fact) }
  require every fact: Fact {
    state_at(after.events, fact, after.turn)
      == (effect_on(effects, fact.blank()) else state_at(before.events, fact, before.turn))
  }

  claim after.has_mutual_bonds()

  prove every person: Person {
    not before.has(:presence(person, :dead)) or after.has(:presence(person, :dead))
  }

  prove every person: Person {
    if not after.has(:presence(person, :dead))
        and mirror(state_at(after.events, :bond(person, :single), after.turn)) is some(other_side) {
      after.has(other_side)
    }
  } by {
    cases effect_on(effects, :bond(person, :single)) is none
  }
}
