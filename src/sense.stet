// What can't happen in a town, as a reader would say it, without a look at the rules. Only claims
// use this module. A new rule that lacks one of its needs will fail the proof here.
part proofs/couples

import ./chronicle { Event, effect_on, last_word }
import ./facts { Fact }
import ./meaning { is_true, state_at }
import ./people { Person }
import ./questions { Question, Turn }
import ./rule { Rule }
import ./rulebook

// The town just before a turn.
pub spec data Scene { events: [Event], turn: Turn }

pub spec fn Scene.has(self, fact: Fact) -> Bool { is_true(fact, @events, @turn) }

pub spec fn Scene.is_here(self, person: Person) -> Bool { @has(:presence(person, :here)) }

pub spec fn Scene.is_living_spouse(self, person: Person, of: Person) -> Bool {
  @has(:bond(person, :married(of))) and not @has(:presence(person, :dead))
}

// Whether an event with these effects could happen on this occasion, after the earlier events.
pub spec fn makes_sense(question: Question, effects: [Fact], events: [Event]) -> Bool {
  scene = Scene { events, turn: question.turn() }
  scene.has_actors_for(question)
    and not scene.takes_child_from_parent(question)
    and every fact in effects { scene.could_lead_to(fact) }
}

// The dead, the departed and the unborn do nothing. Of an uprooting it only asks that the child is
// here, since the parent who takes it away has already left.
pub spec fn Scene.has_actors_for(self, question: Question) -> Bool {
  match question.matter {
    :market | :assay | :calamity(_) | :closing(_) | :vacancy(_, _) | :arrival(_) => true
    :blaze(_) => @has(:struck(:fire, question.year, true))
    :prospect(person) | :strike(person) | :death(person) | :departure(person) => @is_here(person)
    :candidacy(person) | :layoff(person) | :calling(person) | :fortune(person) => @is_here(person)
    :founding(_, person) | :appointment(_, person) | :parting(person, _) => @is_here(person)
    :uprooting(child) | :inheritance(child) | :schooling(child) => @is_here(child.person())
    :birth(woman, man) | :wedding(woman, man) | :meeting(woman, man) =>
      @is_here(woman) and @is_here(man)
  }
}

pub spec fn Scene.takes_child_from_parent(self, question: Question) -> Bool {
  question.matter is :uprooting(child) and (@is_here(child.mother) or @is_here(child.father))
}

pub spec fn Scene.could_lead_to(self, fact: Fact) -> Bool {
  match fact {
    // Nobody comes twice, comes back or dies twice.
    :presence(_, :unknown) => false
    :presence(person, :here) => @has(:presence(person, :unknown))
    :presence(person, :gone | :dead) => @is_here(person)

    // The dead don't court or marry. Only the single begin to court, and only sweethearts marry.
    :bond(person, :courting(other)) =>
      @is_here(person) and @is_here(other) and @has(:bond(person, :single))
    :bond(person, :married(other)) => @is_here(person)
      and @is_here(other)
      and (@has(:bond(person, :courting(other))) or @has(:bond(other, :courting(person))))

    // Only what's lacking is built, and only what stands is lost.
    :stands(building, is_standing) => @has(:stands(building, not is_standing))

    // An office goes to someone in town. A teacher or a doctor needs a workplace and a vacancy.
    :post(:mayor, some(person)) => @is_here(person)
    :post(:teacher, some(person)) =>
      @is_here(person) and @has(:stands(:school, true)) and @has(:post(:teacher, none))
    :post(:doctor, some(person)) =>
      @is_here(person) and @has(:stands(:hospital, true)) and @has(:post(:doctor, none))

    // A closed mine doesn't fail, cave in, cut wages, hire or see a strike.
    :mine(:closed) | :struck(:cave_in | :wage_cut, _, true) | :trade(_, :miner) | :walkout(_, _) =>
      not @has(:mine(:closed))
    else => true
  }
}

// Whoever is living, in town or away, is courting or married to someone who says the same of them.
pub spec fn Scene.has_mutual_bonds(self) -> Bool {
  every person: Person {
    if not @has(:presence(person, :dead))
        and mirror(state_at(@events, :bond(person, :single), @turn)) is some(other_side) {
      @has(other_side)
    }
  }
}

// Returns the same bond from the partner's side.
pub spec fn mirror(fact: Fact) -> Fact? {
  match fact {
    :bond(person, :courting(partner)) => :bond(partner, :courting(person))
    :bond(person, :married(partner)) => :bond(partner, :married(person))
    else => none
  }
}

pub spec fn is_sensible(question: Question, rule: Rule) -> Bool {
  opaque
  every events: [Event] {
    every at: Size {
      not meaning.is_possible(rule, :outcome(at), events, question.turn())
        or makes_sense(question, rule.outcomes[at].effects, events)
    }
  }
}

pub proof fn rules_make_sense(question: Question, at: Size, events: [Event]) {
  claim if rulebook.rule_for(question) returns rule {
    if meaning.is_possible(rule, :outcome(at), events, question.turn()) {
      makes_sense(question, rule.outcomes[at].effects, events)
    }
  }
}
