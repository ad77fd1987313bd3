// Finds the rule for each question.
import ./agenda
import ./chances
import ./facts { Fact }
import ./offices
import ./people { Person }
import ./questions { Question }
import ./rule { Outcome, Rule, unless, when }
import ./rules/buildings
import ./rules/calamities
import ./rules/family
import ./rules/lives
import ./rules/mine
import ./rules/politics
import ./rules/work
import ./sense

// People only meet at their own meeting, and only appear by arriving or by being born. Couples and
// holders of office have their own occasions too. Nothing undoes having met, or being kept apart.
pub spec fn may_bring_about(question: Question, fact: Fact) -> Bool {
  match fact {
    :met(woman, man, is_so) | :kept_apart(woman, man, is_so) =>
      is_so and question.matter == :meeting(woman, man)
    :presence(person, :here) => question.matter == :arrival(person)
      or (question.matter is :birth(mother, father)
        and person == people.child_of(mother, father, question.year))
    :born(child, true) =>
      question.matter == :birth(child.mother, child.father) and question.year == child.born
    :bond(person, :courting(other)) => person.born < question.year
      and (question.matter == :meeting(person, other) or question.matter == :meeting(other, person))
    :bond(_, :married(_)) => question.matter is :wedding(_, _)
    :post(_, some(_)) => question.matter is :candidacy(_) | :appointment(_, _)
    else => true
  }
}

// No luck can bring a nonevent, and all that it does is keep two people apart.
pub spec fn only_keeps_apart(question: Question, outcome: Outcome) -> Bool {
  outcome.odds == 0
    and outcome.sways.is_empty()
    and outcome.needs.is_empty()
    and question.matter is :meeting(woman, man)
    and outcome.effects == [:kept_apart(woman, man, true)]
}

// Two people either meet or are kept apart, on the same terms, and only if neither has happened
// yet.
pub spec fn is_once_only(rule: Rule, woman: Person, man: Person) -> Bool {
  [meets, never_meets] = rule.outcomes else return false
  woman.is_woman()
    and not man.is_woman()
    and rule.needs.has(unless(:met(woman, man, true)))
    and rule.needs.has(unless(:kept_apart(woman, man, true)))
    and meets.needs.is_empty()
    and meets.effects.has(:met(woman, man, true))
    and not meets.is_nonevent
    and not meets.effects.has(:kept_apart(woman, man, true))
    and never_meets.is_nonevent
}

pub fn rule_for(question: Question) -> Rule {
  claim never panics
  claim terminates
  claim result.outcomes.size <= chances.most_rolls
  claim every outcome in result.outcomes {
    every fact in outcome.effects { may_bring_about(question, fact) }
  }

  claim if question.matter is :birth(mother, father) {
    result.outcomes.is_empty() or result.needs.has(when(:met(mother, father, true)))
  }

  // Together the rules are more code than the prover will look inside for a caller. So whatever a
  // lemma needs to know of them all has to be claimed here.
  claim agenda.needs_its_people(question, result)
  claim sense.is_sensible(question, result)
  claim sense.treats_couples_as_couples(question, result)
  claim offices.always_names_its_subjects(question, result)
  claim every outcome in result.outcomes {
    not outcome.is_nonevent or only_keeps_apart(question, outcome)
  }

  claim if question.matter is :meeting(woman, man) {
    result.outcomes.is_empty() or is_once_only(result, woman, man)
  }

  year = question.year
  match question.matter {
    :market => mine.market(year)
    :assay => mine.assay(year)
    :prospect(person) => mine.prospect(person, year)
    :calamity(kind) => calamities.calamity(kind, year)
    :blaze(building) => calamities.blaze(building, year)
    :strike(leader) => politics.strike(leader, year)
    :death(person) => lives.death(person, year)
    :departure(person) => lives.departure(person, year)
    :parting(person, partner) => family.parting(person, partner)
    :uprooting(child) => family.uprooting(child, year)
    :inheritance(child) => work.inheritance(child, year)
    :closing(building) => buildings.closing(building, year)
    :founding(building, person) => buildings.founding(building, person, year)
    :vacancy(post, holder) => politics.vacancy(post, holder)
    :candidacy(person) => politics.candidacy(person, year)
    :appointment(post, person) => politics.appointment(post, person, year)
    :schooling(child) => buildings.schooling(child, year)
    :layoff(person) => work.layoff(person, year)
    :calling(person) => work.calling(person, year)
    :fortune(person) => work.fortune(person, year)
    :birth(mother, father) => family.birth(mother, father, year)
    :wedding(bride, groom) => family.wedding(bride, groom)
    :meeting(woman, man) => family.meeting(woman, man, year)
    :arrival(person) => lives.arrival(person, year)
  }
}
