// Lists the questions to ask in a year. It's only a shortcut: asking every question about everyone
// would give the same history, since the ones that are left out couldn't arise.
part proofs/agenda

import ./chronicle { Chronicle, Event, last_word }
import ./facts { Building, Calamity, Fact, Post }
import ./meaning { is_true }
import ./people { Child, Person, Year }
import ./questions { Matter, Question, Turn, start_of }
import ./rule { Rule }
import ./rulebook

// The list is made from how things stood as the year began. That's enough because births, meetings
// and arrivals, which bring in new people and new couples, come after every question about those.
pub fn for_year(past: Chronicle, seed: u64, year: Year) -> List<Question> {
  proved require keeps_to_occasions(past.events)
  claim every question in result {
    question.year == year and invites_only_travelers(question, seed)
  }

  claim every i in 0..result.size {
    every j in 0..i { result[j].turn() <= result[i].turn() }
  }

  // Nothing is left out that the town has the people for.
  claim every question: Question {
    if question.year == year
        and invites_only_travelers(question, seed)
        and has_its_people(question, past.events, start_of(year)) {
      result.has(question)
    }
  }

  matters = matters_for(past, seed, year)
  questions = matters.map(matter => Question { year, matter })
  questions.sorted_by(question => question.turn())
}

fn matters_for(past: Chronicle, seed: u64, year: Year) -> List<Matter> {
  proved require keeps_to_occasions(past.events)
  claim every matter in result { invites_only_travelers(Question { year, matter }, seed) }
  claim every matter: Matter {
    if invites_only_travelers(Question { year, matter }, seed)
        and is_due(matter, past.events, year) {
      result.has(matter)
    }
  }

  residents = past.residents(start_of(year))
  town = town_matters(past, year)
  personal = residents.flat_map(person => personal_matters(person, residents, past, year))
  children = children_matters(residents, past)
  arrivals = people.travelers(seed, year).map(person => Matter.arrival(person))
  prove every matter in personal { matter is not :arrival(_) }
  prove every person in residents {
    every matter in personal_matters(person, residents, past, year) { personal.has(matter) }
  }

  prove every matter: Matter {
    if concern_of(matter) is :person(person) and is_due(matter, past.events, year) {
      residents.has(person)
        and personal_matters(person, residents, past, year).has(matter)
        and personal.has(matter)
    }
  }

  prove every child: Child {
    if is_true(:born(child, true), past.events, start_of(year)) { was_born(child, past.events) }
  }

  prove every matter: Matter {
    if concern_of(matter) is :child(child) and is_due(matter, past.events, year) {
      residents.has(child.person()) and was_born(child, past.events) and children.has(matter)
    }
  }

  prove every person in people.travelers(seed, year) { arrivals.has(:arrival(person)) }
  town + personal + children + arrivals
}

fn town_matters(past: Chronicle, year: Year) -> List<Matter> {
  claim every matter in result { matter is not :arrival(_) }
  claim every matter: Matter {
    if concern_of(matter) == :town and is_due(matter, past.events, year) { result.has(matter) }
  }

  var matters: List<Matter> = [:market, :assay]
  for kind in Calamity.all { matters.push(:calamity(kind)) }
  for building in Building.all { matters.extend([:blaze(building), :closing(building)]) }
  for post in Post.all {
    if past.state(:post(post, none), start_of(year)) is :post(_, some(holder)) {
      matters.push(:vacancy(post, holder))
    }
  }

  matters
}

fn personal_matters(
  person: Person,
  residents: [Person],
  past: Chronicle,
  year: Year,
) -> List<Matter> {
  proved require every other: Person {
    not is_here(other, past.events, start_of(year)) or residents.has(other)
  }

  claim every matter in result { matter is not :arrival(_) }
  claim every matter: Matter {
    if concern_of(matter) == :person(person) and is_due(matter, past.events, year) {
      result.has(matter)
    }
  }

  var matters: List<Matter> = [
    :prospect(person),
    :strike(person),
    :death(person),
    :departure(person),
  ]
  matters.extend([:candidacy(person), :layoff(person), :calling(person), :fortune(person)])
  for building in Building.all { matters.push(:founding(building, person)) }
  for post in Post.all { matters.push(:appointment(post, person)) }
  for other in residents {
    if people.could_court(person, other, year) { matters.push(:meeting(person, other)) }
  }

  bond = past.state(:bond(person, :single), start_of(year))
  if bond is :bond(_, :courting(partner) | :married(partner)) {
    matters.push(:parting(person, partner))
    if person.is_woman() {
      matters.extend([:birth(person, partner), :wedding(person, partner)])
    }
  }

  prove every other in residents {
    if people.could_court(person, other, year) { matters.has(:meeting(person, other)) }
  }

  matters
}

fn children_matters(residents: [Person], past: Chronicle) -> List<Matter> {
  claim every matter in result { matter is not :arrival(_) }
  claim every child: Child {
    if residents.has(child.person()) and was_born(child, past.events) {
      result.has(:uprooting(child))
        and result.has(:inheritance(child))
        and result.has(:schooling(child))
    }
  }

  var matters = List<Matter>()
  for child in past.children() {
    if residents.has(child.person()) {
      matters.extend([:uprooting(child), :inheritance(child), :schooling(child)])
    }
  }

  matters
}

pub spec fn invites_only_travelers(question: Question, seed: u64) -> Bool {
  question.matter is not :arrival(person) or people.travelers(seed, question.year).has(person)
}

pub spec fn keeps_to_occasions(events: [Event]) -> Bool {
  every event in events {
    every fact in event.effects { rulebook.may_bring_about(event.question, fact) }
  }
}

spec fn is_here(person: Person, events: [Event], turn: Turn) -> Bool {
  is_true(:presence(person, :here), events, turn)
}

spec fn partner_of(person: Person, events: [Event], turn: Turn) -> Person? {
  :bond(_, :courting(partner) | :married(partner)) =
    meaning.state_at(events, :bond(person, :single), turn) else return none
  partner
}

// Whether the town has the people and the couples that a question is about, as of a turn.
pub spec fn has_its_people(question: Question, events: [Event], turn: Turn) -> Bool {
  match question.matter {
    :market | :assay | :calamity(_) | :blaze(_) | :closing(_) | :arrival(_) => true
    :vacancy(post, holder) => is_true(:post(post, holder), events, turn)
    :prospect(person) | :strike(person) | :death(person) | :departure(person) =>
      is_here(person, events, turn)
    :candidacy(person) | :layoff(person) | :calling(person) | :fortune(person) =>
      is_here(person, events, turn)
    :founding(_, person) | :appointment(_, person) => is_here(person, events, turn)
    :uprooting(child) | :inheritance(child) | :schooling(child) =>
      is_here(child.person(), events, turn) and is_true(:born(child, true), events, turn)
    :parting(person, partner) =>
      is_here(person, events, turn) and partner_of(person, events, turn) == partner
    :birth(woman, man) => woman.is_woman()
      and woman.born < question.year
      and is_here(woman, events, turn)
      and is_true(:bond(woman, :married(man)), events, turn)
    :wedding(woman, man) => woman.is_woman()
      and is_here(woman, events, turn)
      and is_true(:bond(woman, :courting(man)), events, turn)
    :meeting(woman, man) => people.could_court(woman, man, question.year)
      and is_here(woman, events, turn)
      and is_here(man, events, turn)
  }
}
