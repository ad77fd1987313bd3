// Lists the questions to ask in a year. It's only a shortcut: asking every question about everyone
// would give the same history, since the ones that are left out couldn't arise.
import ./chronicle { Chronicle }
import ./facts { Building, Calamity, Post }
import ./people { Person, Year }
import ./questions { Matter, Question, start_of }

// The list is made from how things stood as the year began. That's enough because births, meetings
// and arrivals, which bring in new people and new couples, come after every question about those.
pub fn for_year(past: Chronicle, seed: u64, year: Year) -> List<Question> {
  claim every question in result { invites_only_travelers(question, seed) }

  residents = past.residents(start_of(year))
  matters = town_matters(past, year)
    + residents.flat_map(person => personal_matters(person, residents, past, year))
    + children_matters(residents, past)
    + people.travelers(seed, year).map(person => Matter.arrival(person))
  matters.map(matter => Question { year, matter }).sorted_by(question => question.turn())
}

fn town_matters(past: Chronicle, year: Year) -> List<Matter> {
  claim every matter in result { matter is not :arrival(_) }

  var matters: List<Matter> = [:market, :assay]
  for kind in Calamity.all { matters.push(:calamity(kind)) }
  for building in Building.all { matters.extend([:blaze(building), :closing(building)]) }
  for post in Post.all {
    if past.state(:post(post, none), start_of(year)) is :post(_, some(holder)) {
      matters.push(:vacancy(post, holder))
    }
  }

  matters
}

fn personal_matters(
  person: Person,
  residents: [Person],
  past: Chronicle,
  year: Year,
) -> List<Matter> {
  claim every matter in result { matter is not :arrival(_) }

  var matters: List<Matter> = [
    :prospect(person),
    :strike(person),
    :death(person),
    :departure(person),
  ]
  matters.extend([:candidacy(person), :layoff(person), :calling(person), :fortune(person)])
  for building in Building.all { matters.push(:founding(building, person)) }
  for post in Post.all { matters.push(:appointment(post, person)) }
  for other in residents {
    if people.could_court(person, other, year) { matters.push(:meeting(person, other)) }
  }

  bond = past.state(:bond(person, :single), start_of(year))
  if bond is :bond(_, :courting(partner) | :married(partner)) {
    matters.push(:parting(person, partner))
    if person.is_woman() {
      matters.extend([:birth(person, partner), :wedding(person, partner)])
    }
  }

  matters
}

fn children_matters(residents: [Person], past: Chronicle) -> List<Matter> {
  claim every matter in result { matter is not :arrival(_) }

  var matters = List<Matter>()
  for child in past.children() {
    if residents.has(child.person()) {
      matters.extend([:uprooting(child), :inheritance(child), :schooling(child)])
    }
  }

  matters
}

pub spec fn invites_only_travelers(question: Question, seed: u64) -> Bool {
  question.matter is not :arrival(person) or people.travelers(seed, question.year).has(person)
}
