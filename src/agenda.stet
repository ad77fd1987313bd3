// Lists the questions to ask in a year. It's only a shortcut: asking every question about everyone
// would give the same history, since the ones that are left out couldn't arise.
import ./chronicle { Chronicle }
import ./facts { Building, Calamity, Post }
import ./people { Year }
import ./questions { Matter, Question, start_of }

// The list is made from how things stood as the year began. That's enough because births, meetings
// and arrivals, which bring in new people and new couples, come after every question about those.
pub fn for_year(past: Chronicle, seed: u64, year: Year) -> List<Question> {
  residents = past.residents(start_of(year))
  var matters: List<Matter> = [:market, :assay]
  for kind in Calamity.all { matters.push(:calamity(kind)) }
  for building in Building.all {
    matters.extend([:blaze(building), :closing(building)])
    for person in residents { matters.push(:founding(building, person)) }
  }

  for post in Post.all {
    if past.state(:post(post, none), start_of(year)) is :post(_, some(holder)) {
      matters.push(:vacancy(post, holder))
    }

    for person in residents { matters.push(:appointment(post, person)) }
  }

  for person in residents {
    matters.extend([
      :prospect(person),
      :strike(person),
      :candidacy(person),
      :death(person),
      :departure(person),
    ])
    matters.extend([:layoff(person), :calling(person), :fortune(person)])
    if past.state(:bond(person, :single), start_of(year))
        is :bond(_, :courting(partner) | :married(partner)) {
      matters.push(:parting(person, partner))
      if person.is_woman() {
        matters.extend([:birth(person, partner), :wedding(person, partner)])
      }
    }

    for other in residents {
      if people.could_court(person, other, year) { matters.push(:meeting(person, other)) }
    }
  }

  for child in past.children() {
    if residents.has(child.person()) {
      matters.extend([:uprooting(child), :inheritance(child), :schooling(child)])
    }
  }

  for person in people.travelers(seed, year) { matters.push(:arrival(person)) }

  matters.map(matter => Question { year, matter }).sorted_by(question => question.turn())
}
