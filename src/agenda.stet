// Lists the questions to ask in a year. It's only a shortcut: asking every question about everyone
// would give the same history, since the ones that are left out couldn't arise.
import ./chronicle { Chronicle }
import ./people { Year }
import ./questions { Matter, Question, start_of }

pub fn for_year(past: Chronicle, seed: u64, year: Year) -> List<Question> {
  var matters: List<Matter> = [:market, :assay]
  for person in past.residents(start_of(year)) {
    matters.extend([:death(person), :departure(person)])
  }

  for person in people.travelers(seed, year) { matters.push(:arrival(person)) }

  matters.map(matter => Question { year, matter }).sorted_by(question => question.turn())
}
