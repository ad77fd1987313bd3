// Lists the questions to ask in a year.
import ./people { Year }
import ./questions { Matter, Question }

pub fn for_year(year: Year) -> List<Question> {
  matters: List<Matter> = [:market, :assay]
  matters.map(matter => Question { year, matter }).sorted_by(question => question.turn())
}
