// Finds the rule for each question.
import ./questions { Question }
import ./rule { Rule }
import ./rules/lives
import ./rules/mine

pub fn rule_for(question: Question) -> Rule {
  year = question.year
  match question.matter {
    :market => mine.market(year)
    :assay => mine.assay(year)
    :death(person) => lives.death(person, year)
    :departure(person) => lives.departure(person, year)
    :arrival(person) => lives.arrival(person, year)
  }
}
