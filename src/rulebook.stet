// Finds the rule for each question.
import ./questions { Question }
import ./rule { Rule }
import ./rules/buildings
import ./rules/calamities
import ./rules/family
import ./rules/lives
import ./rules/mine
import ./rules/politics
import ./rules/work

pub fn rule_for(question: Question) -> Rule {
  year = question.year
  match question.matter {
    :market => mine.market(year)
    :assay => mine.assay(year)
    :prospect(person) => mine.prospect(person, year)
    :calamity(kind) => calamities.calamity(kind, year)
    :blaze(building) => calamities.blaze(building, year)
    :strike(leader) => politics.strike(leader, year)
    :death(person) => lives.death(person, year)
    :departure(person) => lives.departure(person, year)
    :parting(person, partner) => family.parting(person, partner)
    :uprooting(child) => family.uprooting(child, year)
    :inheritance(child) => work.inheritance(child, year)
    :closing(building) => buildings.closing(building, year)
    :founding(building, person) => buildings.founding(building, person, year)
    :vacancy(post, holder) => politics.vacancy(post, holder)
    :candidacy(person) => politics.candidacy(person, year)
    :appointment(post, person) => politics.appointment(post, person, year)
    :schooling(child) => buildings.schooling(child, year)
    :layoff(person) => work.layoff(person, year)
    :calling(person) => work.calling(person, year)
    :fortune(person) => work.fortune(person, year)
    :birth(mother, father) => family.birth(mother, father, year)
    :wedding(bride, groom) => family.wedding(bride, groom)
    :meeting(woman, man) => family.meeting(woman, man, year)
    :arrival(person) => lives.arrival(person, year)
  }
}
