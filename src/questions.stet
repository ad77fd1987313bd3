// A question is an occasion on which something may happen, such as whether the mine holds in 1884.
// It means the same in every version, so it's what a decree names, what luck is drawn for, and what
// lets the historian lay two versions side by side.
import ./facts { Building, Calamity, Post }
import ./luck
import ./people { Child, Person, Year }

pub type Matter =
  | market
  | assay
  | prospect(Person)
  | calamity(Calamity)
  | blaze(Building)
  | strike(leader: Person)
  | death(Person)
  | departure(Person)
  | parting(Person, partner: Person)
  | uprooting(Child)
  | inheritance(Child)
  | closing(Building)
  | founding(Building, Person)
  | vacancy(Post, holder: Person)
  | candidacy(Person)
  | appointment(Post, Person)
  | schooling(Child)
  | layoff(Person)
  | calling(Person)
  | fortune(Person)
  | birth(mother: Person, father: Person)
  | wedding(bride: Person, groom: Person)
  | meeting(woman: Person, man: Person)
  | arrival(Person)

pub data Question { year: Year, matter: Matter }

// A question's place in time. Questions are settled in this order in every version.
pub data Turn {
  year: Int,
  stage: Int = 0,
  detail: Int = 0,
  first: Person = nobody,
  second: Person = nobody,
}

const nobody = Person {
  born: people.first_year,
  tag: 0,
  family: 0,
  mothers_family: 0,
  name_turn: 0,
}

Turn is Ordered

pub fn start_of(year: Int) -> Turn { Turn { year } }

pub const end_of_century: Turn = start_of(people.last_year + 1)

pub fn Question.turn(self) -> Turn {
  year = @year
  match @matter {
    :market => Turn { year, stage: 1 }
    :assay => Turn { year, stage: 2 }
    :prospect(first) => Turn { year, stage: 3, first }
    :calamity(kind) => Turn { year, stage: 4, detail: Int(kind) }
    :blaze(building) => Turn { year, stage: 5, detail: Int(building) }
    :strike(first) => Turn { year, stage: 6, first }
    :death(first) => Turn { year, stage: 7, first }
    :departure(first) => Turn { year, stage: 8, first }
    :parting(first, second) => Turn { year, stage: 9, first, second }
    :uprooting(child) => turn_of_child(year, 10, child)
    :inheritance(child) => turn_of_child(year, 11, child)
    :closing(building) => Turn { year, stage: 12, detail: Int(building) }
    :founding(building, first) => Turn { year, stage: 13, detail: Int(building), first }
    :vacancy(post, first) => Turn { year, stage: 14, detail: Int(post), first }
    :candidacy(first) => Turn { year, stage: 15, first }
    :appointment(post, first) => Turn { year, stage: 16, detail: Int(post), first }
    :schooling(child) => turn_of_child(year, 17, child)
    :layoff(first) => Turn { year, stage: 18, first }
    :calling(first) => Turn { year, stage: 19, first }
    :fortune(first) => Turn { year, stage: 20, first }
    :birth(first, second) => Turn { year, stage: 21, first, second }
    :wedding(first, second) => Turn { year, stage: 22, first, second }
    :meeting(first, second) => Turn { year, stage: 23, first, second }
    :arrival(first) => Turn { year, stage: 24, first }
  }
}

fn turn_of_child(year: Year, stage: Int, child: Child) -> Turn {
  Turn { year, stage, detail: child.born, first: child.mother, second: child.father }
}

// Returns the people in whose lives this question's outcome is an event, whichever way it goes.
pub fn Question.subjects(self) -> List<Person> {
  match @matter {
    :market | :assay | :calamity(_) | :blaze(_) | :closing(_) | :vacancy(_, _) => []
    :founding(_, person) | :strike(person) | :candidacy(person) | :appointment(_, person) => [
      person,
    ]
    :death(person) | :departure(person) | :parting(person, _) | :arrival(person) => [person]
    :prospect(person) | :layoff(person) | :calling(person) | :fortune(person) => [person]
    :uprooting(child) | :inheritance(child) | :schooling(child) => [child.person()]
    :birth(mother, father) => [people.child_of(mother, father, @year), mother, father]
    :wedding(woman, man) | :meeting(woman, man) => [woman, man]
  }
}

// The luck of this question, which nothing that happens can change.
pub fn Question.dice(self, seed: u64) -> u64 {
  turn = @turn()
  var dice = seed
  for part in [u64(turn.year), u64(turn.stage), u64(turn.detail), turn.first.tag, turn.second.tag] {
    dice = luck.blend(dice, part)
  }

  dice
}

// No two questions tie, so which comes first never depends on the version.
pub proof fn turns_are_distinct(one: Question, other: Question) {
  claim if one.turn() == other.turn() { one == other }
}
