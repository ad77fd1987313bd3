// A question is an occasion on which something may happen, such as whether the mine holds in 1884.
// It means the same in every version, so it's what a decree names, what luck is drawn for, and what
// lets the historian lay two versions side by side.
import bytes { Bytes }
import fnv
import ./luck
import ./people { Person, Year }

pub type Matter = market | assay | death(Person) | departure(Person) | arrival(Person)

pub data Question { year: Year, matter: Matter }

Question is Bytes

// A question's place in time. Questions are settled in this order in every version.
pub data Turn { year: Int, stage: Int = 0, first: Person = nobody }

const nobody = Person { born: 0, tag: 0, family: 0, mothers_family: 0, name_turn: 0 }

Turn is Ordered

pub fn start_of(year: Int) -> Turn { Turn { year } }

pub const end_of_century: Turn = start_of(people.last_year + 1)

pub fn Question.turn(self) -> Turn {
  year = @year
  match @matter {
    :market => Turn { year, stage: 1 }
    :assay => Turn { year, stage: 2 }
    :death(first) => Turn { year, stage: 3, first }
    :departure(first) => Turn { year, stage: 4, first }
    :arrival(first) => Turn { year, stage: 5, first }
  }
}

// The luck of this question, which nothing that happens can change.
pub fn Question.fortune(self, seed: u64) -> u64 {
  luck.blend(seed, fnv.hash_64(bytes.encode(self)))
}
