// Who a person is. That depends only on where they came from, and never on what else has happened,
// so the same person can be recognized in every version: the child of the same two parents, born in
// the same year, or the same traveler who may or may not have stopped here.
import ./luck
import ./names { Family }

pub const first_year = 1870
pub const last_year = 1969

pub const adult_age = 18

pub type Year = Int where first_year <= it <= last_year

// The oldest of the founders is 31.
type BirthYear = i16 where first_year - 31 <= it <= last_year

// `born` comes first, so that people are ordered from the eldest.
pub data Person {
  born: BirthYear,
  tag: u64,  // a hash of the person's ancestry, which also decides their sex and their nature
  family: Family,
  mothers_family: Family,
  name_turn: u8,
}

Person is Ordered

pub Person is Shown {
  fn text(self) -> Text {
    "{names.given_name(@family, @is_woman(), @name_turn)} {names.surname(@family)}"
  }
}

pub fn Person.is_woman(self) -> Bool { @tag % 2 == 0 }

pub fn Person.age(self, year: Year) -> Int { year - @born }

pub fn Person.their(self) -> Str {
  if @is_woman() { "her" } else { "his" }
}

pub type Nature = steady | bold | bookish | frail

pub fn Person.nature(self) -> Nature { Nature.all[luck.pick(@tag / 2, Nature.all.size)] }

// Picks one of `count` details, such as a place, that are the same in every version.
pub fn Person.whim(self, year: Year, count: Size) -> Size {
  luck.pick(luck.blend(@tag, u64(year)), count)
}

// Whether two people share a father's or a mother's surname. That covers parents, brothers and
// sisters, half or full, and the full brothers and sisters of a parent and their children. It
// misses a parent's half-brother or half-sister by the same mother, so those can be married.
pub fn are_kin(a: Person, b: Person) -> Bool {
  [a.family, a.mothers_family].any(family => family == b.family or family == b.mothers_family)
}

pub fn could_court(woman: Person, man: Person, year: Year) -> Bool {
  woman.is_woman()
    and not man.is_woman()
    and not are_kin(woman, man)
    and adult_age <= woman.age(year) <= 50
    and adult_age <= man.age(year)
    and -5 <= man.age(year) - woman.age(year) <= 12
}

// Someone who was born in the town, for the rules that depend on their parents.
pub data Child { mother: Person, father: Person, born: Year }

pub fn Child.person(self) -> Person { child_of(@mother, @father, @born) }

pub fn child_of(mother: Person, father: Person, year: Year) -> Person {
  couple = luck.blend(mother.tag, father.tag)

  // Each year moves on through the list of names, in a stride that visits every one.
  name_turn =
    (luck.pick(couple, names.given_names_per_list) + 7 * year) % names.given_names_per_list
  Person {
    born: i16(year),
    tag: luck.blend(couple, u64(year)),
    family: father.family,
    mothers_family: mother.family,
    name_turn: u8(name_turn),
  }
}

const founder_count = 16
const travelers_per_year = 2

// Returns the people who think of settling in this year. They're the same in every version.
pub fn travelers(seed: u64, year: Year) -> List<Person> {
  if year == first_year {
    return List.filled_by(founder_count, n => traveler(seed, year, n))
  }

  earlier = founder_count + (year - first_year - 1) * travelers_per_year
  List.filled_by(travelers_per_year, n => traveler(seed, year, earlier + n))
}

fn traveler(seed: u64, year: Year, number: Int) -> Person {
  dice = luck.blend(seed, u64(number))
  family = (luck.pick(luck.blend(seed, 0), names.family_count) + 49 * number) % names.family_count
  Person {
    born: i16(year - 18 - luck.pick(luck.blend(dice, 1), 14)),
    tag: dice / 2 * 2 + u64(number % 2),  // Women and men take turns.
    family,
    mothers_family: family,
    name_turn: u8(luck.pick(luck.blend(dice, 2), names.given_names_per_list)),
  }
}
