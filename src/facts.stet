// Everything that can be true of the town or of a person at some moment. Events set facts, and
// facts are all that a later event can depend on, so they're the only paths of influence.
import ./people { Child, Person, Year }

pub table Mine | state: Str {
  booming      | "booming"
  working      | "working steadily"
  thin         | "running thin"
  closed       | "closed"
}

pub type Price = high | fair | low

pub table Presence | state: Str {
  unknown          | "had never appeared"
  here             | "was living in town"
  gone             | "had left town"
  dead             | "was dead"
}

pub type Bond = single | courting(Person) | married(Person)

pub table Trade | title: Str {
  idle          | "without a trade"
  miner         | "a miner"
  farmer        | "a farmer"
  shopkeeper    | "a shopkeeper"
  dressmaker    | "a dressmaker"
  teacher       | "a teacher"
  doctor        | "a doctor"
}

pub table Means | state: Str {
  poor          | "poor"
  modest        | "of modest means"
  rich          | "rich"
}

pub table Building | the: Str               | some: Str             | the_end: Str                            | first_year: Int {
  school           | "the school"           | "a school"            | "The school closes its doors"           | 1872
  firehouse        | "the firehouse"        | "a firehouse"         | "The firehouse sells its engine"        | 1872
  railroad         | "the railroad"         | "a railroad spur"     | "The last train leaves on the railroad" | 1880
  hospital         | "the hospital"         | "a hospital"          | "The hospital closes"                   | 1885
  opera_house      | "the opera house"      | "an opera house"      | "The opera house goes dark"             | 1880
  union_hall       | "the union hall"       | "a union hall"        | "The union hall is padlocked"           | 1880
  ditch            | "the irrigation ditch" | "an irrigation ditch" | "The irrigation ditch silts up"         | 1880
  museum           | "the mining museum"    | "a mining museum"     | "The mining museum closes"              | 1946
}

// Something that stays with a person.
pub table Mark | with_it: Str           | without_it: Str {
  schooled     | "had been to school"   | "had no schooling"
  admired      | "was admired"          | "was little known"
  blacklisted  | "was on the blacklist" | "was not on the blacklist"
}

pub table Calamity | noun: Str {
  cave_in          | "cave-in"
  fire             | "great fire"
  fever            | "fever"
  war              | "war"
  wage_cut         | "cut in wages"
}

pub type Strike = avoided | won | broken

pub type Post = mayor | teacher | doctor

pub table Party | platform: Str                | holders: Str {
  labor         | "on the miners' ticket"      | "the miners' friends"
  company       | "with the company's backing" | "the company's friends"
  reform        | "as a reformer"              | "reformers"
}

pub type Fact =
  | mine(Mine)
  | price(Price)
  | stands(Building, Bool)
  | struck(Calamity, Year, Bool)
  | aggrieved(Bool)
  | timbered(Bool)
  | walkout(Year, Strike)
  | elected(Year, Bool)
  | town_hall(Party?)
  | post(Post, Person?)
  | presence(Person, Presence)
  | born(Child, Bool)
  | met(woman: Person, man: Person, Bool)
  | kept_apart(woman: Person, man: Person, Bool)
  | bond(Person, Bond)
  | trade(Person, Trade)
  | means(Person, Means)
  | mark(Person, Mark, Bool)

// Returns what's true of the same subject until an event says otherwise. Two facts have the same
// blank when they're about the same thing, and then the later one replaces the earlier.
pub fn Fact.blank(self) -> Fact {
  match self {
    :mine(_) => :mine(:working)
    :price(_) => :price(:fair)
    :stands(building, _) => :stands(building, false)
    :struck(calamity, year, _) => :struck(calamity, year, false)
    :aggrieved(_) => :aggrieved(false)
    :timbered(_) => :timbered(false)
    :walkout(year, _) => :walkout(year, :avoided)
    :elected(year, _) => :elected(year, false)
    :town_hall(_) => :town_hall(none)
    :post(post, _) => :post(post, none)
    :presence(person, _) => :presence(person, :unknown)
    :born(child, _) => :born(child, false)
    :met(woman, man, _) => :met(woman, man, false)
    :kept_apart(woman, man, _) => :kept_apart(woman, man, false)
    :bond(person, _) => :bond(person, :single)
    :trade(person, _) => :trade(person, :idle)
    :means(person, _) => :means(person, :modest)
    :mark(person, mark, _) => :mark(person, mark, false)
  }
}

// A fact in the past tense, in two parts. Facts with the same blank have the same subject, so the
// historian can contrast them without repeating it.
pub data Clause { subject: Text, predicate: Text }

pub Clause is Shown {
  fn text(self) -> Text { "{@subject} {@predicate}" }
}

// How a predicate names a person. A bare name will do, unless it's set against a namesake.
pub type Naming = bare | with_year | another_with_year

fn Naming.name_for(self, person: Person) -> Text {
  match self {
    :bare => "{person}"
    :with_year => "{person} (born {person.born})"
    :another_with_year => "another {person} (born {person.born})"
  }
}

pub fn Fact.clause(self, naming: Naming = :bare) -> Clause {
  match self {
    :mine(mine) => say("the mine", "was {mine.state}")
    :price(price) => say("the price of copper", "was {price.name}")
    :stands(building, true) => say("the town", "had {building.some}")
    :stands(building, false) => say("the town", "lacked {building.some}")
    :struck(calamity, _, true) => say("the year", "had brought a {calamity.noun}")
    :struck(calamity, _, false) => say("the year", "had brought no {calamity.noun}")
    :aggrieved(true) => say("the miners", "had a grievance")
    :aggrieved(false) => say("the miners", "were content")
    :timbered(true) => say("the mine", "was soundly timbered")
    :timbered(false) => say("the mine", "was cheaply timbered")
    :walkout(_, :avoided) => say("the miners", "had not come out")
    :walkout(_, :won) => say("the miners", "had just won a strike")
    :walkout(_, :broken) => say("the miners", "had just lost a strike")
    :elected(_, true) => say("the election", "had gone to someone else")
    :elected(_, false) => say("the election", "was still open")
    :town_hall(some(party)) => say("the town hall", "was held by {party.holders}")
    :town_hall(none) => say("the town hall", "was held by no party")
    :post(post, some(person)) => say("the town", "had {naming.name_for(person)} as {post.name}")
    :post(post, none) => say("the town", "had no {post.name}")
    :presence(person, presence) => say("{person}", presence.state)
    :born(child, true) => say("{child.person()}", "had been born")
    :born(child, false) => say("{child.person()}", "had never been born")
    :met(woman, man, true) => say("{woman} and {man}", "had met")
    :met(woman, man, false) => say("{woman} and {man}", "had never met")
    :kept_apart(woman, man, true) => say("{woman} and {man}", "were kept apart for good")
    :kept_apart(woman, man, false) => say("{woman} and {man}", "were not kept apart for good")
    :bond(person, :single) => say("{person}", "was unattached")
    :bond(person, :courting(other)) => say("{person}", "was courting {naming.name_for(other)}")
    :bond(person, :married(other)) => say("{person}", "was married to {naming.name_for(other)}")
    :trade(person, trade) => say("{person}", "was {trade.title}")
    :means(person, means) => say("{person}", "was {means.state}")
    :mark(person, mark, true) => say("{person}", mark.with_it)
    :mark(person, mark, false) => say("{person}", mark.without_it)
  }
}

// Returns two facts about one subject in words, to be set against each other. If they name two
// people of one name, it tells those apart.
pub fn contrast(first: Fact, second: Fact) -> (Clause, Clause) {
  if first.object() is some(one)
      and second.object() is some(other)
      and one != other
      and "{one}" == "{other}" {
    second_naming: Naming = if one.born == other.born { :another_with_year } else { :with_year }
    return (first.clause(:with_year), second.clause(second_naming))
  }

  (first.clause(), second.clause())
}

// Returns the person whom this fact's predicate names, if any.
fn Fact.object(self) -> Person? {
  match self {
    :post(_, holder) => holder
    :bond(_, :courting(partner) | :married(partner)) => partner
    else => none
  }
}

fn say(subject: Str, predicate: Str) -> Clause { Clause { subject, predicate } }
