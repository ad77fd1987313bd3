// Everything that can be true of the town or of a person at some moment. Events set facts, and
// facts are all that a later event can depend on, so they're the only paths of influence.
import ./people { Person, Year }

pub table Mine | state: Str {
  booming      | "booming"
  working      | "working steadily"
  thin         | "running thin"
  closed       | "closed"
}

pub type Price = high | fair | low

pub table Presence | state: Str {
  unknown          | "had never been seen in the town"
  here             | "lived in the town"
  gone             | "had left the town"
  dead             | "was dead"
}

pub type Bond = single | courting(Person) | married(Person)

pub table Trade | title: Str {
  idle          | "without a trade"
  miner         | "a miner"
  farmer        | "a farmer"
  shopkeeper    | "a shopkeeper"
  dressmaker    | "a dressmaker"
  teacher       | "a teacher"
  doctor        | "a doctor"
}

pub table Means | state: Str {
  poor          | "poor"
  modest        | "of modest means"
  rich          | "rich"
}

pub table Building | the: Str               | some: Str             | the_end: Str                            | first_year: Int {
  school           | "the school"           | "a school"            | "The school closes its doors"           | 1872
  firehouse        | "the firehouse"        | "a firehouse"         | "The firehouse sells its engine"        | 1872
  railroad         | "the railroad"         | "a railroad spur"     | "The last train leaves on the railroad" | 1880
  hospital         | "the hospital"         | "a hospital"          | "The hospital closes"                   | 1885
  opera_house      | "the opera house"      | "an opera house"      | "The opera house goes dark"             | 1880
  union_hall       | "the union hall"       | "a union hall"        | "The union hall is padlocked"           | 1880
  ditch            | "the irrigation ditch" | "an irrigation ditch" | "The irrigation ditch silts up"         | 1880
  museum           | "the mining museum"    | "a mining museum"     | "The mining museum closes"              | 1946
}

// Something that stays with a person.
pub table Mark | with_it: Str             | without_it: Str {
  schooled     | "had been to school"     | "had no schooling"
  admired      | "had a name in the town" | "had made no name in the town"
  blacklisted  | "was on the blacklist"   | "was not on the blacklist"
}

pub table Calamity | noun: Str {
  cave_in          | "cave-in"
  fire             | "great fire"
  fever            | "fever"
  war              | "war"
  wage_cut         | "cut in wages"
}

pub type Strike = avoided | won | broken

pub type Post = mayor | teacher | doctor

pub table Party | platform: Str                | holders: Str {
  labor         | "on the miners' ticket"      | "the miners' friends"
  company       | "with the company's backing" | "the company's friends"
  reform        | "as a reformer"              | "reformers"
}

pub type Fact =
  | mine(Mine)
  | price(Price)
  | stands(Building, Bool)
  | struck(Calamity, Year, Bool)
  | aggrieved(Bool)
  | timbered(Bool)
  | walkout(Year, Strike)
  | elected(Year, Bool)
  | town_hall(Party?)
  | post(Post, Person?)
  | presence(Person, Presence)
  | met(woman: Person, man: Person, Bool)
  | bond(Person, Bond)
  | trade(Person, Trade)
  | means(Person, Means)
  | mark(Person, Mark, Bool)

// Returns what's true of the same subject until an event says otherwise. Two facts have the same
// blank when they're about the same thing, and then the later one replaces the earlier.
pub fn Fact.blank(self) -> Fact {
  match self {
    :mine(_) => :mine(:working)
    :price(_) => :price(:fair)
    :stands(building, _) => :stands(building, false)
    :struck(calamity, year, _) => :struck(calamity, year, false)
    :aggrieved(_) => :aggrieved(false)
    :timbered(_) => :timbered(false)
    :walkout(year, _) => :walkout(year, :avoided)
    :elected(year, _) => :elected(year, false)
    :town_hall(_) => :town_hall(none)
    :post(post, _) => :post(post, none)
    :presence(person, _) => :presence(person, :unknown)
    :met(woman, man, _) => :met(woman, man, false)
    :bond(person, _) => :bond(person, :single)
    :trade(person, _) => :trade(person, :idle)
    :means(person, _) => :means(person, :modest)
    :mark(person, mark, _) => :mark(person, mark, false)
  }
}

// A clause in the past tense, for the historian to put in a sentence.
pub fn Fact.clause(self) -> Text {
  match self {
    :mine(mine) => "the mine was {mine.state}"
    :price(price) => "the price of copper was {price.name}"
    :stands(building, true) => "the town had {building.some}"
    :stands(building, false) => "the town was without {building.some}"
    :struck(calamity, year, true) => "there was a {calamity.noun} in {year}"
    :struck(calamity, year, false) => "there was no {calamity.noun} in {year}"
    :aggrieved(true) => "the miners had a grievance"
    :aggrieved(false) => "the miners were content"
    :timbered(true) => "the mine was soundly timbered"
    :timbered(false) => "the mine was cheaply timbered"
    :walkout(year, :avoided) => "nobody had called a strike in {year}"
    :walkout(year, :won) => "a strike had been won in {year}"
    :walkout(year, :broken) => "a strike had been broken in {year}"
    :elected(year, true) => "the election of {year} was already won"
    :elected(year, false) => "the election of {year} was still open"
    :town_hall(some(party)) => "{party.holders} held the town hall"
    :town_hall(none) => "no party held the town hall"
    :post(post, some(person)) => "{person} was the {post.name}"
    :post(post, none) => "the town had no {post.name}"
    :presence(person, presence) => "{person} {presence.state}"
    :met(woman, man, true) => "{woman} and {man} had met"
    :met(woman, man, false) => "{woman} and {man} had never met"
    :bond(person, :single) => "{person} was unattached"
    :bond(person, :courting(other)) => "{person} was courting {other}"
    :bond(person, :married(other)) => "{person} was married to {other}"
    :trade(person, trade) => "{person} was {trade.title}"
    :means(person, means) => "{person} was {means.state}"
    :mark(person, mark, true) => "{person} {mark.with_it}"
    :mark(person, mark, false) => "{person} {mark.without_it}"
  }
}
