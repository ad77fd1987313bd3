// Everything that can be true of the town or of a person at some moment. Events set facts, and
// facts are all that a later event can depend on, so they're the only paths of influence.
import ./people { Person }

pub table Mine | state: Str {
  booming      | "booming"
  working      | "working steadily"
  thin         | "running thin"
  closed       | "closed"
}

pub type Price = high | fair | low

pub table Presence | state: Str {
  unknown          | "had never been seen in the town"
  here             | "lived in the town"
  gone             | "had left the town"
  dead             | "was dead"
}

pub type Bond = single | courting(Person) | married(Person)

pub table Trade | title: Str {
  idle          | "without a trade"
  miner         | "a miner"
  farmer        | "a farmer"
  shopkeeper    | "a shopkeeper"
  dressmaker    | "a dressmaker"
}

pub table Means | state: Str {
  poor          | "poor"
  modest        | "of modest means"
  rich          | "rich"
}

pub type Fact =
  | mine(Mine)
  | price(Price)
  | presence(Person, Presence)
  | met(woman: Person, man: Person, Bool)
  | bond(Person, Bond)
  | trade(Person, Trade)
  | means(Person, Means)

// Returns what's true of the same subject until an event says otherwise. Two facts have the same
// blank when they're about the same thing, and then the later one replaces the earlier.
pub fn Fact.blank(self) -> Fact {
  match self {
    :mine(_) => :mine(:working)
    :price(_) => :price(:fair)
    :presence(person, _) => :presence(person, :unknown)
    :met(woman, man, _) => :met(woman, man, false)
    :bond(person, _) => :bond(person, :single)
    :trade(person, _) => :trade(person, :idle)
    :means(person, _) => :means(person, :modest)
  }
}

// A clause in the past tense, for the historian to put in a sentence.
pub fn Fact.clause(self) -> Text {
  match self {
    :mine(mine) => "the mine was {mine.state}"
    :price(price) => "the price of copper was {price.name}"
    :presence(person, presence) => "{person} {presence.state}"
    :met(woman, man, true) => "{woman} and {man} had met"
    :met(woman, man, false) => "{woman} and {man} had never met"
    :bond(person, :single) => "{person} was unattached"
    :bond(person, :courting(other)) => "{person} was courting {other}"
    :bond(person, :married(other)) => "{person} was married to {other}"
    :trade(person, trade) => "{person} was {trade.title}"
    :means(person, means) => "{person} was {means.state}"
  }
}
