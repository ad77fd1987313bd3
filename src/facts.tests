// The fact checker in historian/ takes these words on trust, so they're spelled out here.
const ann = Person { born: 1850, tag: 0, family: 0, mothers_family: 0, name_turn: 0 }
const bob = Person { born: 1850, tag: 1, family: 1, mothers_family: 1, name_turn: 0 }
const child = Child { mother: ann, father: bob, born: 1880 }

fn told(fact: Fact) -> Text {
  expect fact.clause().subject == fact.blank().clause().subject
  "{fact.clause()}"
    .replace("{ann}", "Ann")
    .replace("{bob}", "Bob")
    .replace("{child.person()}", "Cy")
}

test told {
  :mine(:closed)               => "the mine was closed"
  :mine(:thin)                 => "the mine was running thin"
  :price(:low)                 => "the price of copper was low"
  :stands(:school, true)       => "the town had a school"
  :stands(:school, false)      => "the town lacked a school"
  :struck(:fire, 1900, true)   => "the year had brought a great fire"
  :struck(:fire, 1900, false)  => "the year had brought no great fire"
  :aggrieved(true)             => "the miners had a grievance"
  :aggrieved(false)            => "the miners were content"
  :timbered(true)              => "the mine was soundly timbered"
  :timbered(false)             => "the mine was cheaply timbered"
  :walkout(1900, :avoided)     => "the miners had not come out"
  :walkout(1900, :won)         => "the miners had just won a strike"
  :walkout(1900, :broken)      => "the miners had just lost a strike"
  :elected(1900, true)         => "the election had gone to someone else"
  :elected(1900, false)        => "the election was still open"
  :town_hall(:company)         => "the town hall was held by the company's friends"
  :town_hall(none)             => "the town hall was held by no party"
  :post(:doctor, ann)          => "the town had Ann as doctor"
  :post(:doctor, none)         => "the town had no doctor"
  :presence(ann, :unknown)     => "Ann had never appeared"
  :presence(ann, :here)        => "Ann was living in town"
  :presence(ann, :gone)        => "Ann had left town"
  :presence(ann, :dead)        => "Ann was dead"
  :born(child, true)           => "Cy had been born"
  :born(child, false)          => "Cy had never been born"
  :met(ann, bob, true)         => "Ann and Bob had met"
  :met(ann, bob, false)        => "Ann and Bob had never met"
  :kept_apart(ann, bob, true)  => "Ann and Bob were kept apart for good"
  :kept_apart(ann, bob, false) => "Ann and Bob were not kept apart for good"
  :bond(ann, :single)          => "Ann was unattached"
  :bond(ann, :courting(bob))   => "Ann was courting Bob"
  :bond(ann, :married(bob))    => "Ann was married to Bob"
  :trade(bob, :miner)          => "Bob was a miner"
  :means(bob, :poor)           => "Bob was poor"
  :mark(bob, :schooled, true)  => "Bob had been to school"
  :mark(bob, :schooled, false) => "Bob had no schooling"
}

const young_bob = Person { ..bob, born: 1852, tag: 3 }
const other_bob = Person { ..bob, tag: 5 }

fn contrasted(first: Fact, second: Fact) -> Text {
  (in_first, in_second) = contrast(first, second)
  "{in_first}, but {in_second.predicate}".replace("{ann}", "Ann").replace("{bob}", "Bob")
}

test "two people of one name are given their years, and one is another if those match" {
  expect contrasted(:post(:doctor, bob), :post(:doctor, young_bob))
    == "the town had Bob (born 1850) as doctor, but had Bob (born 1852) as doctor"
  expect contrasted(:post(:teacher, bob), :post(:teacher, other_bob))
    == "the town had Bob (born 1850) as teacher, but had another Bob (born 1850) as teacher"
  expect contrasted(:bond(ann, :courting(young_bob)), :bond(ann, :married(bob)))
    == "Ann was courting Bob (born 1852), but was married to Bob (born 1850)"
}

test "other names stay bare" {
  expect contrasted(:bond(ann, :courting(bob)), :bond(ann, :married(bob)))
    == "Ann was courting Bob, but was married to Bob"
  expect contrasted(:post(:mayor, bob), :post(:mayor, ann))
    == "the town had Bob as mayor, but had Ann as mayor"
  expect contrasted(:post(:mayor, bob), :post(:mayor, none))
    == "the town had Bob as mayor, but had no mayor"
}

// Returns every fact that sets someone in an office, or beside Ann, and those that set nobody
// there.
fn facts_about(people: [Person]) -> List<Fact> {
  var facts: List<Fact> = [:bond(ann, :single)]
  for post in Post.all { facts.push(:post(post, none)) }
  for person in people {
    facts.extend([:bond(ann, :courting(person)), :bond(ann, :married(person))])
    for post in Post.all { facts.push(:post(post, person)) }
  }

  facts
}

test "a contrast's two halves never read the same, even of namesakes who were born in one year" (
  one: Person,
  other: Person,
) {
  twin = Person { ..one, tag: one.tag ^ 2 }
  namesake = Person { ..twin, born: other.born }
  facts = facts_about([one, each(other, namesake, twin)])
  for first in facts {
    for second in facts {
      if first == second or first.blank() != second.blank() { continue }

      (in_first, in_second) = contrast(first, second)
      expect in_first.subject == in_second.subject and in_first.predicate != in_second.predicate
    }
  }
}
