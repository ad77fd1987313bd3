// These tests read a history from the start as a skeptical reader would, with no help from the
// rules' own conditions or from the chronicle's lookups.
import ./chronicle { Chronicle, Event }
import ./facts { Building, Calamity, Post, Presence }
import ./history { History }
import ./people { Child, Person }
import ./questions { Matter, end_of_century, start_of }
import ./samples {
  EventPick, PossibilityPick, altered, meeting_for, never_meet, two_possibilities, with_failed_mine,
}

fn expect_plausible(history: History) {
  var seen = Set<Person>(), present = Set<Person>(), met = Set<(Person, Person)>()
  var spouses = Map<Person, Person>()
  for event in history.chronicle.events {
    year = event.question.year
    match event.question.matter {
      :meeting(woman, man) => {
        expect woman.is_woman() and not man.is_woman()
        expect woman.age(year) >= 18 and man.age(year) >= 18
        expect woman.family != man.family and woman.mothers_family != man.mothers_family
        if event.text.contains(" meets ") { met.add((woman, man)) }
      }
      :birth(mother, father) => {
        expect met.has((mother, father)) and present.has(mother) and present.has(father)
      }
      else => {}
    }

    for fact in event.effects {
      match fact {
        :presence(person, :here) => {
          // There are two ways into the town, and nobody comes twice.
          expect not seen.has(person)
          expect people.travelers(history.seed, year).has(person)
            or (event.question.matter is :birth(mother, father)
              and person == people.child_of(mother, father, year))
          seen.add(person)
          present.add(person)
        }
        :bond(person, :married(spouse)) => {
          expect not spouses.has(person)
          spouses[person] = spouse
        }
        :bond(person, :single) => spouses.swap_remove(person)
        else => {}
      }
    }

    expect event.question.subjects().all(person => present.has(person))
    for fact in event.effects {
      if fact is :presence(person, :gone | :dead) { present.swap_remove(person) }
    }
  }

  expect present.all(person => person.age(people.last_year) <= 100)
}

// What a reader knows of the town from the events so far. It goes by each event's question and
// words, so it also notices an event whose effects aren't what it says.
type Townscape {
  standing: Set<Building> = Set(),
  is_mine_open: Bool = true,
  calamities: Set<(Calamity, Int)> = Set(),
  holders: Map<Post, Person> = Map(),
  strike_years: Set<Int> = Set(),
  election_years: Set<Int> = Set(),
}

fn Townscape.witness(edit self, event: Event) {
  year = event.question.year
  match event.question.matter {
    :founding(building, _) => {
      expect not @standing.has(building)
      @standing.add(building)
    }
    :closing(building) => @lose(building)
    :blaze(building) => {
      expect @calamities.has((:fire, year))
      @lose(building)
    }
    :schooling(_) => expect @standing.has(:school) or event.text.contains("tutor")
    :assay => {
      expect @is_mine_open
      @is_mine_open = not event.text.contains("The mine fails")
    }
    :prospect(_) => {
      expect @is_mine_open != event.text.contains("the mine opens again")
      @is_mine_open = true
    }
    :calamity(kind) => {
      expect @is_mine_open or kind is not :cave_in | :wage_cut
      @calamities.add((kind, year))
    }
    :strike(_) => {
      expect @is_mine_open and not @strike_years.has(year)
      @strike_years.add(year)
    }
    :calling(_) | :arrival(_) =>
      expect @is_mine_open or not event.effects.any(fact => fact is :trade(_, :miner))
    :death(_) => for kind in Calamity.all {
      if event.text.contains("the {kind.noun.trim_prefix("great ")},") {
        expect @calamities.has((kind, year))
      }
    }
    :candidacy(person) => {
      expect not @election_years.has(year) and @holders.get(:mayor) != person
      @election_years.add(year)
      @holders[:mayor] = person
    }
    :appointment(post, person) => {
      expect not @holders.has(post)
      expect @standing.has(if post == :teacher { :school } else { :hospital })
      @holders[post] = person
    }
    :vacancy(post, holder) => expect @holders.swap_remove(post) == holder
    else => {}
  }
}

fn Townscape.lose(edit self, building: Building) {
  expect @standing.has(building)
  @standing.swap_remove(building)
}

fn expect_plausible_town(history: History) {
  var town = Townscape {}
  for event in history.chronicle.events { town.witness(event) }
  for building in Building.all {
    expect history.chronicle.holds(:stands(building, true), end_of_century)
      == town.standing.has(building)
  }

  expect history.chronicle.holds(:mine(:closed), end_of_century) != town.is_mine_open
}

test "only what stands is lost, only what's lacking is built, and a closed mine is quiet" (
  seed: u64,
  first: EventPick,
  second: EventPick,
) {
  set_time_limit(120s)
  original = History.new(seed)
  expect_plausible_town(original)
  expect_plausible_town(altered(altered(original, first), second))
}

test "decrees can't build what stands, lose what doesn't or cave in a closed mine" {
  set_time_limit(120s)
  var history = History.new(each(1, 2, 3))
  for year in 1885..=1969 by 12 {
    founder = history.chronicle.residents(start_of(year)).first() else continue
    for matter in [Matter.founding(:school, founder), :closing(:hospital), :blaze(:school)] {
      history = history.branch(Question { year, matter }, :outcome(0))
    }

    history = history.branch(Question { year, matter: :calamity(:cave_in) }, :outcome(0))
  }

  expect_plausible_town(history)
  expect_plausible_town(with_failed_mine(history))
}

test "nobody is born to strangers, acts while dead or gone, or has two spouses" (
  seed: u64,
  first: EventPick,
  second: EventPick,
) {
  set_time_limit(120s)
  original = History.new(seed)
  expect_plausible(original)
  expect_plausible(altered(altered(original, first), second))
}

test "a possibility that's decreed makes nothing impossible happen" (
  seed: u64,
  picks: [PossibilityPick; 2],
) {
  set_time_limit(120s)
  history = two_possibilities(seed, picks).second.history
  expect_plausible(history)
  expect_plausible_town(history)
}

// Returns what the words for nothing happening take for granted, each with whether it's so.
fn premises(question: Question, chronicle: Chronicle) -> List<(Str, Bool)> {
  turn = question.turn()
  is_mine_open = not chronicle.holds(:mine(:closed), turn)
  parents: List<Person> = match question.matter {
    :uprooting(child) | :inheritance(child) | :schooling(child) => [child.mother, child.father]
    else => []
  }

  [
    ("the will", parents.any(parent => chronicle.holds(:presence(parent, :dead), turn))),
    ("with neighbors", not parents.any(parent => chronicle.holds(:presence(parent, :here), turn))),
    ("The wind turns", chronicle.holds(:struck(:fire, question.year, true), turn)),
    ("in the mine", is_mine_open),
    ("the men go down", is_mine_open),
    ("cutting wages", is_mine_open),
    ("looks for work", chronicle.holds(:trade(turn.first, :idle), turn)),
    ("hangs on to", not chronicle.holds(:trade(turn.first, :idle), turn)),
    ("stands for mayor", not chronicle.holds(:post(:mayor, turn.first), turn)),
    ("post of teacher", chronicle.holds(:stands(:school, true), turn)),
    ("post of doctor", chronicle.holds(:stands(:hospital, true), turn)),
  ]
}

test "wherever nothing can be decreed to happen, the words for it take nothing false for granted" (
  seed: u64,
  pick: EventPick,
) {
  set_time_limit(120s)
  history = altered(History.new(seed), pick)
  for year in 1870 + Int(pick.choice) % 9..=1969 by 9 {
    for question in agenda.for_year(history.chronicle, seed, year) {
      rule = rule_for(question)
      if not history.occasion(question).allows(rule, :nothing) { continue }

      told = rule.otherwise else panic("nothing happening has words wherever it's allowed")
      for (words, is_so) in premises(question, history.chronicle) {
        expect is_so or not told.contains(words)
      }
    }
  }
}

// A child leaving the town, by any kind of event, and where the parents were by then.
data Removal { event: Event, child: Child, mother: Presence, father: Presence }

fn removals(chronicle: Chronicle) -> List<Removal> {
  children = Map.of(chronicle.children(), child => (child.person(), child))
  var whereabouts = Map<Person, Presence>(), found = List<Removal>()
  for event in chronicle.events {
    for fact in event.effects {
      :presence(person, presence) = fact else continue
      whereabouts[person] = presence
      if presence == :gone and person.age(event.question.year) < 18 {
        child = children[person]
        found.push(Removal {
          event,
          child,
          mother: whereabouts[child.mother],
          father: whereabouts[child.father],
        })
      }
    }
  }

  found
}

test "no child is taken away while a parent lives in town" (
  seed: u64,
  first: EventPick,
  second: EventPick,
) {
  set_time_limit(120s)
  for removal in removals(altered(altered(History.new(seed), first), second).chronicle) {
    expect removal.mother != :here and removal.father != :here
  }
}

test "unless it's decreed otherwise, a child goes to its mother if she's living" (
  seed: u64,
  first: EventPick,
  second: EventPick,
) {
  set_time_limit(120s)
  history = altered(altered(History.new(seed), first), second)
  for removal in removals(history.chronicle) {
    if history.is_decreed(removal.event.question) { continue }

    if removal.mother == :dead {
      expect removal.father == :gone
      expect removal.event.text.ends_with("father, {removal.child.father}.")
    } else {
      expect removal.event.text.ends_with("mother, {removal.child.mother}.")
    }
  }
}

test "keeping a couple apart removes their children and their grandchildren" {
  var history = History.new(1)
  events = copy history.chronicle.events
  children = history.chronicle.children()
  grandchild = children.first_where(child => children.any(other => other.person() == child.mother))
    else panic("this town has a third generation")
  child = children.first_where(child => child.person() == grandchild.mother) else panic("as above")
  expect events.any(event => event.question.matter == :meeting(child.mother, child.father))

  // They may get another chance in a later year.
  while history.chronicle.events.first_where(
    event => event.question.matter == :meeting(child.mother, child.father)
  ) is some(meeting) {
    history = history.branch(meeting.question, :nothing)
  }

  cast = history.chronicle.cast()
  expect cast.has(child.mother) and cast.has(child.father)
  expect not cast.has(child.person()) and not cast.has(grandchild.person())
}

test "two who are never to meet don't, or marry or have a child, however later decrees insist" (
  seed: u64,
  couple: u8,
) {
  set_time_limit(120s)
  original = History.new(seed)
  meeting = meeting_for(original, couple)
  :meeting(woman, man) = meeting.matter else panic("it's a meeting")
  theirs: List<Matter> = [meeting.matter, :wedding(woman, man), :birth(woman, man)]
  var history = original.branch(meeting, never_meet)
  for at, matter in theirs {
    year = meeting.year + at + 1
    if year <= people.last_year {
      history = history.branch(Question { year, matter }, :outcome(0))
    }
  }

  told = history.chronicle.events.filter(event => theirs.has(event.question.matter))
  expect told.map(event => event.text) == ["{woman} and {man} never meet."]
  expect_plausible(history)
}

test "when the mine fails its miners are out of work that year, and nobody takes their place" {
  original = History.new(each(1, 2, 3))
  failed = with_failed_mine(original).chronicle
  expect miner_count(failed, 1878) > 0
  for year in 1879..=1900 {
    if failed.holds(:mine(:closed), start_of(year)) { expect miner_count(failed, year) == 0 }
  }
}

fn miner_count(chronicle: Chronicle, year: Int) -> Int {
  turn = start_of(year)
  chronicle.residents(turn).count(person => chronicle.holds(:trade(person, :miner), turn))
}

test "a town with a mine usually has a school, and one without usually doesn't" {
  var with_mine = 0, without_mine = 0
  for seed in 0..10 {
    original = History.new(u64(seed))
    failed = with_failed_mine(original)
    if original.chronicle.holds(:stands(:school, true), start_of(1905)) { with_mine += 1 }
    if failed.chronicle.holds(:stands(:school, true), start_of(1905)) { without_mine += 1 }
  }

  expect with_mine >= 7 and without_mine <= 4
}

test "a cave-in that's decreed away takes nobody with it" {
  original = History.new(1)
  death = original.chronicle.events.first_where(event => event.text.contains("dies in the cave-in"))
    else panic("this town has a deadly cave-in")
  year = death.question.year
  spared = original.branch(Question { year, matter: :calamity(:cave_in) }, :nothing)
  expect not spared.chronicle.events.any(
    event => event.question.year == year and event.text.contains("cave-in")
  )
}

test "every post is held by someone who lives in the town, as each year begins" (
  seed: u64,
  pick: EventPick,
) {
  set_time_limit(120s)
  chronicle = altered(History.new(seed), pick).chronicle
  for year in 1871..=1970 {
    for post in Post.all {
      if chronicle.state(:post(post, none), start_of(year)) is :post(_, some(holder)) {
        expect chronicle.holds(:presence(holder, :here), start_of(year))
      }
    }
  }
}

test "every century has its marriages, strikes, fires, fortunes and mayors" {
  events = History.new(each(1, 2, 3)).chronicle.events
  for word in ["marries", "on strike", "Fire breaks out", "fortune", "elected mayor"] {
    expect events.any(event => event.text.contains(word))
  }
}
