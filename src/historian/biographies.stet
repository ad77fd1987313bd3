// Tells how one person fared, in one version or across them all.
import ../causes { Pair }
import ../chronicle { Chronicle, Event, Setting }
import ../facts { Fact }
import ../offices
import ../page { Page, in_prose }
import ../people { Person, Year, last_year }
import ../questions { Question, end_of_century }
import ../versions { Shelf }
import ./annals
import ./explanations { Study }

// The events of a person's life. It's empty if they never appear.
pub fn life_of(person: Person, chronicle: Chronicle) -> List<Event> {
  // It's an extract from the chronicle, and leaves out nothing that concerns the person.
  claim result == chronicle.events.filter(event => result.has(event))
  claim every event in chronicle.events {
    if offices.concerns(event, person, chronicle.events) { result.has(event) }
  }

  chronicle.events.filter(
    event => (event.question.subjects().has(person) and not event.is_nonevent)
      or puts_out_of_office(event, person, chronicle)
  )
}

// An office that falls vacant because its holder has died or left is no event in their life.
fn puts_out_of_office(event: Event, person: Person, chronicle: Chronicle) -> Bool {
  turn = event.question.turn()
  event.effects.any(fact => fact is :post(post, _) and chronicle.holds(:post(post, person), turn))
    and chronicle.holds(:presence(person, :here), turn)
}

pub fn lived_differently(person: Person, pair: Pair) -> Bool {
  life_of(person, pair.a.chronicle) != life_of(person, pair.b.chronicle)
}

// Returns the events that are in only one version of a life.
pub fn unshared_events(person: Person, pair: Pair) -> List<Event> {
  events = life_of(person, pair.a.chronicle) + life_of(person, pair.b.chronicle)
  events.filter(event => pair.is_difference(event.question))
}

// Returns the first difference in this person's life, if there is one.
pub fn fork_in_life(person: Person, pair: Pair) -> Question? {
  unshared_events(person, pair).map(event => event.question).min_by(question => question.turn())
}

// Sums up a life in a sentence or two.
pub fn epitaph(person: Person, chronicle: Chronicle) -> Text {
  life = life_of(person, chronicle)
  first = life.first() else panic("only those who appear have an epitaph")
  var parts: List<Text> = [
    "{if first.question.matter is :birth(_, _) { "Born" } else { "Came" }} in {first.question.year}",
  ]
  for event in life {
    for fact in event.effects {
      if highlight(person, fact, event.question.year) is some(part) { parts.push_unique(part) }
    }
  }

  children = life[1..].count(event => event.question.matter is :birth(_, _))
  if children > 0 { parts.push(children.with_noun("child", "children")) }
  parts.push(ending(person, chronicle))
  "{parts.join("; ")}."
}

// Nobody comes back, so the last word on whether someone is in town is how their life there ended.
fn ending(person: Person, chronicle: Chronicle) -> Text {
  match chronicle.setting(:presence(person, :here), end_of_century) {
    some(Setting { question, fact: :presence(_, :gone) }) => "left in {question.year}"
    some(Setting { question, fact: :presence(_, :dead) }) =>
      "died in {question.year}, aged {person.age(question.year)}"
    else => "still there in {last_year}"
  }
}

// Returns what an epitaph says of a fact that was set in this person's life, if anything.
fn highlight(person: Person, fact: Fact, year: Year) -> Text? {
  match fact {
    :trade(who, trade) if who == person and trade != :idle => "{trade.title}"
    :bond(who, :married(spouse)) if who == person => "married {spouse}"
    :means(who, :rich) if who == person => "grew rich"
    :means(who, :poor) if who == person => "knew poverty"
    :post(:mayor, some(who)) if who == person => "mayor in {year}"
    :post(:mayor, some(_)) => "voted out in {year}"
    :stands(building, true) => "founded {building.the}"
    :walkout(_, :won | :broken) => "led the strike of {year}"
    else => none
  }
}

// Says why someone isn't in a version. `entrance` is how they appear in another.
pub fn absence(entrance: Question, chronicle: Chronicle) -> Text {
  :birth(mother, father) = entrance.matter else return "Never comes to the town."

  // The dead keep the bonds that they died with.
  are_living =
    not [mother, father].any(parent => chronicle.holds(:presence(parent, :dead), entrance.turn()))
  if are_living and chronicle.holds(:bond(mother, :married(father)), entrance.turn()) {
    "Never born: {mother} and {father} marry, but have no child in {entrance.year}."
  } else if are_living
      and chronicle.holds(:bond(mother, :courting(father)), entrance.turn())
      and chronicle.holds(:bond(father, :courting(mother)), entrance.turn()) {
    "Never born: {mother} and {father} meet, but have not married by the start of {entrance.year}."
  } else if chronicle.holds(:met(mother, father, true), entrance.turn()) {
    "Never born: {mother} and {father} meet, but are not together in {entrance.year}."
  } else if chronicle.holds(:met(mother, father, true), end_of_century) {
    "Never born: {mother} and {father} meet too late."
  } else {
    "Never born: {mother} and {father} never meet."
  }
}

// Tells of everyone whose name and year of birth include all the words, or asks which is meant.
pub fn write_people(edit page: Page, shelf: Shelf, words: [Text]) {
  var everyone = Set<Person>()
  for version in shelf.versions { everyone.extend(version.cast()) }
  matches = everyone.keys()
    .filter(person => {
      label = "{person} {person.born}".lower_ascii()
      words.all(word => label.words().has(word))
    })
    .sorted()

  first = matches.first() else {
    page.paragraph("Nobody of that name appears in any version.")
    return
  }

  // Namesakes who were born in the same year can't be told apart by asking, so all are told of.
  if matches.all(person => "{person}" == "{first}" and person.born == first.born) {
    for person in matches { write_person(edit page, shelf, person) }
  } else {
    page.paragraph("Which of these? Give the whole name, and the year of birth if it's shared.")
    for person in matches { page.paragraph("{person} {person.born}") }
  }
}

// What became of a person in one version.
type Fate = lived(life: List<Event>) | absent(reason: Text)

// A fate, and the positions on the shelf of all the versions that give it to the person.
data Account { fate: Fate, versions: List<Size> }

fn write_person(edit page: Page, shelf: Shelf, person: Person) {
  page.heading("{person}, born {person.born}")
  for account in accounts_of(person, shelf) { write_account(edit page, shelf, person, account) }
}

// Versions are told together if the person led the same life in them, or is absent for the same
// reason.
fn accounts_of(person: Person, shelf: Shelf) -> List<Account> {
  lives = shelf.versions.map(version => life_of(person, version.chronicle()))
  entrance = lives.filter_map(life => life.first()?.question).first()
    else panic("the person is in some version")

  var accounts = List<Account>()
  for at, life in take lives {
    fate: Fate = if life.is_empty() {
      :absent(absence(entrance, shelf.versions[at].chronicle()))
    } else {
      :lived(life)
    }

    if accounts.find_where(account => account.fate == fate) is some(same) {
      accounts[same].versions.push(at)
    } else {
      accounts.push(Account { fate, versions: [at] })
    }
  }

  accounts
}

// An account is told from the first of its versions: in full if that's the original, and otherwise
// from where it parts from its parent.
fn write_account(edit page: Page, shelf: Shelf, person: Person, account: Account) {
  version = shelf.versions[account.versions[0]]
  names = in_prose(account.versions.map(at => shelf.versions[at].name))
  page.gap()
  match account.fate {
    :lived(_) => page.paragraph("In {names}: {epitaph(person, version.chronicle())}")
    :absent(reason) => page.paragraph("In {names}: {reason}")
  }

  if version.origin is some(origin) {
    study = Study { a: shelf.versions[origin.parent], b: version }
    write_departure(edit page, study, person, account.fate.life())
  } else {
    for event in account.fate.life() { annals.write_entry(edit page, version, event.question) }
  }
}

fn Fate.life(self) -> [Event] {
  if self is :lived(life) { life } else { [] }
}

// Tells how the life in `b` came to part from the one in `a`, and the rest of it from there.
fn write_departure(edit page: Page, study: Study, person: Person, life: [Event]) {
  // Someone who's absent from both, for different reasons, has no life to part.
  if life.is_empty() and study.a.ends_with(:presence(person, :unknown)) { return }

  fork = fork_in_life(person, study.pair()) else panic("the two lives differ")
  page.paragraph("This parts from {study.a.name} in {fork.year}:")
  study.write_chain(edit page, study.pair().trace(fork))

  rest = life.filter(event => event.question.turn() > fork.turn())
  if not rest.is_empty() { page.paragraph("And then, in {study.b.name}:") }
  for event in rest { annals.write_entry(edit page, study.b, event.question) }
}
