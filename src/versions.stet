// The versions that a reader has made, and the citations by which their events are named.
import ./agenda
import ./chronicle { Chronicle }
import ./facts { Fact }
import ./history { History }
import ./people { Person, Year }
import ./questions { Question, Turn, end_of_century }
import ./rule { Choice }
import ./rulebook

pub data Version { name: Text, history: History, origin: Origin? }

// The version that another branched from, and the question that was decreed there.
pub data Origin { parent: Size, question: Question }

// Versions are only ever added, so a name or a citation keeps its meaning.
pub type Shelf { pub readonly versions: List<Version> }
  claim every version in @versions { version.history.seed == @versions[0].history.seed }

pub fn Shelf.new(seed: u64) -> Shelf {
  Shelf { versions: [Version { name: name_at(0), history: History.new(seed), origin: none }] }
}

pub fn Shelf.find(self, name: Str) -> Size? {
  @versions.find_where(version => version.name.equals_no_case_ascii(name))
}

// Adds the version in which this question goes another way, and returns its position.
pub fn Shelf.branch(edit self, parent: Size, question: Question, choice: Choice) -> Size {
  proved require parent < @versions.size
    and agenda.invites_only_travelers(question, @versions[parent].history.seed)

  // The versions that were there stay as they were.
  claim result == old @versions.size and @versions.size == result + 1
  claim every at in 0..result { identical(@versions[at], (old @versions)[at]) }

  // What's decreed happens in the new one, and what came before it is the parent's.
  claim if (old @versions)[parent].history.could_go(question, choice) {
    history.choice_in(@versions[result].history.chronicle.events, question) == choice
  }

  claim @versions[result].history.chronicle.events_before(question.turn())
    == (old @versions)[parent].history.chronicle.events_before(question.turn())

  // It keeps the parent's other decrees, and records where it came from.
  claim every other: Question {
    other == question
      or @versions[result].history.decrees.get(other)
        == (old @versions)[parent].history.decrees.get(other)
  }

  claim @versions[result].origin == Origin { parent, question }

  branched = @versions[parent].history.branch(question, choice)
  @versions.push(Version {
    name: name_at(@versions.size),
    history: branched,
    origin: Origin { parent, question },
  })

  @versions.size - 1
}

// Names run from A to Z, and then on from AA.
fn name_at(at: Size) -> Text {
  letter = Char(u8('A' + at % 26))
  if at < 26 { "{letter}" } else { "{name_at(at / 26 - 1)}{letter}" }
}

pub fn Version.chronicle(self) -> read Chronicle { @history.chronicle }

pub fn Version.cast(self) -> List<Person> { @chronicle().cast() }

pub fn Version.head_count(self, turn: Turn) -> Size { @chronicle().residents(turn).size }

// Returns what's true of this fact's subject at the end of the century.
pub fn Version.final_state(self, subject: Fact) -> Fact {
  @chronicle().state(subject, end_of_century)
}

pub fn Version.ends_with(self, fact: Fact) -> Bool { @final_state(fact) == fact }

// Returns a citation such as B1884.3, for the third entry of 1884 in version B.
pub fn Version.cite(self, question: Question) -> Text {
  at = @history.entries(question.year).find(question)
    else panic("a version only cites its own entries")
  "{@name}{question.year}.{at + 1}"
}

// Returns a name such as B1884?30, for the thirtieth possibility of 1884 in version B.
pub fn Version.name_possibility(self, year: Year, number: Int) -> Text { "{@name}{year}?{number}" }

// Returns what the chronicle says of one of its entries.
pub fn Version.telling(self, question: Question) -> Text {
  words = wording(question, @history.choice(question))
  if @history.is_decreed(question) { "By decree: {words}" } else { words }
}

pub fn wording(question: Question, choice: Choice) -> Text {
  rule = rulebook.rule_for(question)
  match choice {
    :outcome(at) => rule.outcomes[at].text
    :nothing => rule.otherwise else panic("nothing is only told of where it can be decreed")
  }
}

expect [0, 25, 26, 27, 701, 702].map(at => name_at(at)) == ["A", "Z", "AA", "AB", "ZZ", "AAA"]
