// What a reader can type.
import ./historian/annals { Years }
import ./people { Year, first_year, last_year }

pub type Command =
  | read(Years?)
  | find(words: List<Text>)
  | choices(Citation)
  | decree(Citation, choice: Int)
  | decree_possibility(PossibilityName)
  | mistaken_for_event(PossibilityName)
  | whatif(Years, words: List<Text>)
  | compare(versions: List<Text>)
  | differences(Years)
  | why(Citation, against: Text?)
  | why_words(words: List<Text>)
  | person(words: List<Text>)
  | versions
  | switch(version: Text)
  | help
  | quit

// As in B1884.3. Without the letter, it's in the version that's being read.
pub data Citation { version: Text?, year: Year, number: Int }

// As in B1884?30. The letter can be left out here too.
pub data PossibilityName {
  version: Text?,
  year: Year,
  number: Int?,  // none if it's too large for an Int
}

// A line that can't be acted on, and what to tell the reader.
pub data Refusal { advice: Text }

pub table Verb | usage: Str                    | purpose: Str {
  read         | "read [YEARS]"                | "the century in outline, or everything in 1884, 1880-1890 or all"
  find         | "find WORDS"                  | "every event that mentions the words"
  decree       | "decree EVENT [N]"            | "list an event's other outcomes, or start a version with the Nth"
  whatif       | "whatif [YEARS] [WORDS]"      | "what could have happened and didn't, and its chance"
  compare      | "compare [VERSION [VERSION]]" | "the historian's report on two versions"
  differences  | "differences [YEARS]"         | "every event on which the two versions last compared differ"
  why          | "why EVENT [VERSION]"         | "the causes of a difference; or try words, as in: why school"
  person       | "person NAME"                 | "how one person fared in every version"
  versions     | "versions"                    | "every version so far, and the decree that made it"
  switch       | "switch VERSION"              | "read another version"
  help         | "help"                        | "this list"
  quit         | "quit"                        | "close the book"
}

// Returns none for a blank line.
pub fn parse(line: Str) -> Command? {
  words = line.lower_ascii().words().map(word => "{word}")
  verb = Verb.from_name(try words.first())
    else fail Refusal { advice: "That isn't a command. Type help to see them." }
  match (verb, words[1..]) {
    (:read, []) => :read(none)
    (:read, [years]) => :read(parse_years(years))
    (:find, [_, ..]) => :find(copy words[1..])
    (:decree, [word]) if parse_possibility(word) is some(name) => :decree_possibility(name)
    (:decree, [word, number])
      if parse_number(number) is not none and parse_possibility(word) is some(name) =>
        :mistaken_for_event(name)
    (:decree, [event]) => :choices(parse_citation(event))
    (:decree, [event, number]) if parse_number(number) is some(choice) =>
      :decree(parse_citation(event), choice)
    (:whatif, [years, ..]) if years == "all" or years[0].is_digit() =>
      :whatif(parse_years(years), copy words[2..])
    (:whatif, _) => :whatif(annals.century, copy words[1..])
    (:compare, [] | [_] | [_, _]) => :compare(copy words[1..])
    (:differences, []) => :differences(annals.century)
    (:differences, [years]) => :differences(parse_years(years))
    (:why, [word] | [word, _]) if parse_possibility(word) is some(name) => :mistaken_for_event(name)
    (:why, [event]) if is_citation(event) => :why(parse_citation(event), none)
    (:why, [event, version]) if is_citation(event) => :why(parse_citation(event), version)
    (:why, [_, ..]) => :why_words(copy words[1..])
    (:person, [_, ..]) => :person(copy words[1..])
    (:versions, []) => :versions
    (:switch, [version]) => :switch(version)
    (:help, _) => :help
    (:quit, []) => :quit
    else => fail Refusal { advice: "Write it as: {verb.usage}" }
  }
}

fn parse_years(word: Str) -> Years {
  if word == "all" { return annals.century }

  (first, last) = word.cut('-')
  from = parse_year(first)
  to = parse_year(last else first)
  if from > to {
    fail Refusal { advice: "Put the earlier year first, as in 1880-1890." }
  }

  Years { from, to }
}

fn parse_year(word: Str) -> Year {
  if parse_number(word) is some(number) and Year.of(number) is some(year) { return year }
  fail Refusal { advice: "The chronicle's years run from {first_year} to {last_year}." }
}

fn is_citation(word: Str) -> Bool { word.has('.') and word.bytes.any(byte => byte.is_digit()) }

fn parse_citation(word: Str) -> Citation {
  (version, rest) = cut_version(word)
  (year, after_dot) = rest.cut('.')
  number = parse_number(after_dot else "")
    else fail Refusal { advice: "Name an event as the chronicle does, as in A1884.3." }
  Citation { version, year: parse_year(year), number }
}

// Returns none unless the word has the whole shape of a possibility's name.
fn parse_possibility(word: Str) -> PossibilityName? {
  (version, rest) = cut_version(word)
  (year, some(number)) = rest.cut('?') else return none
  if not is_digits(year) or not is_digits(number) { return none }
  PossibilityName { version, year: parse_year(year), number: parse_number(number) }
}

// Splits off the letters that a word begins with, if it has any.
fn cut_version(word: Str) -> (Str?, Str) {
  letters = word.bytes.find_where(byte => not byte.is_letter()) else word.size
  (if letters > 0 { word[..letters] } else { none }, word[letters..])
}

fn is_digits(word: Str) -> Bool {
  not word.is_empty() and word.bytes.all(byte => byte.is_digit())
}

fn parse_number(word: Str) -> Int? { Int.of(try word.parse_digits(10)) }
