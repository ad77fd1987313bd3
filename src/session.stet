// A reader's sitting: takes a line, and returns the answer to print.
import ./agenda
import ./commands { Citation, Command, PossibilityName, Refusal, Verb }
import ./historian/annals
import ./historian/biographies
import ./historian/comparison
import ./historian/conjectures
import ./historian/explanations { Study }
import ./history { Possibility, choice_in }
import ./names
import ./page { Page }
import ./people { first_year, last_year }
import ./questions { Question }
import ./rule { Choice }
import ./versions { Origin, Shelf }

// Nothing can close the mine before this, so every original version has it.
const first_assay = Question { year: 1878, matter: :assay }

pub type Session {
  shelf: Shelf,
  current: Size = 0,               // the version that's being read
  compared: (Size, Size)? = none,  // the two versions of the latest report, in its order
  pub readonly is_over: Bool = false,
}
  claim if @compared is some((a, b)) { a != b and max(a, b) < @shelf.versions.size }

pub fn Session.new(seed: u64) -> Session { Session { shelf: Shelf.new(seed) } }

pub fn Session.opening(self) -> Text {
  original = @shelf.versions[0]
  seed = original.history.seed
  var page = Page.new()
  page.paragraph("IF THE MINE HAD FAILED")
  page.paragraph(
    "The chronicle of {names.town(seed)}, a copper town, {first_year} to {last_year} (seed~{seed})"
  )
  annals.write_outline(edit page, original)
  page.gap()
  page.paragraph(
    "That is version A of the century. Type help to see what you can ask, or change something. This would be a good place to begin:"
  )
  page.gap()
  annals.write_choices(edit page, original, first_assay)
  page.gap()
  page.text()
}

pub fn Session.answer(edit self, line: Str) -> Text {
  var page = Page.new()
  {
    if commands.parse(line) is some(command) { @obey(command, edit page) }
  } catch Refusal(refusal) {
    page.paragraph(refusal.advice)
  }

  page.gap()
  page.text()
}

// Whether a study is of the two versions last compared, in their order.
spec fn Session.is_last_compared(self, study: Study) -> Bool {
  @compared is some((a, b))
    and identical(study.a, @shelf.versions[a])
    and identical(study.b, @shelf.versions[b])
}

fn Session.obey(edit self, command: Command, edit page: Page) {
  // The two versions last compared are those of the latest report, and nothing else changes them.
  claim every comparison.write_report(_, study) returned _ { @is_last_compared(study) }
  claim comparison.write_report called or @compared == old @compared
  claim if fails { @compared == old @compared }

  // Once there's been a report, a follow-up is always answered, and is about those two.
  spec has_report = old @compared is not none
  claim if has_report and command is :differences(_) { Study.write_differences called }
  claim if has_report and command is :why_words(_) { Study.write_why_of_words called }
  claim before Study.write_differences(study, _, _) { (old self).is_last_compared(study) }
  claim before Study.write_why_of_words(study, _, _) { (old self).is_last_compared(study) }

  // No command changes a version that has been made.
  claim old @shelf.versions.size <= @shelf.versions.size
    and every at, version in old @shelf.versions { identical(@shelf.versions[at], version) }

  // Only a decree or a switch changes which version is being read.
  claim command is :decree(_, _) | :decree_possibility(_) | :switch(_) or @current == old @current

  match command {
    :read(none) => annals.write_outline(edit page, @shelf.versions[@current])
    :read(some(years)) => annals.write_entries(edit page, @shelf.versions[@current], years)
    :find(words) =>
      annals.write_entries(edit page, @shelf.versions[@current], annals.century, words)
    :choices(citation) => {
      (version, question) = @look_up(citation)
      annals.write_choices(edit page, @shelf.versions[version], question)
    }
    :decree(citation, number) => @decree(citation, number, edit page)
    :decree_possibility(name) => @decree_possibility(name, edit page)
    :mistaken_for_event(name) => {
      (at, number, _) = @look_up_possibility(name)
      version = @shelf.versions[at]
      page.paragraph(
        "That didn't happen in {version.name}. To make it happen, type: decree {version.name_possibility(name.year, number)}"
      )
    }
    :whatif(years, words) =>
      conjectures.write_possibilities(edit page, @shelf.versions[@current], years, words)
    :compare(names) => {
      (a, b) = match names {
        [first, second] => (@version_named(first), @version_named(second))
        [other] => (@version_named(other), @current)
        else => @counterparts(@current)
      }

      @compare(a, b, edit page)
    }
    :differences(years) => @last_study().write_differences(edit page, years)
    :why(citation, against) => {
      (version, question) = @look_up(citation)
      study = if against is some(name) {
        @study(@version_named(name), version)
      } else {
        @study_of(version)
      }

      study.write_why(edit page, question)
    }
    :why_words(words) => @last_study().write_why_of_words(edit page, words)
    :person(words) => biographies.write_people(edit page, @shelf, words)
    :versions => annals.write_versions(edit page, @shelf, @current)
    :switch(name) => {
      @current = @version_named(name)
      page.paragraph("You are reading version {@shelf.versions[@current].name}.")
    }
    :help => write_help(edit page)
    :quit => @is_over = true
  }
}

fn Session.decree(edit self, citation: Citation, number: Int, edit page: Page) {
  // The reader goes on to a new version, in which the cited event has the outcome of that number.
  claim if succeeds {
    @current == old @shelf.versions.size
      and if (old self).look_up(citation) returns (parent, question) {
        (old @shelf).versions[parent].history.alternatives(question).get(number - 1)
          == choice_in(@shelf.versions[@current].history.chronicle.events, question)
      }
  }

  // It's a branch of the cited version, and has that one's events up to the cited one.
  claim if succeeds {
    if (old self).look_up(citation) returns (parent, question) {
      @shelf.versions[@current].origin == Origin { parent, question }
        and @shelf.versions[@current].history.chronicle.events_before(question.turn())
          == (old @shelf).versions[parent].history.chronicle.events_before(question.turn())
    }
  }

  (parent, question) = @look_up(citation)
  choice = @shelf.versions[parent].history.alternatives(question).get(number - 1)
    else fail Refusal {
      advice: "There's no such outcome. To list them, type: decree {@shelf.versions[parent].cite(question)}",
    }

  @branch(parent, question, choice, edit page)
}

fn Session.decree_possibility(edit self, name: PossibilityName, edit page: Page) {
  // The reader goes on to a branch of the named version, in which that very thing happens.
  claim if succeeds {
    @current == old @shelf.versions.size
      and if (old self).look_up_possibility(name) returns (parent, _, possibility) {
        @shelf.versions[@current].origin == Origin { parent, question: possibility.question }
          and choice_in(@shelf.versions[@current].history.chronicle.events, possibility.question)
            == :outcome(possibility.outcome)
      }
  }

  // Everything before it stays identical.
  claim if succeeds {
    if (old self).look_up_possibility(name) returns (parent, _, possibility) {
      @shelf.versions[@current].history.chronicle.events_before(possibility.question.turn())
        == (old @shelf).versions[parent].history.chronicle.events_before(
          possibility.question.turn()
        )
    }
  }

  (parent, _, possibility) = @look_up_possibility(name)
  @branch(parent, possibility.question, :outcome(possibility.outcome), edit page)
}

// Goes on to a new version, and reports on how it departs from its parent.
fn Session.branch(edit self, parent: Size, question: Question, choice: Choice, edit page: Page) {
  proved require parent < @shelf.versions.size
    and agenda.invites_only_travelers(question, @shelf.versions[parent].history.seed)

  @current = @shelf.branch(parent, question, choice)
  @compare(parent, @current, edit page)
  page.paragraph("You are reading version {@shelf.versions[@current].name}.")
}

fn Session.compare(edit self, a: Size, b: Size, edit page: Page) {
  comparison.write_report(edit page, @study(a, b))
  @compared = (a, b)
  page.gap()
  page.paragraph("Ask for more with: why EVENT, person NAME or differences YEARS.")
}

fn Session.study(self, a: Size, b: Size) -> Study {
  if a == b {
    fail Refusal { advice: "It takes two different versions to compare." }
  }

  Study { a: @shelf.versions[a], b: @shelf.versions[b] }
}

fn Session.last_compared(self) -> (Size, Size) {
  @compared else fail Refusal { advice: "There's only one version so far. Decree something first." }
}

// Returns the study behind the latest report, whichever version is being read.
fn Session.last_study(self) -> Study {
  (a, b) = @last_compared()
  @study(a, b)
}

// Returns the versions that a question about this one is most likely to mean: the two that were
// last compared if it was one of them, or else it and its parent. The original has no parent, so it
// goes with the version that's being read, or with the newest.
fn Session.counterparts(self, version: Size) -> (Size, Size) {
  (a, b) = @last_compared()
  if version == a or version == b { return (a, b) }
  if @shelf.versions[version].origin is some(origin) { return (origin.parent, version) }
  (version, if @current == version { @shelf.versions.size - 1 } else { @current })
}

fn Session.study_of(self, version: Size) -> Study {
  (a, b) = @counterparts(version)
  @study(a, b)
}

fn Session.version_named(self, name: Str) -> Size {
  @shelf.find(name)
    else fail Refusal { advice: "There's no such version. Type versions to see them." }
}

fn Session.version_meant(self, letters: Text?) -> Size {
  if letters is some(name) { @version_named(name) } else { @current }
}

// Returns the version that a citation is in, and its question.
fn Session.look_up(self, citation: Citation) -> (Size, Question) {
  at = @version_meant(citation.version)
  version = @shelf.versions[at]
  question = version.history.entries(citation.year).get(citation.number - 1) else fail Refusal {
    advice: "The chronicle of {version.name} has no such event in {citation.year}.",
  }

  (at, question)
}

// Returns the version that a possibility is in, its number and the possibility itself.
fn Session.look_up_possibility(self, name: PossibilityName) -> (Size, Int, Possibility) {
  at = @version_meant(name.version)
  version = @shelf.versions[at]
  if name.number is some(number)
      and version.history.possibilities(name.year).get(number - 1) is some(possibility) {
    return (at, number, possibility)
  }

  fail Refusal { advice: "{version.name} has no such possibility." }
}

fn write_help(edit page: Page) {
  for verb in Verb.all { page.entry(verb.usage, verb.purpose, column: 29) }
}
