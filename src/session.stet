// A reader's sitting: takes a line, and returns the answer to print.
import ./commands { Citation, Command, Refusal, Verb }
import ./historian/annals
import ./names
import ./page { Page }
import ./people { first_year, last_year }
import ./questions { Question }
import ./versions { Shelf }

// Nothing can close the mine before this, so every original version has it.
const first_assay = Question { year: 1878, matter: :assay }

pub type Session {
  shelf: Shelf,
  current: Size = 0,  // the version that's being read
  pub readonly is_over: Bool = false,
}

pub fn Session.new(seed: u64) -> Session { Session { shelf: Shelf.new(seed) } }

pub fn Session.opening(self) -> Text {
  original = @shelf.versions[0]
  seed = original.history.seed
  var page = Page.new()
  page.paragraph("IF THE MINE HAD FAILED")
  page.paragraph(
    "The chronicle of {names.town(seed)}, a copper town, {first_year} to {last_year} (seed {seed})"
  )
  annals.write_outline(edit page, original)
  page.gap()
  page.paragraph(
    "That is version A of the century. Type help to see what you can ask, or change something. This would be a good place to begin:"
  )
  page.gap()
  annals.write_choices(edit page, original, first_assay)
  page.gap()
  page.text()
}

pub fn Session.answer(edit self, line: Str) -> Text {
  var page = Page.new()
  {
    if commands.parse(line) is some(command) { @obey(command, edit page) }
  } catch Refusal(refusal) {
    page.paragraph(refusal.advice)
  }

  page.gap()
  page.text()
}

fn Session.obey(edit self, command: Command, edit page: Page) {
  match command {
    :read(none) => annals.write_outline(edit page, @shelf.versions[@current])
    :read(some(years)) => annals.write_entries(edit page, @shelf.versions[@current], years)
    :find(words) =>
      annals.write_entries(edit page, @shelf.versions[@current], annals.century, words)
    :choices(citation) => {
      (version, question) = @look_up(citation)
      annals.write_choices(edit page, @shelf.versions[version], question)
    }
    :decree(citation, number) => @decree(citation, number, edit page)
    :versions => annals.write_versions(edit page, @shelf, @current)
    :switch(name) => {
      @current = @version_named(name)
      page.paragraph("You are reading version {@shelf.versions[@current].name}.")
    }
    :help => write_help(edit page)
    :quit => @is_over = true
  }
}

fn Session.decree(edit self, citation: Citation, number: Int, edit page: Page) {
  (parent, question) = @look_up(citation)
  choice = @shelf.versions[parent].history.alternatives(question).get(number - 1)
    else fail Refusal {
      advice: "There's no such outcome. To list them, type: decree {@shelf.versions[parent].cite(question)}",
    }

  @current = @shelf.branch(parent, question, choice)
  page.paragraph(
    "The century runs again. You are reading version {@shelf.versions[@current].name}."
  )
}

fn Session.version_named(self, name: Str) -> Size {
  @shelf.find(name)
    else fail Refusal { advice: "There's no such version. Type versions to see them." }
}

// Returns the version that a citation is in, and its question.
fn Session.look_up(self, citation: Citation) -> (Size, Question) {
  at = if citation.version is some(name) { @version_named(name) } else { @current }
  version = @shelf.versions[at]
  question = version.entries(citation.year).get(citation.number - 1) else fail Refusal {
    advice: "The chronicle of {version.name} has no such event in {citation.year}.",
  }

  (at, question)
}

fn write_help(edit page: Page) {
  for verb in Verb.all { page.entry(verb.usage, verb.purpose, column: 24) }
}
