// A reader's sitting: takes a line, and returns the answer to print.
import ./commands { Command, Refusal, Verb }
import ./historian/annals
import ./names
import ./page { Page }
import ./people { first_year, last_year }
import ./versions { Shelf }

pub type Session {
  shelf: Shelf,
  current: Size = 0,  // the version that's being read
  pub readonly is_over: Bool = false,
}

pub fn Session.new(seed: u64) -> Session { Session { shelf: Shelf.new(seed) } }

pub fn Session.opening(self) -> Text {
  original = @shelf.versions[0]
  seed = original.history.seed
  var page = Page.new()
  page.paragraph("IF THE MINE HAD FAILED")
  page.paragraph(
    "The chronicle of {names.town(seed)}, a copper town, {first_year} to {last_year} (seed {seed})"
  )
  annals.write_outline(edit page, original)
  page.gap()
  page.paragraph("That is version A of the century. Type help to see what you can ask.")
  page.gap()
  page.text()
}

pub fn Session.answer(edit self, line: Str) -> Text {
  var page = Page.new()
  {
    if commands.parse(line) is some(command) { @obey(command, edit page) }
  } catch Refusal(refusal) {
    page.paragraph(refusal.advice)
  }

  page.gap()
  page.text()
}

fn Session.obey(edit self, command: Command, edit page: Page) {
  match command {
    :read(none) => annals.write_outline(edit page, @shelf.versions[@current])
    :read(some(years)) => annals.write_entries(edit page, @shelf.versions[@current], years)
    :find(words) =>
      annals.write_entries(edit page, @shelf.versions[@current], annals.century, words)
    :help => write_help(edit page)
    :quit => @is_over = true
  }
}

fn write_help(edit page: Page) {
  for verb in Verb.all { page.entry(verb.usage, verb.purpose, column: 24) }
}
