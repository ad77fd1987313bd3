// Puts differences and their chains of causes into words.
import ../causes { Chain, Link, Pair, Sequel }
import ../facts { Fact }
import ../page { Page }
import ../questions { Question, Turn }
import ../versions { Version }
import ./annals { Years }

pub const examples_per_list = 3

// How many more differences `why` with words cites, after the one that it explains.
const most_suggested = 5

// Two versions under study. The historian speaks of how `b` departs from `a`.
pub data Study { a: read Version, b: read Version } where a.history.seed == b.history.seed

pub fn Study.pair(self) -> Pair { Pair { a: @a.history, b: @b.history } }

// Cites a question that at least one of the versions has an entry for.
pub fn Study.cite(self, question: Question) -> Text {
  if @b.history.has_entry(question) { @b.cite(question) } else { @a.cite(question) }
}

// Says what was true of a fact's subject in each version.
pub fn Study.contrast(self, subject: Fact, turn: Turn) -> Text {
  (in_b, in_a) =
    facts.contrast(@b.chronicle().state(subject, turn), @a.chronicle().state(subject, turn))
  "{in_b} in {@b.name}, but {in_a.predicate} in {@a.name}"
}

pub fn Study.write_difference(self, edit page: Page, question: Question) {
  for (version, other) in [(@a, @b), (@b, @a)] {
    if not version.history.has_entry(question) { continue }

    aside = if other.history.has_entry(question) { "" } else { " [{version.name}~only]" }
    page.entry(version.cite(question), "{version.telling(question)}{aside}")
  }
}

pub fn Study.write_differences(self, edit page: Page, years: Years) {
  differences = @pair().differences().filter(question => years.from <= question.year <= years.to)
  for question in differences { @write_difference(edit page, question) }
  if differences.is_empty() {
    page.paragraph("{@a.name} and {@b.name} agree on all of that.")
  }
}

// Tells the whole chain, forward from its decree.
pub fn Study.write_chain(self, edit page: Page, chain: Chain) {
  @write_difference(edit page, chain.decree)
  for _, link in reverse chain.links { @write_link(edit page, link) }
}

fn Study.write_link(self, edit page: Page, link: Link) {
  page.entry(
    "   |",
    "So in {link.effect.year}, {@contrast(link.circumstance, link.effect.turn())}.",
  )
  @write_difference(edit page, link.effect)
  if @pair().variation(link.effect) is some(variation) {
    page.remark("Without that decree: {versions.wording(link.effect, :outcome(variation.by_luck))}")
  }
}

// Explains why an entry of either version is missing from the other, or why it isn't.
pub fn Study.write_why(self, edit page: Page, question: Question) {
  // A difference is always answered with a chain, which is that very difference's.
  claim if @pair().is_parting(question) { Study.write_chain called }
  claim before Study.write_chain(_, _, chain) {
    not @pair().is_parting(question) or causes.leads(chain.links, question, chain.decree)
  }

  if @pair().is_parting(question) {
    @write_why_it_differs(edit page, question)
  } else if [@a, @b].first_where(version => not version.history.has_occasion(question))
      is some(lacking) {
    @write_why_it_never_came(edit page, question, lacking)
  } else {
    @write_why_it_is_the_same(edit page, question)
  }
}

fn Study.write_why_it_differs(self, edit page: Page, question: Question) {
  proved require @pair().is_parting(question)

  chain = @pair().trace(question)
  steps = chain.links.size
  page.paragraph(
    if steps == 0 {
      "{@a.name} and {@b.name} differ here because you said so."
    } else {
      "{@a.name} and {@b.name} differ here because of a decree, {steps.with_noun("step", "steps")} back."
    }
  )
  page.gap()
  @write_chain(edit page, chain)
}

// A decree that nothing happens is no difference, even if the other version had no such occasion.
fn Study.write_why_it_never_came(self, edit page: Page, question: Question, lacking: Version) {
  @write_entries(edit page, question)
  fact =
    @pair().changed_circumstance(question) else panic("the version with the entry had the occasion")
  @write_contrast_and_cause(
    edit page,
    "The occasion never came in {lacking.name}:",
    fact,
    question.turn(),
  )
}

fn Study.write_why_it_is_the_same(self, edit page: Page, question: Question) {
  @write_entries(edit page, question)
  verdict = "It goes the same way in {@a.name} and {@b.name}"
  if @pair().changed_circumstance(question) is some(fact) {
    @write_contrast_and_cause(edit page, "{verdict}, although", fact, question.turn())
  } else {
    page.paragraph("{verdict}. Nothing that bore on it was different.")
  }
}

// Writes each version's entry for a question on which they don't differ.
fn Study.write_entries(self, edit page: Page, question: Question) {
  for version in [@a, @b] {
    if version.history.has_entry(question) { annals.write_entry(edit page, version, question) }
  }

  page.gap()
}

// Ends a sentence with a fact that was true in only one version, and traces that to its decree.
fn Study.write_contrast_and_cause(self, edit page: Page, lead: Str, fact: Fact, turn: Turn) {
  proved require @pair().disagrees_on(fact, turn)

  page.paragraph("{lead} {@contrast(fact, turn)}. This is how that came about:")
  page.gap()
  cause = @pair().cause_of(fact, turn)
  @write_chain(edit page, @pair().trace(cause, explaining: Sequel { fact }))
}

// Explains the most prominent difference that mentions the words, and cites the next few.
pub fn Study.write_why_of_words(self, edit page: Page, words: [Text]) {
  var matches = @pair().partings().filter(question => {
    [@a, @b].any(
      version => version.history.has_entry(question)
        and annals.mentions(version.telling(question), words)
    )
  })

  matches.sort_by(question => @obscurity(question))
  first = matches.first() else {
    page.paragraph("No difference between {@a.name} and {@b.name} mentions that.")
    return
  }

  @write_why(edit page, first)
  others = matches[1..]
  if others.is_empty() { return }

  page.heading("You might also ask about")
  for question in others.first_items(most_suggested) { @write_difference(edit page, question) }
  if others.size > most_suggested { page.remark("And {others.size - most_suggested} more.") }
}

// Orders questions from the headlines down, by the more prominent of their two events.
pub fn Study.obscurity(self, question: Question) -> Int {
  ranks = [@a, @b].filter_map(
    version => version.chronicle().event(question).map(event => Int(event.prominence))
  )
  ranks.min() else panic("one of the versions has an event for it")
}
