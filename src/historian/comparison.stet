// The historian's report on two versions. Each difference in it comes with a citation, so that a
// reader can ask why.
import ../chronicle { Event }
import ../facts { Building, Fact }
import ../history { History }
import ../page { Page, in_prose }
import ../people { Person, last_year }
import ../questions { Question, Turn, end_of_century }
import ../rule { Choice }
import ../rulebook
import ../versions { Version }
import ./biographies
import ./explanations { Study, examples_per_list }
import ./survivals

pub fn write_report(edit page: Page, study: Study) {
  differences = study.pair().differences()
  page.heading("The historian compares {study.b.name} with {study.a.name}")
  if differences.is_empty() {
    page.paragraph("They are the same in every event.")
    write_lapsed_decrees(edit page, study)
    return
  }

  partings = study.pair().partings()
  shared = study.pair().shared_events(after: partings[0].turn())
  write_decrees(edit page, study, partings)
  page.gap()
  page.paragraph(
    "Nothing differs until that moment in {partings[0].year}. From there on, the two agree on {shared.size.with_noun("event", "events")} and differ on {differences.size.with_commas()}."
  )
  write_lapsed_decrees(edit page, study)
  write_final_state(edit page, study)
  write_threads(edit page, study, differences)
  write_lives(edit page, study)
  survivals.write_what_happened_anyway(edit page, study, shared)
}

// Tells of the decrees that part the versions.
fn write_decrees(edit page: Page, study: Study, partings: [Question]) {
  for question in partings {
    if study.pair().is_parted_by_decree(question) { study.write_difference(edit page, question) }
  }
}

// Tells of the decrees that both versions have, but that were possible in only one.
fn write_lapsed_decrees(edit page: Page, study: Study) {
  // Like a link in a chain, it cites the event since which the obstacle has differed.
  claim before write_contrast(_, _, fact, turn, cited) {
    study.pair().goes_two_ways(cited) and study.pair().dates_from(cited, fact, turn)
  }

  for question, choice in study.a.history.decrees {
    has_lapsed_in_a = not study.a.history.is_decreed(question)
    has_lapsed_in_b = not study.b.history.is_decreed(question)
    if study.b.history.decrees.get(question) != choice or has_lapsed_in_a == has_lapsed_in_b {
      continue
    }

    version = if has_lapsed_in_a { study.a } else { study.b }
    obstacle = unmet_need(version, question, choice)
    page.gap()
    page.paragraph(
      "A decree for {question.year} lapses in {version.name}: \"{versions.wording(question, choice)}\""
    )
    cause = study.pair().cause_of(obstacle, question.turn())
    write_contrast(edit page, study, obstacle, question.turn(), cause)
  }
}

fn unmet_need(version: Version, question: Question, choice: Choice) -> Fact {
  claim every other: History {
    if other.could_go(question, choice) {
      other.chronicle.holds(result, question.turn())
        != version.chronicle().holds(result, question.turn())
    }
  }

  rule = rulebook.rule_for(question)
  needs = rule.needs + if choice is :outcome(at) { rule.outcomes[at].needs } else { [] }
  needs.first_where(need => not version.history.occasion(question).meets(need))?.fact
    else panic("a decree lapses only for want of something that it needs")
}

// Tells of a fact that was true in only one version, under the citation of an entry about it.
fn write_contrast(edit page: Page, study: Study, fact: Fact, turn: Turn, cited: Question) {
  proved require study.pair().disagrees_on(fact, turn)

  sentence = study.contrast(fact, turn)
  page.entry(study.cite(cited), "{sentence[..1].upper_ascii()}{sentence[1..]}.")
}

fn write_final_state(edit page: Page, study: Study) {
  page.heading("The town at the end of {last_year}")
  var subjects: List<Fact> = [:mine(:working), :post(:mayor, none)]
  for building in Building.all { subjects.push(:stands(building, true)) }

  var alike = List<Text>()
  for subject in subjects {
    fact = study.b.final_state(subject)
    if not study.a.ends_with(fact) {
      cited = study.pair().entry_to_cite(fact, end_of_century)
      write_contrast(edit page, study, fact, end_of_century, cited)
    } else if fact is :stands(building, true) {
      alike.push(building.some)
    }
  }

  if not alike.is_empty() { page.remark("In both it had {in_prose(alike)}.") }
  in_a = study.a.head_count(end_of_century)
  in_b = study.b.head_count(end_of_century)
  page.remark(
    "Of the chronicle's people, {in_b} lived there in {study.b.name} and {in_a} in {study.a.name}."
  )
}

// Follows the two most telling differences from their decrees.
fn write_threads(edit page: Page, study: Study, differences: [Question]) {
  proved require every question in differences { study.pair().goes_two_ways(question) }

  threads = [lost_building(study), new_mayor(study, differences)].filter_map(thread => thread)
  for (title, question) in threads {
    page.heading(title)
    study.write_chain(edit page, study.pair().trace(question))
  }

  if threads.is_empty()
      and differences.last_where(question => not study.pair().is_parted_by_decree(question))
        is some(last) {
    page.heading("The last ripple, in {last.year}")
    study.write_chain(edit page, study.pair().trace(last))
  }
}

fn lost_building(study: Study) -> (Text, Question)? {
  claim if result is some((_, question)) { study.pair().goes_two_ways(question) }

  for (version, other) in [(study.b, study.a), (study.a, study.b)] {
    for building in Building.all {
      lack = Fact.stands(building, false)
      if version.ends_with(lack) and not other.ends_with(lack) {
        return (
          "Why {version.name} ends without {building.the}",
          study.pair().entry_to_cite(lack, end_of_century),
        )
      }
    }
  }

  none
}

// Prefers a stranger: a mayor of `b` who never so much as appears in `a`.
fn new_mayor(study: Study, differences: [Question]) -> (Text, Question)? {
  claim if result is some((_, question)) { differences.has(question) }

  elections = differences.filter_map(question => {
    :candidacy(mayor) = question.matter else return none
    is_new = study.b.chronicle().event(question) is not none
      and study.a.chronicle().event(question) is none
    if is_new { (mayor, question) } else { none }
  })

  known = study.a.cast()
  if elections.first_where(((mayor, _)) => not known.has(mayor)) is some((stranger, question)) {
    return ("Why {stranger}, a stranger to {study.a.name}, became mayor", question)
  }

  (mayor, question) = try elections.first()
  ("Why {mayor} became mayor in {question.year}", question)
}

fn write_lives(edit page: Page, study: Study) {
  cast_a = study.a.cast()
  cast_b = study.b.cast()
  in_both = cast_a.filter(person => cast_b.has(person))
  changed = in_both.filter(person => biographies.lived_differently(person, study.pair()))

  page.heading("Lives")
  page.paragraph("Of the {in_both.size} people who are in both, {changed.size} lived differently.")
  for person in changed
      .sorted_by(person => -weight(person, biographies.unshared_events(person, study.pair())))
      .first_items(examples_per_list) {
    fork = biographies.fork_in_life(person, study.pair()) else panic("this life changed")
    page.gap()
    page.entry(study.cite(fork), "{person}, whose two lives part in {fork.year}.")
    for version in [study.a, study.b] {
      page.remark("In {version.name}: {biographies.epitaph(person, version.chronicle())}")
    }
  }

  write_missing(edit page, study.a, study.b, cast_a.filter(person => not cast_b.has(person)))
  write_missing(edit page, study.b, study.a, cast_b.filter(person => not cast_a.has(person)))
}

// Weighs events of this person's life. Being voted out adds nothing, since it's the winner's
// headline.
fn weight(person: Person, events: [Event]) -> Int {
  events.sum(event => match event.prominence {
    _ if event.question.matter is :candidacy(winner) and winner != person => 0
    :headline => 6
    :notable => 4
    :everyday => 1
  })
}

// Tells of the most eventful lives among those that `other` lacks.
fn write_missing(edit page: Page, version: Version, other: Version, missing: [Person]) {
  if missing.is_empty() { return }

  chronicle = version.chronicle()
  page.gap()
  page.paragraph(
    "{missing.size.with_noun("person is", "people are")} only in {version.name}{if missing.size > examples_per_list { ", among them" } else { "" }}:"
  )
  for person in missing
      .sorted_by(person => -weight(person, biographies.life_of(person, chronicle)))
      .first_items(examples_per_list) {
    entrance = biographies.life_of(person, chronicle)[0].question
    page.entry(version.cite(entrance), "{person}. {biographies.epitaph(person, chronicle)}")
    page.remark("In {other.name}: {biographies.absence(entrance, other.chronicle())}")
  }
}
