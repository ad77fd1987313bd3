// The part of the historian's report about what happened anyway.
import ../causes
import ../chronicle { Chronicle, Event }
import ../facts { Fact }
import ../page { Page }
import ../rulebook
import ./annals
import ./explanations { Study, examples_per_list }

// `shared` has the events that are in both versions, since they first parted.
pub fn write_what_happened_anyway(edit page: Page, study: Study, shared: [Event]) {
  if shared.is_empty() { return }

  page.heading("What happened anyway")
  write_against_the_odds(edit page, study, shared)
  write_sooner_or_later(edit page, study)
  write_untouched(edit page, study, shared)
}

fn write_against_the_odds(edit page: Page, study: Study, shared: [Event]) {
  survivors = shared.filter(event => hindrance(study, event) is not none)
  if survivors.is_empty() { return }

  page.paragraph("Against longer odds in {study.b.name}:")
  for event in examples(survivors) {
    fact = hindrance(study, event) else panic("each of these had a hindrance")
    annals.write_entry(edit page, study.b, event.question)
    page.remark("Yet {study.contrast(fact, event.question.turn())}.")
  }
}

// Picks the most prominent few, with no two of a kind.
fn examples(events: [Event]) -> List<Event> {
  var picked = List<Event>()
  for event in events.sorted_by(event => Int(event.prominence)) {
    is_new_kind = picked.all(other => other.question.turn().stage != event.question.turn().stage)
    if is_new_kind and picked.size < examples_per_list { picked.push(event) }
  }

  picked
}

// If luck had less chance of bringing this event about in `b`, returns the main reason.
fn hindrance(study: Study, event: Event) -> Fact? {
  question = event.question
  if study.a.history.is_decreed(question) or study.b.history.is_decreed(question) { return none }

  outcome = rulebook.rule_for(question).outcomes[event.outcome]
  in_a = study.a.history.occasion(question)
  in_b = study.b.history.occasion(question)
  if in_b.odds(outcome) >= in_a.odds(outcome) { return none }
  causes.advantage(outcome, in_a, in_b)?.fact
}

// Tells of milestones that both versions reached, but in different years.
fn write_sooner_or_later(edit page: Page, study: Study) {
  var detours = List<(Event, Event)>()
  for event in study.a.chronicle().events {
    fact = milestone(event) else continue
    if first_to_reach(fact, study.a.chronicle()) != event { continue }

    other = first_to_reach(fact, study.b.chronicle()) else continue
    do_both_differ = [event, other].all(each => study.pair().is_difference(each.question))
    if do_both_differ and other.question.year != event.question.year {
      detours.push((event, other))
    }
  }

  if detours.is_empty() { return }

  page.gap()
  page.paragraph("Sooner or later:")
  for (in_a, in_b) in detours
      .sorted_by(((event, _)) => Int(event.prominence))
      .first_items(examples_per_list) {
    annals.write_entry(edit page, study.a, in_a.question)
    annals.write_entry(edit page, study.b, in_b.question)
  }
}

// Returns the lasting change that an event made, if it's the kind that a town remembers.
fn milestone(event: Event) -> Fact? {
  event.effects.first_where(
    fact => fact is :mine(:closed)
      | :stands(_, true)
      | :post(:mayor, some(_))
      | :bond(_, :married(_))
  )
}

fn first_to_reach(fact: Fact, chronicle: Chronicle) -> Event? {
  chronicle.events.first_where(event => event.effects.has(fact))
}

fn write_untouched(edit page: Page, study: Study, shared: [Event]) {
  untouched = shared.filter(event => study.pair().changed_circumstance(event.question) is none)
  if untouched.is_empty() { return }

  page.gap()
  page.paragraph(
    "Untouched, since nothing that bore on them had changed: {untouched.size.with_noun("event", "events")}, including"
  )

  // The latest are the most surprising, since the change had the longest time to reach them.
  for event in examples(untouched.reversed()) {
    annals.write_entry(edit page, study.b, event.question)
  }
}
