// What holds of any sitting. The tests in sittings/ quote each command's answers in a few towns.
import ./luck
import ./samples { EventPick, PossibilityPick, decree_for, possibility_for }
import ./sittings/sitting { citations_in, unwrapped }

fn expect_tidy(answer: Str) {
  expect answer.is_empty() or answer.ends_with("\n\n")
  expect answer.lines().all(line => line.size <= 80 and not line.ends_with(" "))
}

fn expect_answerable_report(seed: u64, picks: [(u8, EventPick); 2]) {
  var session = Session.new(seed), report = ""
  for (parent, pick) in picks {
    version = copy session.shelf.versions[Int(parent) % session.shelf.versions.size]
    (question, choice) = decree_for(version.history, pick)
    number =
      (version.history.alternatives(question).find(choice) else panic("it's one of them")) + 1
    report = session.answer("decree {version.cite(question)} {number}")
  }

  expect_tidy(report)
  expect report.starts_with("The historian compares C with")
  for citation in Set.of(citations_in(report)) {
    answer = session.answer("why {citation}")
    expect_tidy(answer)
    expect answer.contains(citation)
    expect answer.contains("By decree:")
      or unwrapped(answer).ends_with("Nothing that bore on it was different.")
  }

  cast = session.shelf.versions[2].history.chronicle.cast()
  person = cast[luck.pick(seed, cast.size)]
  expect session.answer("person {person} {person.born}").starts_with("{person}, born {person.born}")
}

test "whatever is decreed, everything that the report cites can be asked about" (
  seed: u64,
  picks: [(u8, EventPick); 2],
) {
  set_time_limit(240s)
  expect_answerable_report(seed, picks)
}

test "decreeing what whatif names makes that very thing happen, after the same past" (
  seed: u64,
  pick: PossibilityPick,
) {
  set_time_limit(240s)
  var session = Session.new(seed)
  original = copy session.shelf.versions[0].history
  wish = possibility_for(original, pick)
  words = versions.wording(wish.question, :outcome(wish.outcome))
  listed = session.answer("whatif {wish.question.year} {words}")
  expect_tidy(listed)

  (name, some(rest)) = unwrapped(listed).cut(' ') else panic("it's listed")
  told = rest.cut_text(" [").0
  expect_tidy(session.answer("decree {name}"))

  events = session.shelf.versions[1].history.chronicle.events
  at = events.find_where(event => session.shelf.versions[1].history.is_decreed(event.question))
    else panic("the decree is an event")
  expect events[at].text == told and events[at].question.year == wish.question.year
  expect not original.chronicle.events.has(events[at])
  expect events[..at]
    == original.chronicle.events.filter(event => event.question.turn() < events[at].question.turn())
}

test "a report can be asked about when a mayor is elected sooner in one version, and then in both" {
  expect_answerable_report(10, [
    (0, EventPick { event: 0, choice: 0 }),
    (0, EventPick { event: 7, choice: 0 }),
  ])
}

table Word | text: Str {
  first    | "A"
  second   | "b"
  unknown  | "Q"
  decreed  | "B1878.1"
  replaced | "a1878.1"
  bare     | "1900.2"
  far      | "1969.999"
  possible | "b1900?20"
  query    | "1900?"
  dot      | "1."
  one      | "1"
  years    | "1900-1901"
  name     | "Rodda"
  accented | "é1900.é"
}

test "any line gets an answer in whole lines" (lines: [(Verb, List<Word>); 8], noise: Text) {
  set_time_limit(120s)
  var session = Session.new(8)
  _ = session.answer("decree A1878.1 1")
  for (verb, words) in lines {
    expect_tidy(
      session.answer("{verb.name} {words.first_items(3).map(word => word.text).join(" ")}")
    )
    expect_tidy(session.answer("{verb.name} {noise}"))
  }
}
