import ./chronicle { Chronicle }
import ./samples {
  EventPick, altered, first_assay, meetings, near_misses, never_meet, one_sided_decrees, they_meet,
  with_failed_mine,
}

// Reads what was true just before a question straight from the events.
fn state_before(history: History, subject: Fact, question: Question) -> Fact {
  for _, event in reverse history.chronicle.events {
    if event.question.turn() >= question.turn() { continue }
    if event.effects.last_where(fact => fact.blank() == subject.blank()) is some(fact) {
      return fact
    }
  }

  subject.blank()
}

fn sets(history: History, question: Question, subject: Fact) -> Bool {
  history.chronicle.event(question) is some(event)
    and event.effects.any(fact => fact.blank() == subject.blank())
}

fn expect_sound(pair: Pair, link: Link) {
  expect link.cause.turn() < link.effect.turn()
  expect pair.a.chronicle.event(link.cause)?.outcome != pair.b.chronicle.event(link.cause)?.outcome
  expect sets(pair.a, link.cause, link.circumstance) or sets(pair.b, link.cause, link.circumstance)
  expect (state_before(pair.a, link.circumstance, link.effect) == link.circumstance)
    != (state_before(pair.b, link.circumstance, link.effect) == link.circumstance)
  expect favors(link, pair.a, pair.b) or favors(link, pair.b, pair.a)
}

// Whether the circumstance, as it was in this version, was needed for its outcome or raised the
// odds. Past a decree that only this version has, that's the outcome that luck would have brought.
fn favors(link: Link, history: History, other: History) -> Bool {
  is_own_decree = history.decrees.get(link.effect) != other.decrees.get(link.effect)
  choice = if is_own_decree { history.by_luck(link.effect) } else { history.choice(link.effect) }
  :outcome(at) = choice else return false
  rule = rulebook.rule_for(link.effect)
  outcome = rule.outcomes[at]
  is_true = state_before(history, link.circumstance, link.effect) == link.circumstance
  as_it_was = Condition { fact: link.circumstance, is_wanted: is_true }
  (rule.needs + outcome.needs).has(as_it_was)
    or outcome.sways.any(
      sway => sway.condition.fact == link.circumstance
        and sway.shift != 0
        and (sway.shift > 0) == (sway.condition == as_it_was)
    )
}

fn expect_all_explained(pair: Pair) {
  var unshared = List<Event>()
  for event in pair.a.chronicle.events + pair.b.chronicle.events {
    is_shared = pair.a.chronicle.events.has(event) and pair.b.chronicle.events.has(event)
    expect pair.goes_two_ways(event.question) != is_shared
    if not is_shared { unshared.push(event) }
  }

  expect Set.of(pair.differences())
    == Set.of(unshared.filter(event => not event.is_nonevent).map(event => event.question))

  for question in Set.of(unshared.map(event => event.question)) {
    chain = pair.trace(question)
    expect pair.a.decrees.get(chain.decree) != pair.b.decrees.get(chain.decree)

    // The rest of the chain is from the chain of an earlier difference, so it has been checked
    // already.
    if chain.links.first() is some(link) {
      expect link.effect == question
      expect_sound(pair, link)
      expect pair.trace(link.cause, explaining: Sequel {
        fact: link.circumstance,
        effect: question,
      }) == Chain { links: copy chain.links[1..], decree: chain.decree }
    } else {
      expect chain.decree == question
    }
  }
}

test "every difference between a version and its branch leads back to the decree" (
  seed: u64,
  first: EventPick,
  second: EventPick,
) {
  set_time_limit(240s)
  parent = altered(History.new(seed), first)
  expect_all_explained(Pair { a: parent, b: altered(parent, second) })
}

test "every difference between distant cousins leads back to a decree, though shared ones lapse" {
  set_time_limit(120s)
  seed: u16 = each(2, 3, 4, 8, 13, 16)
  var trunk = History.new(seed)
  for step in u16(0)..12 {
    trunk = altered(trunk, EventPick { event: seed + step * 5, choice: u8(step) })
  }

  left = altered(with_failed_mine(trunk), EventPick { event: seed, choice: 0 })
  right =
    altered(altered(trunk, EventPick { event: 1, choice: 1 }), EventPick { event: seed, choice: 0 })
  expect_all_explained(Pair { a: left, b: right })
  expect_all_explained(Pair { a: trunk, b: left })
}

test "past a decree that only changed how something happened, a chain is the one that luck's event has" (
  seed: u64,
  pick: EventPick,
) {
  set_time_limit(240s)
  sample = one_sided_decrees(seed, pick, :vary)
  for side in [sample.after_failure, sample.in_original] {
    plain = Pair { a: side.lacking.history, b: side.by_luck.history }
    pair = Pair { a: side.lacking.history, b: side.decreed.history }
    expect pair.trace(side.question) == plain.trace(side.question)
  }
}

test "decreeing what happened anyway changes no chain" (seed: u64, pick: EventPick) {
  set_time_limit(240s)
  original = History.new(seed)
  other = altered(original, pick)
  plain = Pair { a: original, b: other }
  differences = plain.differences()
  question = differences[differences.size / 2]
  insisted = original.branch(question, original.choice(question))
  pair = Pair { a: insisted, b: other }
  expect pair.differences() == differences
  for each in differences { expect pair.trace(each) == plain.trace(each) }
}

test "a later meeting is traced to the decree that the two never meet, or to why that lapsed" {
  sample = near_misses()
  other = each(sample.missed, sample.with_rival)
  later = meetings(other.history).first_where(meeting => meeting.matter == sample.meeting.matter)
    else panic("they meet later")

  pair = Pair { a: sample.apart.history, b: other.history }
  expect pair.is_parting(sample.meeting) and not pair.is_difference(sample.meeting)
  expect pair.trace(later).decree == other.origin?.question
  expect_all_explained(pair)
}

test "never meeting isn't blamed for a meeting that luck wouldn't have brought" {
  set_time_limit(120s)
  original = History.new(8)
  for meeting in meetings(original) {
    closing = Question { year: meeting.year, matter: :closing(:opera_house) }
    dark = original.branch(closing, :outcome(0))
    if dark.choice(meeting) != :nothing or not dark.alternatives(meeting).has(they_meet) {
      continue
    }

    chain = Pair { a: original, b: dark.branch(meeting, never_meet) }.trace(meeting)
    expect chain == Pair { a: original, b: dark }.trace(meeting) and chain.decree == closing
    return
  }

  panic("some couple only meet because there's an opera house")
}

test "undoing the century's last birth changes nothing else" {
  original = History.new(1)
  last = original.chronicle.events.last_where(event => event.question.matter is :birth(_, _))
    else panic("there are births")
  spared = original.branch(last.question, :nothing)
  expect Pair { a: original, b: spared }.differences() == [last.question]
}

test "the cause that's named is one that pushed the outcome the way it went" {
  var hard_times = Chronicle.new()
  effects: List<Fact> = [:mine(:thin), :price(:low), :aggrieved(true)]
  hard_times.record(Event {
    question: first_assay,
    outcome: 0,
    text: "",
    effects,
    prominence: :everyday,
  })

  outcome = Outcome {
    text: "",
    odds: 0,
    sways: [
      rule.sway(10, :price(:low)),
      rule.sway(-90, :aggrieved(true)),
      rule.sway(50, :mine(:thin)),
    ],
  }

  question = Question { year: 1900, matter: :assay }
  good_times = Chronicle.new()
  hard = Occasion { past: hard_times, question }
  good = Occasion { past: good_times, question }
  expect advantage(outcome, hard, good) == rule.when(:mine(:thin))
  expect advantage(outcome, good, hard) == rule.when(:aggrieved(true))
}
