// A slow, plain way to run a century. It starts in 1870 whatever was decreed, asks about everyone
// whether or not they're in town, and keeps only the present state. It shares the rules and the
// dice with the program, but not the agenda, the chronicle, the settling or the branching. It keeps
// its own list of those who are never to meet.
import ./facts { Building, Calamity, Fact, Post }
import ./history { History, Possibility }
import ./luck
import ./people { Year }
import ./questions { Matter, Question }
import ./rule { Choice, Condition, Rule }
import ./rulebook
import ./samples {
  PossibilityPick, EventPick, altered, decree_for, meetings, never_meet, possibility_for,
}

type Town { state: Map<Fact, Fact> = Map() }

fn Town.meets(self, conditions: [Condition]) -> Bool {
  conditions.all(
    each => ((@state.get(each.fact.blank()) else each.fact.blank()) == each.fact) == each.is_wanted
  )
}

fn Town.decide(self, rule: Rule, dice: u64, decree: Choice?) -> Size? {
  if not @meets(rule.needs) { return none }
  if decree == :nothing and rule.otherwise is not none { return none }
  if decree is some(:outcome(at)) and @meets(rule.outcomes[at].needs) { return at }

  for at, outcome in rule.outcomes {
    var odds = Int(outcome.odds)
    for sway in outcome.sways {
      if @meets([sway.condition]) { odds += sway.shift }
    }

    if @meets(outcome.needs) and luck.roll(dice, at) < odds { return at }
  }

  none
}

// `history` only supplies the people to ask about, who include the dead and the unborn.
fn every_matter(history: History, year: Year) -> List<Matter> {
  cast = history.chronicle.cast()
  var matters: List<Matter> = [:market, :assay]
  for kind in Calamity.all { matters.push(:calamity(kind)) }
  for building in Building.all { matters.extend([:blaze(building), :closing(building)]) }
  for person in people.travelers(history.seed, year) { matters.push(:arrival(person)) }
  for child in history.chronicle.children() {
    if child.born <= year {
      matters.extend([:uprooting(child), :inheritance(child), :schooling(child)])
    }
  }

  for person in cast {
    if person.born > year { continue }
    matters.extend([:prospect(person), :strike(person), :death(person), :departure(person)])
    matters.extend([:candidacy(person), :layoff(person), :calling(person), :fortune(person)])
    for building in Building.all { matters.push(:founding(building, person)) }
    for post in Post.all {
      matters.extend([:vacancy(post, person), :appointment(post, person)])
    }

    for other in cast {
      if people.could_court(person, other, year) { matters.push(:meeting(person, other)) }
    }
  }

  for event in history.chronicle.events {
    :meeting(woman, man) = event.question.matter else continue
    matters.extend([
      :parting(woman, man),
      :parting(man, woman),
      :wedding(woman, man),
      :wedding(man, woman),
      :birth(woman, man),
      :birth(man, woman),
    ])
  }

  matters
}

data Run { happened: List<(Question, Size)> = [], missed: List<Possibility> = [] }

fn plain_run(history: History) -> Run {
  var town = Town {}, run = Run {}, ruled_out = Set<Matter>()
  for year in 1870..=1969 {
    asked = every_matter(history, year).map(matter => Question { year, matter })
    for question in asked.sorted_by(question => question.turn()) {
      if ruled_out.has(question.matter) { continue }

      rule = rulebook.rule_for(question)
      decided = town.decide(rule, question.dice(history.seed), history.decrees.get(question))
      for at, outcome in rule.outcomes {
        if outcome.text.ends_with("never meet.") { continue }
        if decided != at and town.meets(rule.needs) and town.meets(outcome.needs) {
          run.missed.push(Possibility { question, outcome: at })
        }
      }

      at = decided else continue
      if rule.outcomes[at].text.ends_with("never meet.") {
        ruled_out.add(question.matter)
      } else {
        for fact in rule.outcomes[at].effects { town.state[fact.blank()] = fact }
      }

      run.happened.push((question, at))
    }
  }

  run
}

fn expect_as_plain_run(history: History) {
  run = plain_run(history)
  expect history.chronicle.events.map(event => (event.question, event.outcome)) == run.happened
  for year in 1870..=1969 {
    expect history.possibilities(year) == run.missed.filter(missed => missed.question.year == year)
  }
}

test "a version and its possibilities are what a plain run from 1870 gives with the same decrees" {
  set_time_limit(120s)
  seed: u16 = each(2, 3, 4, 8, 13, 16)
  var history = History.new(seed)
  for step in u16(0)..6 {
    history = altered(history, EventPick { event: seed * 101 + step * 7, choice: u8(step) })
  }

  expect_as_plain_run(history)
}

test "a plain run agrees with a version in which possibilities are decreed" {
  set_time_limit(120s)
  seed: u8 = each(1, 5, 8)
  var history = History.new(seed)
  for step in u8(0)..12 {
    possibility =
      possibility_for(history, PossibilityPick { year: seed + step, kind: step, possibility: seed })
    history = history.branch(possibility.question, :outcome(possibility.outcome))
  }

  expect_as_plain_run(history)
}

test "a plain run agrees with a version that keeps couples apart, where such decrees may lapse" {
  set_time_limit(120s)
  var history = History.new(each(2, 8))
  for at, meeting in reverse meetings(history) {
    if at % 4 == 0 { history = history.branch(meeting, never_meet) }
  }

  expect_as_plain_run(history)
}

test "a decree happens, leaves the past alone, and can be taken back" (
  seed: u64,
  first: EventPick,
  second: EventPick,
) {
  set_time_limit(120s)
  parent = altered(History.new(seed), first)
  (question, choice) = decree_for(parent, second)
  child = parent.branch(question, choice)
  expect child.choice(question) == choice and parent.choice(question) != choice

  earlier = parent.chronicle.events.find_where(event => event.question == question)
    else panic("it happened")
  expect child.chronicle.events[..earlier] == parent.chronicle.events[..earlier]
  expect child.chronicle.events[earlier..].all(event => event.question.turn() >= question.turn())
  expect child.branch(question, parent.choice(question)).chronicle.events == parent.chronicle.events
}
