// Why the agenda leaves out nothing that could happen.
part of agenda

// Which part of the agenda a matter belongs to.
spec type Concern = town | person(Person) | child(Child) | traveler

spec fn concern_of(matter: Matter) -> Concern {
  match matter {
    :market | :assay | :calamity(_) | :blaze(_) | :closing(_) | :vacancy(_, _) => :town
    :prospect(person) | :strike(person) | :death(person) | :departure(person) => :person(person)
    :candidacy(person) | :layoff(person) | :calling(person) | :fortune(person) => :person(person)
    :founding(_, person) | :appointment(_, person) | :parting(person, _) => :person(person)
    :birth(woman, _) | :wedding(woman, _) | :meeting(woman, _) => :person(woman)
    :uprooting(child) | :inheritance(child) | :schooling(child) => :child(child)
    :arrival(_) => :traveler
  }
}

spec fn is_due(matter: Matter, events: [Event], year: Year) -> Bool {
  has_its_people(Question { year, matter }, events, start_of(year))
}

spec fn was_born(child: Child, events: [Event]) -> Bool {
  any event in events {
    event.question == Question { year: child.born, matter: :birth(child.mother, child.father) }
  }
}

pub spec fn needs_its_people(question: Question, rule: Rule) -> Bool {
  opaque
  every events: [Event] {
    every at: Size {
      not meaning.is_possible(rule, :outcome(at), events, question.turn())
        or has_its_people(question, events, question.turn())
    }
  }
}

// No rule lets anything happen without them.
pub proof fn rules_need_their_people(question: Question, at: Size, events: [Event]) {
  claim if rulebook.rule_for(question) returns rule {
    if meaning.is_possible(rule, :outcome(at), events, question.turn()) {
      has_its_people(question, events, question.turn())
    }
  }
}

// Whoever is there for a question was there as its year began.
pub proof fn people_were_there_all_year(question: Question, events: [Event]) {
  require keeps_to_occasions(events), has_its_people(question, events, question.turn())
  claim has_its_people(question, events, start_of(question.year))

  match question.matter {
    :market | :assay | :calamity(_) | :blaze(_) | :closing(_) | :arrival(_) => {}
    :vacancy(post, holder) => was_true_all_year(:post(post, holder), question, events)
    :prospect(person)
      | :strike(person)
      | :death(person)
      | :departure(person)
      | :candidacy(person)
      | :layoff(person)
      | :calling(person)
      | :fortune(person)
      | :founding(_, person)
      | :appointment(_, person) => was_true_all_year(:presence(person, :here), question, events)
    :uprooting(child) | :inheritance(child) | :schooling(child) => {
      was_true_all_year(:presence(child.person(), :here), question, events)
      was_true_all_year(:born(child, true), question, events)
    }
    :parting(person, partner) | :birth(person, partner) | :wedding(person, partner) => {
      was_true_all_year(:presence(person, :here), question, events)
      was_true_all_year(:bond(person, :courting(partner)), question, events)
      was_true_all_year(:bond(person, :married(partner)), question, events)
    }
    :meeting(woman, man) => {
      was_true_all_year(:presence(woman, :here), question, events)
      was_true_all_year(:presence(man, :here), question, events)
    }
  }
}

// Whether a fact can't be brought about earlier in the year than the question, because the first
// kind of matter that could do that has a later stage.
spec fn is_too_soon_for(fact: Fact, question: Question) -> Bool {
  match fact {
    :post(_, some(holder)) => is_staged_before(question, :candidacy(holder))
    :presence(person, :here) => is_staged_before(question, :birth(person, person))
      or (is_staged_before(question, :arrival(person)) and person.born < question.year)
    :born(child, true) => is_staged_before(question, :birth(child.mother, child.father))
    :bond(person, :married(spouse)) => is_staged_before(question, :wedding(person, spouse))
    :bond(person, :courting(other)) => is_staged_before(question, :meeting(person, other))
    else => false
  }
}

// Only the matter's kind decides its stage, so it makes no difference whom it names.
spec fn is_staged_before(question: Question, matter: Matter) -> Bool {
  question.turn().stage < Question { year: question.year, matter }.turn().stage
}

proof fn was_true_all_year(fact: Fact, question: Question, events: [Event]) {
  require keeps_to_occasions(events)
  claim if is_true(fact, events, question.turn()) and is_too_soon_for(fact, question) {
    is_true(fact, events, start_of(question.year))
  }

  claim if is_true(fact, events, question.turn()) and fact is :bond(person, :courting(_)) {
    person.born < question.year
  }

  chronicle.last_word_was_last_earlier(
    events,
    fact.blank(),
    start_of(question.year),
    question.turn(),
  )
  if last_word(events, fact.blank(), question.turn()) is some(setting) {
    prove rulebook.may_bring_about(setting.question, setting.fact)
  }
}
