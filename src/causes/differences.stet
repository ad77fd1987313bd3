// Finds where two versions differ.
part of causes

pub fn Pair.differs_on(self, question: Question) -> Bool {
  @a.choice(question) != @b.choice(question)
}

// Whether something happened in one version that didn't in the other. If a question went two ways
// and this is false, then two people are kept apart from there on in just one of them.
pub fn Pair.differs_in_event(self, question: Question) -> Bool {
  @a.seen(question) != @b.seen(question)
}

// Whether a reader would say that the versions differ here. Keeping two people apart, where they
// didn't meet anyway, only matters if they meet later in the other version.
pub fn Pair.matters(self, question: Question) -> Bool {
  @differs_in_event(question)
    or (@differs_on(question)
      and [@a, @b].any(
        version => version.chronicle.events.any(
          later => later.question.matter == question.matter
            and later.question.year > question.year
            and not later.is_nonevent
        )
      ))
}

// Returns every question that went two ways, in order of time.
pub fn Pair.differences(self) -> List<Question> {
  claim every question: Question { result.has(question) == @differs_on(question) }

  in_a = @a.chronicle.events.map(event => event.question)
  in_b = @b.chronicle.events.map(event => event.question)
  differing = (in_a + in_b).filter(question => @differs_on(question))
  Set.of(differing).keys().sorted_by(question => question.turn())
}
