// Why a nonevent takes a decree, and why two people whom it keeps apart stay so.
part of history

// What's left to luck is just as a reader sees it.
pub proof fn luck_is_seen(history: History, question: Question) {
  spec events = history.chronicle.events
  claim history.obeys(question) or seen_in(events, question) == choice_in(events, question)

  went_by_rule(history, question)
}
