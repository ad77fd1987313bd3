// Histories for tests to look at.
import ./history { History }
import ./questions { Question }
import ./rule { Choice }

// A generated decree: it picks any event, and any other way that it could have gone.
pub data Whim { event: u16, choice: u8 }

pub fn decree_for(history: History, whim: Whim) -> (Question, Choice) {
  events = history.chronicle.events
  for step in 0..events.size {
    // Generated numbers are mostly small, so they're spread over the century.
    question = events[(Int(whim.event) * 37 + step) % events.size].question
    choices = history.alternatives(question)
    if not choices.is_empty() { return (question, choices[Int(whim.choice) % choices.size]) }
  }

  panic("some event could have gone another way")
}

pub fn altered(history: History, whim: Whim) -> History {
  (question, choice) = decree_for(history, whim)
  history.branch(question, choice)
}
