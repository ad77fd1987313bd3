// Finds where two versions differ, and why.
//
// Luck is shared, so a question can only go two ways if a decree says so, or if a fact in its rule
// differs. A fact can only differ if an earlier question went two ways. Following those two steps
// back has to end at a decree. If that decree only changed how something happened, then luck would
// have sent the question two ways too, so the walk can go on.
//
// Start with causes/differences.stet, which says what a difference is, and then `trace` in
// causes/chains.stet. Each step of that walk asks the other parts whether a decree ends it, which
// circumstance to name, and which event that dates from.
part causes/differences, causes/decrees, causes/circumstances, causes/dating, causes/chains
part causes/specs, proofs/causes

import ./agenda
import ./chronicle { Event, Setting, last_word }
import ./facts { Fact }
import ./history { History, choice_in, seen_in }
import ./luck
import ./meaning
import ./questions { Question, Turn }
import ./rule { Choice, Condition, Occasion, Outcome, Rule }
import ./rulebook

// Two versions of the same town.
pub data Pair { a: read History, b: read History } where a.seed == b.seed

pub type Side = a | b

fn Pair.version_on(self, side: Side) -> read History {
  if side == :a { @a } else { @b }
}

fn Pair.version_opposite(self, side: Side) -> read History {
  if side == :a { @b } else { @a }
}
