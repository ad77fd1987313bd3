// Walks back from a difference to its decree.
part of causes

// `cause` went two ways, so the circumstance differed when `effect` came up, and it went two ways.
pub data Link { effect: Question, circumstance: Fact, cause: Question }

// The links run backward in time, from the difference that was asked about to the decree.
pub data Chain { links: List<Link>, decree: Question }

// Follows a difference back to its decree. If it's only of interest for what came of it, pass that
// as `explaining`.
pub fn Pair.trace(self, question: Question, explaining: Sequel? = none) -> Chain {
  proved require @goes_two_ways(question)

  // Every difference has a chain.
  claim never panics
  claim terminates

  // The chain has no gaps, every link in it is real, and its last question went two ways.
  claim leads(result.links, question, result.decree)
  claim every link in result.links { @is_sound(link) }
  claim @goes_two_ways(result.decree)

  // A decree there is the whole reason for what follows, and the chain passes no other that is.
  claim @is_whole_reason_spec(result.decree, sequel_after(result.links, explaining))
  claim every at, link in result.links {
    not @is_whole_reason_spec(link.effect, sequel_after(result.links[..at], explaining))
  }

  var links = List<Link>(), effect = question, sequel = explaining
  while not @is_whole_reason(effect, sequel) {
    // The walk is always at a question that went two ways, with fewer events before it each time.
    invariant leads(links, question, effect) and @goes_two_ways(effect)
    invariant sequel == sequel_after(links, explaining)
    invariant every link in links { @is_sound(link) }
    decreases @events_before(effect.turn())

    condition = @turning_point(effect) else panic("the same circumstances meet the same luck")
    cause = @cause_of(condition.fact, effect.turn())
    links.push(Link { effect, circumstance: condition.fact, cause })
    proof @fewer_events_before(cause, effect.turn())
    sequel = Sequel { fact: condition.fact, effect }
    effect = cause
  }

  Chain { links, decree: effect }
}
