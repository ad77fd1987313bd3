// What it is to hold an office, and why a life that's the same in two versions has the same time in
// office in both. Only claims use this module.
part proofs/offices

import ./chronicle { Event, effect_on, last_word }
import ./facts { Fact, Post }
import ./historian/biographies { life_of }
import ./history { History }
import ./people { Person }
import ./questions { Question, Turn }
import ./rule { Rule }
import ./rulebook
import ./sense { Scene }

spec fn is_in_office(scene: Scene, person: Person, post: Post) -> Bool {
  scene.is_here(person) and scene.has(:post(post, person))
}

// Whether an event is about the person, or about an office that they held until then.
pub spec fn concerns(event: Event, person: Person, events: [Event]) -> Bool {
  before = Scene { events, turn: event.question.turn() }
  (event.question.subjects().has(person) and not event.is_nonevent) or any fact in event.effects {
    fact is :post(post, _) and is_in_office(before, person, post)
  }
}

// Someone who has the same life in two versions is in office at just the same moments in both.
pub proof fn same_life_same_tenure(a: History, b: History, person: Person, post: Post, turn: Turn) {
  claim if life_of(person, a.chronicle) == life_of(person, b.chronicle) {
    is_in_office(Scene { events: a.chronicle.events, turn }, person, post)
      == is_in_office(Scene { events: b.chronicle.events, turn }, person, post)
  }

  // In each version, reading the life alone gives the same answer as reading every event.
  life_tells_tenure(a, life_of(person, a.chronicle), a.chronicle.events.size, person, post, turn)
  life_tells_tenure(b, life_of(person, b.chronicle), b.chronicle.events.size, person, post, turn)
}
