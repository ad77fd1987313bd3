// What the fact checker would say of a life. It goes by the kinds of events and by their words,
// where the historian goes by the facts that they set.
import ../chronicle { Event }
import ../facts { Trade }
import ../people { Person }
import ../questions { Question }
import ./checker { Book }

// `entrance` is how the person appears in some version.
pub fn summary(book: Book, person: Person, entrance: Question) -> Text {
  life = book.life_of(person)
  if life.is_empty() { return reason_for_absence(book, entrance) }

  var parts = List<Text>(), children = 0, ending: Text = "still there in 1969"
  for event in life {
    year = event.question.year
    match event.question.matter {
      :arrival(_) => parts.push("Came in {year}")
      :birth(mother, father) if person == mother or person == father => children += 1
      :birth(_, _) => parts.push("Born in {year}")
      :death(_) => ending = "died in {year}, aged {year - person.born}"
      else => if is_an_ending(event) { ending = "left in {year}" }
    }

    if achievement(person, event) is some(part) { parts.push_unique(part) }
  }

  if children > 0 {
    parts.push(if children == 1 { "1 child" } else { "{children} children" })
  }

  "{parts.join("; ")}; {ending}."
}

// Whether someone dies or leaves in this event.
pub fn is_an_ending(event: Event) -> Bool {
  event.question.matter is :death(_) | :departure(_) | :uprooting(_) or is_following(event)
}

fn is_following(event: Event) -> Bool {
  event.text.contains("leaves town with") or event.text.contains("runs off after")
}

table Livelihood | words: Str                | title: Str {
  mining         | "goes down the mine"      | "a miner"
  farming        | "takes up a farm"         | "a farmer"
  trading        | "opens a shop"            | "a shopkeeper"
  sewing         | "sets up as a dressmaker" | "a dressmaker"
}

fn achievement(person: Person, event: Event) -> Text? {
  text = event.text
  year = event.question.year
  match event.question.matter {
    :arrival(_) => "{(try Trade.all.first_where(trade => text.contains(trade.title))).title}"
    :calling(_) => "{(try Livelihood.all.first_where(each => text.contains(each.words))).title}"
    :appointment(post, _) => "a {post.name}"
    :wedding(bride, groom) if text.contains("marries") =>
      "married {if person == bride { groom } else { bride }}"
    :prospect(_) | :inheritance(_) => "grew rich"
    :fortune(_) if text.contains("makes a fortune") => "grew rich"
    :fortune(_) if not text.contains("pays off") => "knew poverty"
    :candidacy(winner) if winner == person => "mayor in {year}"
    :candidacy(_) => "voted out in {year}"
    :founding(building, _) => "founded {building.the}"
    :strike(_) => "led the strike of {year}"
    else => none
  }
}

pub fn reason_for_absence(book: Book, entrance: Question) -> Text {
  :birth(mother, father) = entrance.matter else return "Never comes to the town."
  var words: Text = "never meet"
  for question, event in book.events {
    is_in_time = question.turn() < entrance.turn()
    if question.matter == :meeting(mother, father) and not is_in_time { words = "meet too late" }
    if not is_in_time { continue }

    if question.matter == :meeting(mother, father) {
      words = "meet, but have not married by the start of {entrance.year}"
    } else if question.matter == :wedding(mother, father) and event.text.contains("marries") {
      words = "marry, but have no child in {entrance.year}"
    } else if question.matter == :wedding(mother, father)
        or (question.matter == :parting(mother, father) and not is_following(event))
        or (question.matter == :parting(father, mother) and not is_following(event))
        or (words != "never meet"
          and (question.matter == :death(mother) or question.matter == :death(father))) {
      // It takes an event that parts them.
      words = "meet, but are not together in {entrance.year}"
    }
  }

  "Never born: {mother} and {father} {words}."
}
