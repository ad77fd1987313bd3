// The rules of courtship, marriage and children.
import ../luck { certain }
import ../names
import ../people { Child, Person, Year, adult_age }
import ../rule { Outcome, Rule, born, here, never_arises, sway, unless, when }

const meeting_places: List<Text> = [
  "at a dance",
  "at a wake",
  "at the Fourth of July picnic",
  "over a runaway mule",
  "in the line at the post office",
  "sheltering from a hailstorm",
  "at choir practice",
  "on the frozen pond",
  "in a quarrel about a fence",
]

pub fn meeting(woman: Person, man: Person, year: Year) -> Rule {
  if not people.could_court(woman, man, year) { return never_arises() }

  place = meeting_places[woman.whim(year, meeting_places.size)]
  Rule {
    needs: [
      here(woman),
      here(man),
      unless(:met(woman, man, true)),
      when(:bond(woman, :single)),
      when(:bond(man, :single)),
      unless(:kept_apart(woman, man, true)),
    ],
    outcomes: [
      Outcome {
        text: "{woman} meets {man} {place}.",
        odds: if names.homeland(woman.family) == names.homeland(man.family) { 110 } else { 55 },
        sways: [sway(25, :stands(:opera_house, true))],
        effects: [
          :met(woman, man, true),
          :bond(woman, :courting(man)),
          :bond(man, :courting(woman)),
        ],
      },
      Outcome {
        text: "{woman} and {man} never meet.",
        odds: 0,
        effects: [:kept_apart(woman, man, true)],
        is_nonevent: true,
      },
    ],
    otherwise: "{woman} and {man} miss each other by a minute.",
  }
}

pub fn wedding(bride: Person, groom: Person) -> Rule {
  if not bride.is_woman() { return never_arises() }

  Rule {
    needs: [here(bride), here(groom), when(:bond(bride, :courting(groom)))],
    outcomes: [
      Outcome {
        text: "{bride} marries {groom}.",
        odds: 600,
        sways: [
          sway(-250, :trade(groom, :idle)),
          sway(-200, :means(groom, :poor)),
          sway(250, :means(groom, :rich)),
        ],
        effects: [:bond(bride, :married(groom)), :bond(groom, :married(bride))],
        prominence: :notable,
      },
      Outcome {
        text: "{bride} and {groom} break off their courtship.",
        odds: 300,
        effects: [:bond(bride, :single), :bond(groom, :single)],
      },
    ],
    otherwise: "{bride} and {groom} put off the question for a year.",
  }
}

pub fn birth(mother: Person, father: Person, year: Year) -> Rule {
  if not mother.is_woman() or not adult_age <= mother.age(year) <= 41 { return never_arises() }

  child = people.child_of(mother, father, year)
  Rule {
    needs: [
      here(mother),
      here(father),
      when(:met(mother, father, true)),
      when(:bond(mother, :married(father))),
      when(:presence(child, :unknown)),
    ],
    outcomes: [
      Outcome {
        text: "{child} is born to {mother} and {father}.",
        odds: if mother.age(year) < 34 { 230 } else { 130 },
        sways: [sway(-80, :means(father, :poor)), sway(-50, :trade(father, :idle))],
        effects: [:presence(child, :here), :born(Child { mother, father, born: year }, true)],
      },
    ],
    otherwise: "No child is born to {mother} and {father} this year.",
  }
}

// What becomes of a person whose spouse or sweetheart has died or gone.
pub fn parting(person: Person, partner: Person) -> Rule {
  is_married = when(:bond(person, :married(partner)))
  is_courting = when(:bond(person, :courting(partner)))
  has_gone = when(:presence(partner, :gone))
  has_died = when(:presence(partner, :dead))
  Rule {
    needs: [here(person), unless(:presence(partner, :here))],
    outcomes: [
      Outcome {
        text: "{person} leaves town with {partner}.",
        odds: 900,
        needs: [has_gone, is_married],
        effects: [:presence(person, :gone)],
      },
      Outcome {
        text: "{person} will not leave with {partner}, and the marriage ends.",
        odds: certain,
        needs: [has_gone, is_married],
        effects: [:bond(person, :single), :bond(partner, :single)],
      },
      Outcome {
        text: "{person} runs off after {partner}.",
        odds: 300,
        needs: [has_gone, is_courting],
        effects: [:presence(person, :gone)],
      },
      Outcome {
        text: "{person} waits for a letter from {partner}, and none comes.",
        odds: certain,
        needs: [has_gone, is_courting],
        effects: [:bond(person, :single), :bond(partner, :single)],
      },
      Outcome {
        text: "{person} buries {person.their()} {spouse_word(partner)}, {partner}.",
        odds: certain,
        needs: [has_died, is_married],
        effects: [:bond(person, :single)],
      },
      Outcome {
        text: "{person} mourns {person.their()} sweetheart, {partner}.",
        odds: certain,
        needs: [has_died, is_courting],
        effects: [:bond(person, :single)],
      },
    ],
  }
}

fn spouse_word(spouse: Person) -> Str {
  if spouse.is_woman() { "wife" } else { "husband" }
}

// A child with no parent left in town goes to one who's living elsewhere, and to the mother if both
// are, however long ago she left. An orphan is raised in the town.
pub fn uprooting(child: Child, year: Year) -> Rule {
  person = child.person()
  if person.age(year) >= adult_age { return never_arises() }

  Rule {
    needs: [
      here(person),
      born(child),
      unless(:presence(child.mother, :here)),
      unless(:presence(child.father, :here)),
    ],
    outcomes: [taken_away(person, child.mother), taken_away(person, child.father)],
    otherwise: "{person} is left with neighbors for another year.",
  }
}

fn taken_away(child: Person, parent: Person) -> Outcome {
  Outcome {
    text: "{child} is taken away by {child.their()} {if parent.is_woman() { "mother" } else { "father" }}, {parent}.",
    odds: certain,
    needs: [when(:presence(parent, :gone))],
    effects: [:presence(child, :gone)],
  }
}
