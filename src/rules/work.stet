// The rules of trades and fortunes.
import ../facts { Trade }
import ../luck { certain }
import ../people { Child, Person, Year, adult_age }
import ../rule { Condition, Outcome, Rule, Sway, born, here, never_arises, sway, unless, when }

pub fn calling(person: Person, year: Year) -> Rule {
  if not adult_age <= person.age(year) <= 60 { return never_arises() }

  shop = takes_up(person, :shopkeeper, "opens a shop on Main Street", 30, sways: [
    sway(50, :mine(:booming)),
    sway(-30, :mine(:closed)),
    sway(40, :stands(:museum, true)),
    sway(40, :mark(person, :schooled, true)),
    sway(150, :means(person, :rich)),
  ])
  farm = takes_up(person, :farmer, "takes up a farm in the valley", 40, sways: [
    sway(80, :mine(:closed)),
    sway(250, :stands(:ditch, true)),
  ])
  Rule {
    needs: [here(person), when(:trade(person, :idle))],
    outcomes: if person.is_woman() {
      [dressmaking(person), shop]
    } else {
      [mining(person), shop, farm]
    },
    otherwise: "{person} looks for work, and finds none.",
  }
}

fn mining(man: Person) -> Outcome {
  takes_up(
    man,
    :miner,
    "goes down the mine",
    450,
    needs: [unless(:mine(:closed)), unless(:mark(man, :blacklisted, true))],
    sways: [
      sway(350, :mine(:booming)),
      sway(-320, :mine(:thin)),
      sway(-250, :mark(man, :schooled, true)),
      sway(-900, :means(man, :rich)),
    ],
  )
}

fn dressmaking(woman: Person) -> Outcome {
  takes_up(
    woman,
    :dressmaker,
    "sets up as a dressmaker",
    40,
    needs: [when(:bond(woman, :single))],
    sways: [sway(150, :means(woman, :poor))],
  )
}

fn takes_up(
  person: Person,
  trade: Trade,
  words: Str,
  odds: i16,
  take needs: List<Condition> = [],
  take sways: List<Sway> = [],
) -> Outcome {
  Outcome { text: "{person} {words}.", odds, needs, sways, effects: [:trade(person, trade)] }
}

pub fn layoff(person: Person, year: Year) -> Rule {
  if person.age(year) < adult_age { return never_arises() }

  is_miner = when(:trade(person, :miner))
  Rule {
    needs: [here(person), unless(:trade(person, :idle))],
    outcomes: [
      takes_up(person, :idle, "is thrown out of work with the mine shut", certain, needs: [
        is_miner,
        when(:mine(:closed)),
      ]),
      takes_up(person, :idle, "is laid off from the mine", -30, needs: [is_miner], sways: [
        sway(50, :mine(:thin)),
        sway(35, :price(:low)),
      ]),
      takes_up(
        person,
        :idle,
        "boards up {person.their()} shop",
        0,
        needs: [when(:trade(person, :shopkeeper))],
        sways: [sway(70, :mine(:closed)), sway(100, :means(person, :poor))],
      ),
    ],
    otherwise: "{person} hangs on to {person.their()} living for another year.",
  }
}

const ventures: List<Text> = [
  "in copper shares", "in town lots", "in timber", "hauling freight", "lending money", "in cattle",
]

pub fn fortune(person: Person, year: Year) -> Rule {
  if not 24 <= person.age(year) <= 75 { return never_arises() }

  Rule {
    needs: [here(person)],
    outcomes: [
      Outcome {
        text: "{person} makes a fortune {ventures[person.whim(year, ventures.size)]}.",
        odds: if person.nature() == :bold { -6 } else { -14 },
        needs: [when(:means(person, :modest))],
        sways: [
          sway(20, :trade(person, :shopkeeper)),
          sway(9, :mine(:booming)),
          sway(5, :price(:high)),
          sway(4, :stands(:railroad, true)),
          sway(-10, :mine(:closed)),
        ],
        effects: [:means(person, :rich)],
        prominence: :notable,
      },
      Outcome {
        text: "{person} loses {person.their()} fortune.",
        odds: 5,
        needs: [when(:means(person, :rich))],
        sways: [
          sway(45, :price(:low)),
          sway(50, :mine(:closed)),
          sway(200, :struck(:fire, year, true)),
        ],
        effects: [:means(person, :poor)],
        prominence: :notable,
      },
      Outcome {
        text: "{person} falls into poverty.",
        odds: -40,
        needs: [when(:means(person, :modest)), when(:trade(person, :idle))],
        sways: [
          sway(50, :mine(:closed)),
          sway(if person.is_woman() { 45 } else { 120 }, :bond(person, :single)),
        ],
        effects: [:means(person, :poor)],
      },
      Outcome {
        text: "{person} pays off {person.their()} debts.",
        odds: 180,
        needs: [when(:means(person, :poor)), unless(:trade(person, :idle))],
        effects: [:means(person, :modest)],
      },
    ],
    otherwise: "{person} ends the year no richer and no poorer.",
  }
}

// The eldest child in town has the first chance, and a fortune can be inherited only once.
pub fn inheritance(child: Child, year: Year) -> Rule {
  heir = child.person()
  if heir.age(year) < adult_age { return never_arises() }

  Rule {
    needs: [here(heir), born(child), unless(:means(heir, :rich))],
    outcomes: [inherits(heir, child.father), inherits(heir, child.mother)],
    otherwise: "{heir} inherits nothing this year.",
  }
}

fn inherits(heir: Person, parent: Person) -> Outcome {
  Outcome {
    text: "{heir} inherits the fortune of {parent}.",
    odds: 700,
    needs: [when(:means(parent, :rich)), when(:presence(parent, :dead))],
    effects: [:means(heir, :rich), :means(parent, :modest)],
    prominence: :notable,
  }
}
