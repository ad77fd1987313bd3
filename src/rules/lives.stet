// The rules by which people come to the town, leave it and die.
import ../facts { Fact, Trade }
import ../luck { certain }
import ../names
import ../people { Person, Year, adult_age, first_year }
import ../rule { Outcome, Rule, Sway, here, never_arises, sway, unless, when }

pub fn arrival(person: Person, year: Year) -> Rule {
  trade = travelers_trade(person, year)
  calling = if trade == :idle { "" } else { " {trade.title}," }
  Rule {
    needs: if trade == :miner { [unless(:mine(:closed))] } else { [] },
    outcomes: [
      Outcome {
        text: "{person} comes from {names.homeland(person.family)},{calling} aged {person.age(year)}.",
        odds: if year == first_year { certain } else { 330 },
        sways: if trade == :farmer {
          [sway(400, :stands(:ditch, true))]
        } else {
          [
            sway(300, :mine(:booming)),
            sway(-120, :mine(:thin)),
            sway(-220, :mine(:closed)),
            sway(120, :stands(:railroad, true)),
            sway(150, :stands(:museum, true)),
          ]
        },
        effects: [
          :presence(person, :here),
          :trade(person, trade),
          :mark(person, :schooled, person.nature() == :bookish),
        ],
      },
    ],
    otherwise: "{person} never comes to the town.",
  }
}

fn travelers_trade(person: Person, year: Year) -> Trade {
  match (person.is_woman(), person.whim(year, 8)) {
    (_, 0) => :shopkeeper
    (true, 1) => :dressmaker
    (true, _) => :idle
    (false, 1 | 2) => :farmer
    (false, _) => :miner
  }
}

const destinations: List<Text> = [
  "Butte", "San Francisco", "Detroit", "the Klondike", "Chicago", "Bisbee", "Seattle", "Denver",
]

pub fn departure(person: Person, year: Year) -> Rule {
  age = person.age(year)
  if not adult_age <= age <= 60 { return never_arises() }

  restlessness: i16 = if age < 32 and person.nature() == :bold { 10 } else { 0 }
  Rule {
    needs: [here(person)],
    outcomes: [
      Outcome {
        text: "{person} leaves for {destinations[person.whim(year, destinations.size)]}.",
        odds: 4 + restlessness,
        sways: [
          sway(-6, :mine(:booming)),
          sway(4, :mine(:thin)),
          sway(10, :mine(:closed)),
          sway(if person.is_woman() { 0 } else { 30 }, :trade(person, :idle)),
          sway(20, :means(person, :poor)),
          sway(8, :mark(person, :schooled, true)),
          sway(-15, :mark(person, :admired, true)),
          sway(-8, :stands(:ditch, true)),
          sway(-15, :trade(person, :farmer)),
          sway(-15, :means(person, :rich)),
        ],
        effects: [:presence(person, :gone)],
      },
    ],
    otherwise: "{person} thinks of leaving, and stays.",
  }
}

pub fn death(person: Person, year: Year) -> Rule {
  age = person.age(year)
  Rule {
    needs: [here(person)],
    outcomes: [
      dies(person, year, "of miner's lung", i16(age - 38), needs: [:trade(person, :miner)]),
      dies(
        person,
        year,
        if age < 70 { "of an illness" } else { "of old age" },
        mortality(age),
        sways: [
          sway(8, :means(person, :poor)),
          sway(-mortality(age) / 4, :stands(:hospital, true)),
        ],
      ),
    ],
    otherwise: "{person} comes close to death, and lives.",
  }
}

fn dies(
  person: Person,
  year: Year,
  how: Str,
  odds: i16,
  needs: [Fact] = [],
  take sways: List<Sway> = [],
) -> Outcome {
  Outcome {
    text: "{person} dies {how}, aged {person.age(year)}.",
    odds,
    needs: needs.map(fact => when(fact)),
    sways,
    effects: [:presence(person, :dead)],
  }
}

table mortality(age: Int) -> i16 {
  0..=2   => 20
  3..=49  => 3
  50..=59 => 12
  60..=69 => 30
  70..=79 => 85
  80..=94 => 220
  else    => certain
}
