// The rules by which people come to the town, leave it and die.
import ../facts { Fact, Trade }
import ../luck { certain }
import ../names
import ../people { Person, Year, adult_age, first_year }
import ../rule { Outcome, Rule, Sway, here, never_arises, sway, sway_unless, unless, when }

pub fn arrival(person: Person, year: Year) -> Rule {
  trade = travelers_trade(person, year)
  calling = if trade == :idle { "" } else { " {trade.title}," }
  is_new = when(:presence(person, :unknown))
  Rule {
    needs: if trade == :miner { [is_new, unless(:mine(:closed))] } else { [is_new] },
    outcomes: [
      Outcome {
        text: "{person} comes from {names.homeland(person.family)},{calling} aged {person.age(year)}.",
        odds: if year == first_year { certain } else { 330 },
        sways: if trade == :farmer {
          [sway(-100, :mine(:closed)), sway(400, :stands(:ditch, true))]
        } else {
          [
            sway(300, :mine(:booming)),
            sway(-120, :mine(:thin)),
            sway(-220, :mine(:closed)),
            sway(120, :stands(:railroad, true)),
            sway(150, :stands(:museum, true)),
          ]
        },
        effects: [
          :presence(person, :here),
          :trade(person, trade),
          :mark(person, :schooled, person.nature() == :bookish),
        ],
      },
    ],
    otherwise: "{person} never comes to the town.",
  }
}

fn travelers_trade(person: Person, year: Year) -> Trade {
  match (person.is_woman(), person.whim(year, 8)) {
    (_, 0) => :shopkeeper
    (true, 1) => :dressmaker
    (true, _) => :idle
    (false, 1 | 2) => :farmer
    (false, _) => :miner
  }
}

const destinations: List<Text> = [
  "Butte", "San Francisco", "Detroit", "the Klondike", "Chicago", "Bisbee", "Seattle", "Denver",
]

pub fn departure(person: Person, year: Year) -> Rule {
  age = person.age(year)
  if not adult_age <= age <= 60 { return never_arises() }

  restlessness: i16 = if age < 32 and person.nature() == :bold { 10 } else { 0 }
  Rule {
    needs: [here(person)],
    outcomes: [
      Outcome {
        text: "{person} leaves for {destinations[person.whim(year, destinations.size)]}.",
        odds: 4 + restlessness,
        sways: [
          sway(-6, :mine(:booming)),
          sway(4, :mine(:thin)),
          sway(16, :mine(:closed)),
          sway(if person.is_woman() { 0 } else { 30 }, :trade(person, :idle)),
          sway(20, :means(person, :poor)),
          sway(30, :walkout(year, :broken)),
          sway(70, :mark(person, :blacklisted, true)),
          sway(8, :mark(person, :schooled, true)),
          sway(-15, :mark(person, :admired, true)),
          sway(-8, :stands(:ditch, true)),
          sway(-15, :trade(person, :farmer)),
          sway(-15, :means(person, :rich)),
          sway(-80, :post(:mayor, person)),
        ],
        effects: [:presence(person, :gone)],
      },
    ],
    otherwise: "{person} thinks of leaving, and stays.",
  }
}

pub fn death(person: Person, year: Year) -> Rule {
  age = person.age(year)
  is_miner = Fact.trade(person, :miner)
  is_poor = Fact.means(person, :poor)
  has_hospital = Fact.stands(:hospital, true)
  is_weak = age < 6 or age > 60 or person.nature() == :frail
  var outcomes: List<Outcome> = [
    dies(
      person,
      year,
      "in the cave-in",
      200,
      needs: [:struck(:cave_in, year, true), is_miner],
      sways: [sway(-70, has_hospital)],
    ),
    dies(person, year, "in the fire", 20, needs: [:struck(:fire, year, true)], sways: [
      sway(-12, :stands(:firehouse, true)),
    ]),
    dies(
      person,
      year,
      "of the fever",
      if is_weak { 130 } else { 35 },
      needs: [:struck(:fever, year, true)],
      sways: [sway(50, is_poor), sway(-35, has_hospital)],
    ),
    dies(person, year, "of miner's lung", i16(age - 38), needs: [is_miner], sways: [
      sway_unless(-6, :post(:doctor, none)),
    ]),
    dies(
      person,
      year,
      if age < 70 { "of an illness" } else { "of old age" },
      mortality(age),
      sways: [sway(8, is_poor), sway(-mortality(age) / 4, has_hospital)],
    ),
  ]
  if not person.is_woman() and adult_age <= age <= 34 {
    outcomes.push(dies(person, year, "in the war", 170, needs: [:struck(:war, year, true)], sways: [
      sway(-100, is_miner),
    ]))
  }

  Rule { needs: [here(person)], outcomes, otherwise: "{person} comes close to death, and lives." }
}

fn dies(
  person: Person,
  year: Year,
  how: Str,
  odds: i16,
  needs: [Fact] = [],
  take sways: List<Sway> = [],
) -> Outcome {
  Outcome {
    text: "{person} dies {how}, aged {person.age(year)}.",
    odds,
    needs: needs.map(fact => when(fact)),
    sways,
    effects: [:presence(person, :dead)],
  }
}

table mortality(age: Int) -> i16 {
  0..=2   => 20
  3..=49  => 3
  50..=59 => 12
  60..=69 => 30
  70..=79 => 85
  80..=94 => 220
  else    => certain
}
