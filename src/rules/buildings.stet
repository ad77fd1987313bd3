// The rules by which the town gains its institutions and loses them, and what its school gives.
import ../facts { Building, Fact }
import ../people { Child, Person, Year }
import ../rule { Outcome, Rule, Sway, born, here, never_arises, sway, sway_unless, unless, when }

pub fn founding(building: Building, person: Person, year: Year) -> Rule {
  if year < building.first_year or not 25 <= person.age(year) <= 75 { return never_arises() }

  Rule {
    needs: [here(person), unless(:stands(building, true))],
    outcomes: [
      founded(building, person, year, "pays for", -10, :means(person, :rich)),
      founded(building, person, year, "persuades the council to build", -12, :post(:mayor, person)),
      founded(
        building,
        person,
        year,
        "raises a subscription for",
        -20,
        natural_founder(building, person),
      ),
    ],
    otherwise: "{person} talks of {building.some}, and nothing comes of it.",
  }
}

fn founded(
  building: Building,
  person: Person,
  year: Year,
  verb: Str,
  odds: i16,
  qualification: Fact,
) -> Outcome {
  Outcome {
    text: "{person} {verb} {building.some}.",
    odds,
    needs: [when(qualification)],
    sways: demand_for(building, year),
    effects: [:stands(building, true), :mark(person, :admired, true)],
    prominence: :headline,
  }
}

// The kind of person who would go from door to door for it.
fn natural_founder(building: Building, person: Person) -> Fact {
  match building {
    :school | :hospital | :museum => :mark(person, :schooled, true)
    :firehouse | :railroad | :opera_house => :trade(person, :shopkeeper)
    :union_hall => :trade(person, :miner)
    :ditch => :trade(person, :farmer)
  }
}

fn demand_for(building: Building, year: Year) -> List<Sway> {
  match building {
    :school => [sway_unless(45, :mine(:closed)), sway(40, :mine(:booming))]
    :firehouse => [
      sway_unless(20, :mine(:closed)),
      sway(15, :mine(:booming)),
      sway(150, :struck(:fire, year, true)),
    ]
    :railroad => [sway(45, :mine(:booming)), sway(20, :price(:high)), sway(12, :mine(:working))]
    :hospital => [
      sway(21, :mine(:booming)),
      sway(12, :mine(:working)),
      sway(80, :struck(:fever, year, true)),
      sway(40, :struck(:cave_in, year, true)),
    ]
    :opera_house => [sway(22, :mine(:booming)), sway(8, :stands(:railroad, true))]
    :union_hall => [
      sway(70, :walkout(year, :won)),
      sway(22, :aggrieved(true)),
      sway(-30, :town_hall(:company)),
      sway(-100, :mine(:closed)),
    ]
    :ditch => [sway(24, :mine(:closed)), sway(21, :mine(:thin))]
    :museum => [sway(32, :mine(:closed))]
  }
}

pub fn closing(building: Building, year: Year) -> Rule {
  Rule {
    needs: [when(:stands(building, true))],
    outcomes: [
      Outcome {
        text: "{building.the_end}.",
        odds: -20,
        sways: neglect_of(building, year),
        effects: [:stands(building, false)],
        prominence: :headline,
      },
    ],
    otherwise: "The town scrapes together enough to keep {building.the} another year.",
  }
}

fn neglect_of(building: Building, year: Year) -> List<Sway> {
  match building {
    :school => [
      sway(70, :mine(:closed)),
      sway(-45, :stands(:ditch, true)),
      sway(70, :post(:teacher, none)),
      sway(-25, :town_hall(:reform)),
    ]
    :firehouse => [sway(45, :mine(:closed))]
    :railroad => [sway(110, :mine(:closed)), sway(-90, :stands(:ditch, true))]
    :hospital => [sway(110, :mine(:closed)), sway(25, :mine(:thin)), sway(60, :post(:doctor, none))]
    :opera_house => [sway(140, :mine(:closed)), sway(40, :mine(:thin)), sway(20, :price(:low))]
    :union_hall => [
      sway(220, :mine(:closed)),
      sway(450, :walkout(year, :broken)),
      sway(35, :town_hall(:company)),
    ]
    :ditch | :museum => []
  }
}

pub fn schooling(child: Child, year: Year) -> Rule {
  pupil = child.person()
  if pupil.age(year) != 14 { return never_arises() }

  effects: List<Fact> = [:mark(pupil, :schooled, true)]
  Rule {
    needs: [here(pupil), born(child)],
    outcomes: [
      Outcome {
        text: "{pupil} finishes at the town school.",
        odds: if pupil.nature() == :bookish { 850 } else { 400 },
        needs: [when(:stands(:school, true))],
        sways: [
          sway(250, :mark(child.mother, :schooled, true)),
          sway(-250, :post(:teacher, none)),
          sway(-300, :means(child.father, :poor)),
        ],
        effects,
      },
      Outcome {
        text: "{pupil} is given a private tutor.",
        odds: 700,
        needs: [when(:means(child.father, :rich))],
        effects,
      },
    ],
    otherwise: "{pupil} is put to work, and never finishes school.",
  }
}
