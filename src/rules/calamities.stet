// The rules of what strikes the whole town at once. Who dies of it is a question for each person.
import ../facts { Building, Calamity }
import ../luck { certain }
import ../people { Year, first_year }
import ../rule { Outcome, Rule, never_arises, sway, unless, when }

pub fn calamity(kind: Calamity, year: Year) -> Rule {
  if year <= first_year + 1 { return never_arises() }

  match kind {
    :cave_in => cave_in(year)
    :fire => fire(year)
    :fever => fever(year)
    :war => war(year)
    :wage_cut => wage_cut(year)
  }
}

fn cave_in(year: Year) -> Rule {
  Rule {
    needs: [unless(:mine(:closed))],
    outcomes: [
      Outcome {
        text: "The timbers give way on the {(year - first_year) / 4 * 100 + 200}-foot level, with a shift below.",
        odds: 50,
        sways: [sway(45, :mine(:booming)), sway(-45, :timbered(true))],
        effects: [:struck(:cave_in, year, true), :aggrieved(true)],
        prominence: :headline,
      },
    ],
    otherwise: "The timbers groan in the mine, and hold.",
  }
}

const fire_sources: List<Text> = [
  "a livery stable",
  "the back of a saloon",
  "a bakery",
  "the lumber yard",
  "a boarding house",
]

fn fire(year: Year) -> Rule {
  source = fire_sources[year % fire_sources.size]
  Rule {
    outcomes: [
      Outcome {
        text: "Fire breaks out in {source} and sweeps through the town.",
        odds: 60,
        sways: [sway(30, :mine(:booming)), sway(-25, :stands(:firehouse, true))],
        effects: [:struck(:fire, year, true)],
        prominence: :headline,
      },
    ],
    otherwise: "A fire in {source} is put out with buckets.",
  }
}

fn fever(year: Year) -> Rule {
  disease = if year == 1918 {
    "Influenza"
  } else if year % 2 == 0 {
    "Typhoid"
  } else {
    "Diphtheria"
  }

  Rule {
    outcomes: [
      Outcome {
        text: "{disease} goes from house to house.",
        odds: if year == 1918 { certain } else if year < 1935 { 35 } else { 0 },
        sways: [sway(-20, :stands(:hospital, true))],
        effects: [:struck(:fever, year, true)],
        prominence: :headline,
      },
    ],
    otherwise: "{disease} passes the town by.",
  }
}

fn war(year: Year) -> Rule {
  if year != 1917 and year != 1942 { return never_arises() }

  Rule {
    outcomes: [
      Outcome {
        text: "The young men are called to the war, and the army wants all the copper there is.",
        odds: certain,
        effects: [:struck(:war, year, true), :price(:high)],
        prominence: :headline,
      },
    ],
    otherwise: "The country stays out of the war.",
  }
}

fn wage_cut(year: Year) -> Rule {
  Rule {
    needs: [unless(:mine(:closed))],
    outcomes: [
      Outcome {
        text: "The company cuts the miners' wages, and economizes on timber.",
        odds: 10,
        sways: [
          sway(70, :price(:low)),
          sway(25, :mine(:thin)),
          sway(25, :town_hall(:company)),
          sway(-30, :stands(:union_hall, true)),
        ],
        effects: [:struck(:wage_cut, year, true), :aggrieved(true), :timbered(false)],
        prominence: :notable,
      },
    ],
    otherwise: "The company thinks better of cutting wages.",
  }
}

pub fn blaze(building: Building, year: Year) -> Rule {
  if building is :railroad | :ditch { return never_arises() }

  Rule {
    needs: [when(:struck(:fire, year, true)), when(:stands(building, true))],
    outcomes: [
      Outcome {
        text: "The fire takes {building.the}.",
        odds: 380,
        sways: [sway(-200, :stands(:firehouse, true))],
        effects: [:stands(building, false)],
        prominence: :headline,
      },
    ],
    otherwise: "The wind turns, and {building.the} is spared.",
  }
}
