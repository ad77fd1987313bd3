// The rules of copper: its price, and the ground that it comes from.
import ../facts { Price }
import ../luck { certain }
import ../people { Person, Year, first_year }
import ../rule { Outcome, Rule, here, never_arises, sway, unless, when }

// The world's market owes nothing to the town, so only a decree about it can change it.
pub fn market(year: Year) -> Rule {
  if (year - first_year) % 4 != 3 { return never_arises() }

  Rule {
    outcomes: [
      price_becomes(:high, 220, "The price of copper soars."),
      price_becomes(:low, 260, "The price of copper collapses."),
      price_becomes(:fair, 500, "Copper settles at a fair price."),
    ],
    otherwise: "The price of copper stays where it was.",
  }
}

fn price_becomes(price: Price, odds: i16, text: Str) -> Outcome {
  Outcome {
    text,
    odds,
    needs: [unless(:price(price))],
    effects: [:price(price)],
    prominence: :notable,
  }
}

pub fn assay(year: Year) -> Rule {
  if (year - first_year) % 9 != 8 { return never_arises() }

  // The deeper the shafts go, the less there is to find.
  depth = i16(year - first_year)
  Rule {
    needs: [unless(:mine(:closed))],
    outcomes: [
      Outcome {
        text: "The mine fails. The pumps are drawn and the shafts left to flood.",
        odds: 5 * depth - 230,
        sways: [
          sway(250, :mine(:thin)),
          sway(120, :price(:low)),
          sway(-200, :price(:high)),
          sway(-80, :stands(:railroad, true)),
        ],
        effects: [:mine(:closed)],
        prominence: :headline,
      },
      Outcome {
        text: "The mine cuts a rich new vein, and the company takes on every man it can find.",
        odds: 400 - 3 * depth,
        sways: [sway(200, :price(:high)), sway(-150, :price(:low))],
        effects: [:mine(:booming)],
        prominence: :headline,
      },
      Outcome {
        text: "The mine's ore runs thin, and the night shift is let go.",
        odds: 200 + 3 * depth,
        sways: [sway(150, :price(:low))],
        effects: [:mine(:thin)],
        prominence: :headline,
      },
      Outcome {
        text: "The mine sinks a new level, and finds steady ore.",
        odds: certain,
        effects: [:mine(:working)],
        prominence: :headline,
      },
    ],
  }
}

pub fn prospect(person: Person, year: Year) -> Rule {
  if person.nature() != :bold or not 20 <= person.age(year) <= 60 { return never_arises() }

  Rule {
    needs: [here(person)],
    outcomes: [
      Outcome {
        text: "{person} finds a new lode in the hills, and the mine opens again.",
        odds: 1,
        needs: [when(:mine(:closed))],
        sways: [sway(3, :price(:high))],
        effects: [:mine(:working), :means(person, :rich)],
        prominence: :headline,
      },
      Outcome {
        text: "{person} finds where the lost vein goes, and the mine booms.",
        odds: 1,
        needs: [when(:mine(:thin))],
        sways: [sway(6, :trade(person, :miner))],
        effects: [:mine(:booming), :means(person, :rich)],
        prominence: :headline,
      },
    ],
    otherwise: "{person} goes prospecting, and finds only green stains on the rock.",
  }
}
