// The rules of strikes, elections and the town's offices.
import ../facts { Building, Party, Post }
import ../luck { certain }
import ../people { Person, Year, first_year }
import ../rule { Condition, Outcome, Rule, Sway, here, never_arises, sway, unless, when }

// The first miner whose nerve holds leads the year's only strike.
pub fn strike(leader: Person, year: Year) -> Rule {
  if leader.is_woman() or not 22 <= leader.age(year) <= 60 { return never_arises() }

  odds: i16 = if leader.nature() == :bold { -12 } else { -24 }
  Rule {
    needs: [
      here(leader),
      when(:trade(leader, :miner)),
      unless(:mine(:closed)),
      when(:walkout(year, :avoided)),
    ],
    outcomes: [
      Outcome {
        text: "{leader} leads the miners out on strike, and wins better pay and sound timbering.",
        odds,
        sways: [
          sway(28, :aggrieved(true)),
          sway(12, :stands(:union_hall, true)),
          sway(10, :price(:high)),
          sway(10, :town_hall(:labor)),
        ],
        effects: [
          :walkout(year, :won),
          :aggrieved(false),
          :timbered(true),
          :mark(leader, :admired, true),
        ],
        prominence: :headline,
      },
      Outcome {
        text: "{leader} leads the miners out on strike. The company breaks it, and blacklists him.",
        odds,
        sways: [sway(32, :aggrieved(true)), sway(12, :price(:low)), sway(10, :town_hall(:company))],
        effects: [
          :walkout(year, :broken),
          :timbered(false),
          :trade(leader, :idle),
          :mark(leader, :blacklisted, true),
          :mark(leader, :admired, true),
        ],
        prominence: :headline,
      },
    ],
    otherwise: "{leader} talks of a strike, but the men go down as usual.",
  }
}

// A mayor stays in office until someone wins it from them. Challengers come forward in turn.
pub fn candidacy(person: Person, year: Year) -> Rule {
  is_election_year = (year - first_year) % 4 == 2
  may_stand = 26 <= person.age(year) <= 66 and (not person.is_woman() or year >= 1914)
  if not is_election_year or not may_stand { return never_arises() }

  is_admired = sway(130, :mark(person, :admired, true))
  is_vacant = sway(70, :post(:mayor, none))
  Rule {
    needs: [here(person), unless(:post(:mayor, person)), unless(:elected(year, true))],
    outcomes: [
      elected(
        person,
        year,
        :labor,
        needs: [unless(:mine(:closed)), unless(:means(person, :rich))],
        sways: [
          is_admired,
          sway(45, :aggrieved(true)),
          sway(30, :trade(person, :miner)),
          sway(30, :stands(:union_hall, true)),
          sway(200, :mark(person, :blacklisted, true)),
        ],
      ),
      elected(
        person,
        year,
        :company,
        needs: [unless(:mine(:closed)), unless(:mark(person, :blacklisted, true))],
        sways: [
          is_vacant,
          sway(250, :means(person, :rich)),
          sway(60, :trade(person, :shopkeeper)),
          sway(40, :mine(:booming)),
        ],
      ),
      elected(person, year, :reform, needs: [], sways: [
        is_admired,
        is_vacant,
        sway(70, :mark(person, :schooled, true)),
        sway(70, :mine(:closed)),
      ]),
    ],
    otherwise: "{person} stands for mayor, and loses by eleven votes.",
  }
}

fn elected(
  person: Person,
  year: Year,
  party: Party,
  take needs: List<Condition>,
  take sways: List<Sway>,
) -> Outcome {
  Outcome {
    text: "{person} is elected mayor {party.platform}.",
    odds: -65,
    needs,
    sways,
    effects: [:post(:mayor, person), :town_hall(party), :elected(year, true)],
    prominence: :headline,
  }
}

pub fn appointment(post: Post, person: Person, year: Year) -> Rule {
  workplace = workplace_of(post) else return never_arises()
  if not 20 <= person.age(year) <= 60 { return never_arises() }

  Rule {
    needs: [
      here(person),
      when(:stands(workplace, true)),
      when(:mark(person, :schooled, true)),
      when(:post(post, none)),
      unless(:post(if post == :teacher { :doctor } else { :teacher }, person)),
    ],
    outcomes: [
      Outcome {
        text: "{person} becomes the town's {post.name}.",
        odds: 70,
        sways: [sway(130, :trade(person, :idle)), sway(-200, :means(person, :rich))],
        effects: [
          :post(post, person),
          :trade(person, if post == :teacher { :teacher } else { :doctor }),
        ],
        prominence: :notable,
      },
    ],
    otherwise: "{person} turns down the post of {post.name}.",
  }
}

table workplace_of(post: Post) -> Building? {
  :mayor   => none
  :teacher => :school
  :doctor  => :hospital
}

pub fn vacancy(post: Post, holder: Person) -> Rule {
  var left_empty = Outcome {
    text: "With {holder} gone, the town has no {post.name}.",
    odds: certain,
    needs: [unless(:presence(holder, :here))],
    effects: [:post(post, none)],
  }

  if post == :mayor { left_empty.effects.push(:town_hall(none)) }

  var outcomes: List<Outcome> = [left_empty]
  if workplace_of(post) is some(workplace) {
    outcomes.push(Outcome {
      text: "Without {workplace.the}, there is no more work for {holder} as {post.name}.",
      odds: certain,
      needs: [here(holder), unless(:stands(workplace, true))],
      effects: [:post(post, none), :trade(holder, :idle)],
    })
  }

  Rule { needs: [when(:post(post, holder))], outcomes }
}
