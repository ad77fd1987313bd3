# If the Mine Had Failed

Read a century of a copper town, 1870 to 1969. Pick an event and decree another outcome, and the
century runs again with the same luck. A historian tells you which lives turned out differently,
why, and what happened anyway.

    stet build
    tmp/main             # a new town
    tmp/main --seed 8    # the town in the example below

It prints the chronicle in outline, and then answers a line at a time. Versions are named A, B, C and
so on, and `B1884.1` is the first event of 1884 in version B. Without the letter, it's in the version
that you're reading.

| Type | To |
|-|-|
| `read`, `read 1884`, `read 1880-1890`, `read all` | read the outline, or everything in those years |
| `find cave-in` | see every event that mentions the words |
| `decree A1878.1` | list an event's other outcomes |
| `decree A1878.1 1` | start a version with the first of them, and get the historian's report |
| `whatif`, `whatif 1922`, `whatif 1920-1930 Ybarra leaves` | list what could have happened and didn't, with its chance |
| `decree A1922?79` | start a version in which one of those happens |
| `compare`, `compare A`, `compare A B` | get the report on any two versions |
| `differences`, `differences 1878-1880` | list every event on which the latest report's two versions differ |
| `why B1884.1`, `why B1884.1 A` | follow a difference from the decree that caused it |
| `why school` | do the same for a difference between the latest report's two versions that mentions the words |
| `person John Rodda` | see how one person fared in every version |
| `versions`, `switch A`, `help`, `quit` | find your way around |

With seed 8, `decree A1878.1 1` and then `why B1884.1` gives:

    A and B differ here because of a decree, 3 steps back.

    A1878.1   The mine cuts a rich new vein, and the company takes on every man it
              can find.
    B1878.1   By decree: The mine fails. The pumps are drawn and the shafts left to
              flood.
       |      So in 1878, the mine was closed in B, but was booming in A.
    A1878.2   The timbers give way on the 400-foot level, with a shift below.
              [A only]
       |      So in 1878, the year had brought no cave-in in B, but had brought a
              cave-in in A.
    A1878.4   John Rodda dies in the cave-in, aged 30. [A only]
       |      So in 1884, John Rodda was living in town in B, but was dead in A.
    B1884.1   John Rodda is elected mayor as a reformer. [B only]

If only one version elects a mayor, a chain doesn't stop at a decree that just changed his ticket,
unless the ticket is what mattered. It goes on to why he was elected at all, as it does for any event
that luck would have brought in another way, and adds a remark:

    C1944.1   By decree: Slavko Maric is elected mayor with the company's backing.
              [C only]
              Without that decree: Slavko Maric is elected mayor as a reformer.

## Keeping two people apart
A couple who miss each other may still meet in a later year, so a meeting has one more outcome. With
seed 8, `decree A1952.4` gives:

    A1952.4   Slava Juric meets Heikki Kangas in a quarrel about a fence.
    You could decree instead:
      1  Slava Juric and Heikki Kangas miss each other by a minute.
      2  Slava Juric and Heikki Kangas never meet.
    For the first of those, type: decree A1952.4 1

After the first, they meet in 1953 and marry all the same. After the second, they don't meet in that
year or any later one, though each may meet other people. It has one entry, where the meeting was.
Like a miss, it's nothing happening, so it's no event in either life and `whatif` never lists it. If
an earlier change means that they couldn't have met in its year, it lapses altogether.

## What never happened
A *possibility* is any outcome that could have happened, as things stood, and didn't. `A1968?73` is
the 73rd possibility of 1968 in version A. With seed 8, `whatif 1968 Digory` gives:

    A1968?73  Digory Polglase is elected mayor as a reformer. [14%]
    A1968?100 Digory Polglase makes a fortune lending money. [only by decree]
    A1968?12  Digory Polglase dies of an illness, aged 53. [1%]
    A1968?28  Digory Polglase leaves for Seattle. [only by decree]
    For the first of those, type: decree A1968?73

The chance is how likely luck alone was to bring it, once its occasion came. "Only by decree" means
that no luck could have. After `decree A1968?73`, it's a decree like any other.

Once an election is won, those who would have stood later have no possibility. You can first decree
that the winner loses: after `decree A1964.1 1`, `whatif 1964 elected` has Salvador Ochoa too.

## Limits
The historian weighs odds a fact and an outcome at a time, so two rare answers can mislead:
- A link can name a fact that worked against its event. A traveler may be said to come because the
  mine was closed and not running thin, when it was the new railroad that drew her.
- "Against longer odds" can list an event that was likelier, because an outcome that's tried before it
  had become less likely.

## How it works
Everything that may happen is a *question*, such as whether these two marry in 1877
(src/questions.stet). Its luck comes from the seed and the question alone. Its *rule* is data that
lists the outcomes and the facts that bear on them (src/rule.stet, and the town's own in src/rules/).
So a question can only go two ways by decree, or because a listed fact differed, which an earlier
event must have set. src/causes.stet walks back along those, and src/historian/ puts it into words.
"Never meet" is a *nonevent*: it's recorded as an event is, and sets a fact that rules out the couple's
later meetings, but the historian counts it as nothing happening.
Possibilities are found by asking a year's questions again, and src/chances.stet gives their chances.

Only claims use src/meaning.stet, which says what a rule means of a plain list of events,
src/sense.stet, which says what can't happen, and src/offices.stet, which says what a life has to
tell of an office. src/guarantees.stet has what follows for every version, and src/proofs/ has the
lemmas.

## What's proved, and what isn't
The proofs are about the events and facts that the program works out, and stop before anything is
put into words. So for every rule below, **what's printed is only tested**: which things you're
shown, their order and numbers, and their wording. Apart from the search for a chain, the proofs
don't rule out a panic in answering a line.

Proved, for every seed and any decrees:
- A new version has exactly its parent's events up to the changed one, and keeps the seed and the
  other decrees. No command changes a version that has been made.
- Everything goes as its rule, its luck and its decree say, given the facts at the time. So a
  question goes the same way in two versions if its decree and the facts that its rule lists are the
  same, however else they differ.
- An event's other outcomes are exactly those that its rule allowed at the time. If a `decree` of one
  is accepted, you go on to a new version in which it happens.
- A year's possibilities are exactly the outcomes that the rules allowed and that didn't happen, apart
  from nothing happening or never meeting. If a `decree` of one is accepted, you go on to a new version
  in which it happens, with the same events before it.
- While a decree that two people never meet stands, they never meet, court, marry or have a child
  together, and have no other "never meet". It can be decreed just when they could have met, and luck
  never brings it. That it's left out of lives and counts is only tested.
- A chance is "only by decree" exactly when no luck could have brought the outcome. The size of any
  other chance is only tested.
- The differences found between two versions are exactly the questions that went two ways.
- The search for a difference's chain of causes always finds one, with no gaps. It ends at a decree
  that the two versions don't share, and that either went against luck or keeps two people apart in
  just one of them.
- If such a decree only turned luck's event into another, where the other version has no entry, the
  chain ends there just when its next fact or its next entry needed the decreed outcome. So it never
  ends there to explain that entry itself. At any other such decree, it ends.
- Each link in a chain names a fact that the later event's rule lists, and that was true in only one
  version. It goes back to the last entry, in either version, that changed whether that fact was
  true. So does the citation for a lapsed decree.
- If someone's life has the same events in two versions, then while in town they're mayor, teacher
  or doctor at just the same moments in both.
- Everyone who appears in a version came as a traveler, or is the child of two people who met earlier
  in that version.
- These things never happen, even by decree:
  - Someone acts, courts or marries while dead or gone, or comes to the town a second time. The one
    exception is that a child can be taken away by a parent who has already left.
  - A child is taken away while either parent lives in town. That children leave in no other way is
    only tested.
  - Two living people are married to the same person, or someone marries who's married already.
  - A building is built while it stands, is lost while it doesn't, or burns in a year with no fire.
  - A teacher or a doctor is appointed with no school or hospital, or no vacancy.
  - A closed mine fails, caves in, cuts wages, hires or sees a strike.

  This doesn't cover a decree that nothing happens, such as "stands for mayor, and loses". That such an
  entry makes sense is only tested.
- After a report, `differences` and `why` with words use that report's two versions, in its order,
  until there's another report.
- Only `decree` and `switch` change which version you're reading.

Checked on every call: that the two versions being compared are of the same town.

Only tested:
- That what the historian says is true. A fact checker (src/historian/checker.tests) reads the
  printed report, `why` and `person` for generated decrees, and `differences`, `why` with words and
  `read` for fixed ones. It checks each count, citation, life and link against the chronicles, and that
  the lives shown are the weightiest. Which other examples are the most telling is only checked by
  quotations from a seed or two. It misses the two limits above.
- That `why` never says that an entry goes the same way in a version that had no occasion for it,
  that parents are "not together" once either has died, and that a contrast tells namesakes apart.
- That `whatif` prints the right possibilities in the right order, with the right names and chances.
  A year's list is set against a plain run of the century, and the printed answer against the list.
- That the report's count of those who lived differently is exactly the people in both versions whom
  `person` tells apart.
- That the fact at each link is one that the event needed or that, taken by itself, moved its odds the
  right way, and not just one that its rule lists. Likewise, that the fact given for a lapsed decree is
  one it lacked.
- That a person's life has every event that changed them while they were in town.
- That a child goes to its mother if she's living, unless a decree says otherwise.
- That an event's words match the facts that it sets, and that facts about the same thing replace
  each other. Generated histories are read as a skeptic would, for their people, buildings, mine and
  offices.
- That the luck is even, and that the rules give a plausible town.
- Reading commands, finding the event or the possibility that's named, and that a valid `decree` is
  accepted.
