# If the Mine Had Failed

This is a terminal program for readers of alternate history. It makes up a century of a copper town,
from 1870 to 1969. You pick an event and decree another outcome, and the century runs again with the
same luck. A historian then tells you which lives turned out differently, why they did, and what
happened anyway.

## A first sitting
Build the program and start it. The seed chooses the town, and without one you get a new town.

    stet build
    tmp/main --seed 8

It prints the century in outline, and ends by offering you something to change:

    A1878.1   The mine cuts a rich new vein, and the company takes on every man it
              can find.
    You could decree instead:
      1  The mine fails. The pumps are drawn and the shafts left to flood.
      2  The mine's ore runs thin, and the night shift is let go.
      3  The mine sinks a new level, and finds steady ore.
    For the first of those, type: decree A1878.1 1

Each run of the century is a *version*, and this one is A. `A1878.1` is its first entry for 1878.
There's no prompt, so just type `decree A1878.1 1`. That makes version B, and the historian's report
on it begins:

    The historian compares B with A
    -------------------------------
    A1878.1   The mine cuts a rich new vein, and the company takes on every man it
              can find.
    B1878.1   By decree: The mine fails. The pumps are drawn and the shafts left to
              flood.

    Nothing differs until that moment in 1878. From there on, the two agree on 129
    events and differ on 749.

One of those differences is that John Rodda becomes mayor. Type `why B1884.1` to get the *chain* of
causes that leads to it from your decree:

    A and B differ here because of a decree, 3 steps back.

    A1878.1   The mine cuts a rich new vein, and the company takes on every man it
              can find.
    B1878.1   By decree: The mine fails. The pumps are drawn and the shafts left to
              flood.
       |      So in 1878, the mine was closed in B, but was booming in A.
    A1878.2   The timbers give way on the 400-foot level, with a shift below.
              [A only]
       |      So in 1878, the year had brought no cave-in in B, but had brought a
              cave-in in A.
    A1878.4   John Rodda dies in the cave-in, aged 30. [A only]
       |      So in 1884, John Rodda was living in town in B, but was dead in A.
    B1884.1   John Rodda is elected mayor as a reformer. [B only]

Type `quit` when you've read enough.

## Commands
If you leave the letter off an entry, as in `1884.1`, it's in the version that you're reading.

| Type | To |
|-|-|
| `read`, `read 1884`, `read 1880-1890`, `read all` | read the outline, or everything in those years |
| `find cave-in` | see every event that mentions the words |
| `decree A1878.1` | list an event's other outcomes |
| `decree A1878.1 1` | start a version with the first of them, and get the historian's report |
| `whatif`, `whatif 1922`, `whatif 1920-1930 Ybarra leaves` | list what could have happened and didn't, with its chance |
| `decree A1922?79` | start a version in which one of those happens |
| `compare`, `compare A`, `compare A B` | get the report on any two versions |
| `differences`, `differences 1878-1880` | list every event on which the latest report's two versions differ |
| `why B1884.1`, `why B1884.1 A` | follow a difference from the decree that caused it |
| `why school` | do the same for a difference between the latest report's two versions that mentions the words |
| `person John Rodda` | see how one person fared in every version |
| `versions`, `switch A`, `help`, `quit` | find your way around |

Each of the next three examples starts from a new sitting.

### Making something happen
A *possibility* is an outcome that could have happened, as things stood, and didn't. `A1968?73` is
the 73rd possibility of 1968 in version A. With seed 8, `whatif 1968 Digory` gives:

    A1968?73  Digory Polglase is elected mayor as a reformer. [14%]
    A1968?100 Digory Polglase makes a fortune lending money. [only by decree]
    A1968?12  Digory Polglase dies of an illness, aged 53. [1%]
    A1968?28  Digory Polglase leaves for Seattle. [only by decree]
    For the first of those, type: decree A1968?73

The chance is how likely luck alone was to bring it, once its occasion came. "Only by decree" means
that no luck could have. You decree a possibility by its name, and it's then a decree like any other.

Once an election is won, those who would have stood later have no possibility. You can first decree
that the winner loses: after `decree A1964.1 1`, `whatif 1964 elected` has Salvador Ochoa too.

### Keeping two people apart
A couple who miss each other may still meet in a later year, so a meeting has one more outcome. With
seed 8, `decree A1952.4` gives:

    A1952.4   Slava Juric meets Heikki Kangas in a quarrel about a fence.
    You could decree instead:
      1  Slava Juric and Heikki Kangas miss each other by a minute.
      2  Slava Juric and Heikki Kangas never meet.
    For the first of those, type: decree A1952.4 1

After the first, they meet in 1953 and marry all the same. After the second, they don't meet in that
year or any later one, though each may meet other people. "Never meet" has one entry, where the
meeting was. Like a miss, it's nothing happening, so it's no event in either life and `whatif` never
lists it.

### Changing how something happens
With seed 28, type `decree A1878.1 1` to make the mine fail. That brings Slavko Maric to the town,
and he's elected mayor as a reformer. Then type `decree B1944.1 1` to give him the company's backing
instead. He would have been mayor without that second decree, so `why C1944.1 A` goes back past it to
the mine. The answer ends:

    C1944.1   By decree: Slavko Maric is elected mayor with the company's backing.
              [C only]
              Without that decree: Slavko Maric is elected mayor as a reformer.

A chain only stops at such a decree to explain something that turned on the change itself, which here
would be his backing.

## Limits
The historian weighs odds a fact and an outcome at a time, so two rare answers can mislead:
- A step in a chain can name a fact that worked against its event. A traveler may be said to come
  because the mine was closed and not running thin, when it was the new railroad that drew her.
- The report's "Against longer odds" can list an event that was likelier, because an outcome that's
  tried before it had become less likely.

Nothing is saved between sittings, but the same seed and the same commands give the same versions
again. Every version stays in memory until you quit, and 800 of them take about 500 MB.

## How it works
Everything that may happen is a *question*, such as whether these two marry in 1877
(src/questions.stet). Its luck comes from the seed and the question alone. Its *rule* is data that
lists the outcomes and the facts that bear on them (src/rule.stet, and the town's own in src/rules/).
src/history.stet runs a century by asking each year's questions in order.

So a question can only go two ways by decree, or because a listed fact differed, which an earlier
event must have set. src/causes.stet and its parts in src/causes/ walk back along those, and
src/historian/ puts what they find into words. src/session.stet answers each line that you type.

Some files are only there for the proofs. src/meaning.stet and src/causes/specs.stet say what a rule
and a chain mean, src/sense.stet says what can't happen, and src/offices.stet says what a life has to
tell of an office. src/guarantees.stet has what follows for every version, and src/proofs/ has the
lemmas.

## What's proved, and what's only tested
`stet prove` checks the proofs, which hold for every seed and any decrees, and `stet test --scripts`
runs the tests. The proofs are about the events and facts that the program works out, and stop before
anything is put into words. So **what's printed is only tested**: which things you're shown, their
order and numbers, and their wording. Apart from the search for a chain, the proofs don't rule out a
panic in answering a line.

### Decrees and luck
These are proved:
- The other outcomes that you can decree for an event are exactly those that its rule allowed at the
  time. A year's possibilities are exactly the allowed outcomes that didn't happen, apart from nothing
  happening or never meeting.
- If a decree of either kind is accepted, you go on to a new version in which it happens. That version
  has exactly its parent's events up to then, and keeps the seed and the other decrees.
- Everything goes as its rule, its luck and its decree say. So a question goes the same way in two
  versions if its decree and the facts that its rule lists are the same, however else they differ.
- A chance is "only by decree" exactly when no luck could have brought the outcome.
- No command changes a version that has been made, and only `decree` and `switch` change which one
  you're reading.

It's only tested that a command is read correctly, that the right event or possibility is found for
it, and that a valid decree is accepted. It's also only tested that every other chance has the right
size, and that the luck is even. The tests set whole centuries and their possibilities against a slow,
plain run of the same rules (src/model.tests).

### What can happen in a town
These are proved, whatever you decree:
- Everyone who appears came as a traveler, or is the child of two people who met earlier in that
  version. Nobody comes to the town twice.
- Nobody acts, courts or marries while dead or gone, except that a parent who has left can take a
  child away. That never happens while either parent lives in town.
- Nobody marries who's married already, and no two living people are married to the same person.
- While a decree that two people never meet stands, they never meet, court, marry or have a child
  together, and have no other "never meet". It can be decreed just when they could have met, and luck
  never brings it.
- No building is built while it stands, is lost while it doesn't, or burns in a year with no fire.
- A teacher or a doctor is only appointed to a vacancy, in a town that has a school or a hospital.
- A closed mine doesn't fail, cave in, cut wages, hire or see a strike.

It's only tested that an event's words match the facts that it sets, that facts about the same thing
replace each other, and that the words for nothing happening, such as "stands for mayor, and loses",
make sense. It's also only tested that a child leaves town in no other way, that it goes to its mother
if she's living and no decree says otherwise, and that the rules give a plausible town.

### What the historian finds
These are proved:
- The differences that are found between two versions are exactly the events that only one of them
  has. After a report, `differences` and `why` with words use that report's two versions, in its
  order, until there's another report.
- The search for a difference's chain always finds one, with no gaps. The chain starts from a decree
  that the two versions don't share, and that either went against luck or keeps two people apart in
  just one of them.
- Going back from the difference, it stops at the first such decree, unless that only changed how
  something happened, as the one about Slavko Maric did. It stops at one of those just when luck's
  own event wouldn't have led to the chain's next step.
- Each step names a fact that the later event's rule lists, and that was true in only one version. It
  goes back to the last entry, in either version, that changed whether that fact was true. So does the
  entry that's cited when an earlier change has made one of your decrees impossible.
- If someone's life has the same events in two versions, then while in town they're mayor, teacher or
  doctor at just the same moments in both.

That the two versions being compared are of the same town is checked on every call.

It's only tested that what the historian says is true. A fact checker (src/historian/checker.tests)
reads the printed report, `why` and `person` for generated decrees, and `differences`, `why` with
words and `read` for fixed ones. It checks each count, citation, life and step against the two
chronicles, though it misses the two limits about odds. These are only tested too:
- The fact at each step is one that the event needed or that, taken by itself, moved its odds the
  right way. The fact that's given for an impossible decree is one that it lacked.
- Nothing is said to go the same way in a version that had no occasion for it. "Never meet" is left
  out of lives and counts, and namesakes are told apart where they're set against each other.
- A life has every event that changed the person while they were in town, and the right reason is
  given for a child who's never born.
- The report counts as having lived differently exactly the people whom `person` tells apart, and
  shows the lives that changed most. Its choice of other examples is only checked for a seed or two.
