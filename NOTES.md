# Notes

## Open questions about the spec
None.

## Rules that must always hold
1. What I decree happens, whether it's an event's other outcome or a possibility. Everything before
   it stays identical, and the version that I branched from stays as it was.
2. Whatever my decree has no path to stays identical: the same circumstances meet the same luck.
3. Every difference that I'm told of has a chain of causes that leads back to a decree. A decree that
   only changed how something happened is never the whole reason given for its happening.
4. Nobody appears in a history where their parents never met.
5. While a decree that two people never meet stands, they don't meet, so they never marry or have a
   child together.
6. Nothing impossible happens, even by decree: the dead don't marry, nobody has two spouses, no child
   is taken away while a parent lives in town, and a building isn't built while it stands or lost
   while it doesn't.
7. What the historian says is true of every version that it names, apart from README.md's two limits
   about odds. So nothing is said to go the same way in a version where it couldn't have.
8. When I follow up a report with `differences`, or with `why` and some words, the answer is about
   that report's two versions. Asking for a comparison or its differences never changes which version
   I'm reading.
9. The report's count of those who lived differently is exactly the people in both versions whose
   lives `person` tells apart. It always tells apart two lives in which someone holds an office for
   different lengths of time.
10. `whatif` can find exactly what could have happened and didn't: nothing impossible, and nothing
    left out. What it marks "only by decree" is exactly what no luck could have brought.

## Other rules that a reader would notice
### People
- A person is the same person in two versions if they have the same parents and year of birth, or
  are the same traveler. A couple's child of another year is someone else. Everyone keeps the name
  that they were born with, so that they can be found in every version.
- The chronicle follows some of the town's people, so its head counts aren't the whole population.
  Those who leave are heard of no more, except as their spouse, sweetheart or children follow or
  stay. A decade's head count in the outline is for the end of its first year.
- Once neither parent is in town, a child goes to one who's living elsewhere. The mother has first
  claim, however long ago she left, though a decree may give the child to the father.
- Kin who share a father's or a mother's surname never court, but a woman may marry a parent's
  half-brother by the same mother.
- In each town, a homeland sends only women or only men.

### Decrees
- A decree covers one occasion in one year, unless it's that two people never meet. Someone spared
  from death may die the next year, and someone who "inherits nothing this year" may inherit later.
  Even in the same year, someone who's decreed to stay may leave with a spouse, and after "the men go
  down as usual" another miner may lead them out.
- "Inherits nothing this year" stands even with no fortune to inherit. A decree may keep a miner on
  for a year at a shut mine, since someone has to draw the pumps.
- What a decree prevented stays listed, and a new decree on the same occasion replaces the earlier one.
- A decree that a branch has kept lapses while it's impossible, and the report says so. A "never meet"
  lapses altogether if the two couldn't have met in its year, so they may meet later. While it stands,
  their later meetings are impossible, so any decree about those lapses, even a miss or another
  "never meet".

### Possibilities
- What a decree prevented is a possibility. So is the meeting that a "never meet" replaced, but not
  the couple's later ones.
- A year's possibilities are numbered in the order that the chronicle would have told them, and one
  occasion's in the order that `decree` offers them, whatever was searched for.
- A chance allows for the outcomes that are tried first. It's given to the nearest percent, with
  halves rounded up, but anything below one percent is "under 1%", even 0.9%.
- `whatif` takes a first word that's `all`, or begins with a digit, as the years. Its words match as
  in `find`, but not against the name or the chance. It shows twelve at most: the most prominent
  first, then by exact chance, then by year and number. If only other years have a match, it names
  the nearest, or the earlier of two.
- `why` with a possibility's name, or `decree` with one and a number, only says how to make it happen,
  and doesn't look at any version that follows the name. A word with a `?` is a name only if it has
  the whole shape of one, so `why 1922?` is a search by words.

### Differences and chains
- Set against a miss, or against no entry, "never meet" isn't a difference: the report doesn't count
  it, and `differences` doesn't list it. But if the two meet later in the other version, the report
  and `why` treat its entry as where the versions part, and a chain from it says that they "were kept
  apart for good".
- Where several things differed, a chain names one: something the event needed, or else what moved
  its odds the most. So someone who's married in one version and unattached in the other is traced
  to the meeting, which is when he or she stopped being unattached.
- A decree only changed how something happened if one version has the event by that decree, the other
  has neither that decree nor any entry for the occasion, and luck would have brought another event.
  The report's opening lists it, and it's never "the last ripple". A chain goes on past it as it would
  from luck's event, unless what follows needed the decreed outcome. That is, after luck's event, with
  the entries between left as they are, the fact that's named next wouldn't have differed, or the next
  entry would have been impossible or gone as in the other version. Then the chain ends there, without
  the remark "Without that decree: …".
- If a decree of nothing happening, or of never meeting, would have been impossible in the other
  version, `why` says that "the occasion never came" there, and traces the first thing that it lacked.
- Where a contrast sets two people of one name against each other, in an office or as spouses or
  sweethearts, each has a year, as in "Otto Koski (born 1889)". If those match too, the second is
  "another Otto Koski (born 1889)". Elsewhere names are bare.
- The report's account of the town at the end of 1969 cites the latest entry about each thing, which
  isn't always the one that made it differ. "Why A ends without…" traces that same entry, so it can
  leave out why the other version has the building.

### Lives
- `person` tells versions together if the life is the same in them, or is missing for the same reason.
- A life's summary says each thing once, so someone who grew rich again may seem to end poor.
- A child who is never born is said to have parents who "have not married by the start of" that year
  if they were still courting, and who "are not together" if something had parted them, or if
  either had died before the birth was due. Of a couple who left town together, it goes by how they
  stood when they left.
- Losing an office while in town is an event in the holder's life. For a mayor, that's the election
  of the next one, which a summary gives as "voted out in 1964" each time. Losing to someone else,
  or to another ticket, makes a different life, but being voted out adds no weight when the report
  picks whose lives to show. A mayor who dies or leaves in office isn't voted out.

### Commands
- `why` with words looks through entries as they're printed, including what a decree prevented. It
  and `find` also match parts of words, so `fire` finds the firehouse. `person` takes whole names.
- The two versions last compared are those of the latest report, whether a `decree` or a `compare`
  printed it. Until there's a second version, `compare`, `differences` and `why` advise decreeing
  something first.
- `why EVENT` uses the two versions last compared if the event is in one of them. Otherwise it sets
  the event's version against its parent, or A against the version being read, or else the newest.
  A bare `compare` chooses in the same way, for the version being read.
- A line that makes no sense gets advice on standard output, and the sitting goes on.
