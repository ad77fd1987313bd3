# Notes

## Open questions about the spec
None.

## Rules that must always hold
1. Everything before the event that I changed stays identical.
2. Whatever my decree has no path to stays identical: the same circumstances meet the same luck.
3. Every difference that I'm told of has a chain of causes that leads back to a decree.
4. Nobody appears in a history where their parents never met.
5. What I decree happens, and the version that I branched from stays as it was.
6. Nothing impossible happens, even by decree: the dead don't marry, nobody has two spouses, and a
   building isn't built while it stands or lost while it doesn't.
7. When I follow up a report with `differences`, or with `why` and some words, the answer is about
   that report's two versions.
8. Asking for a comparison or its differences never changes which version I'm reading.
9. What the historian says is true of every version that it names, apart from README.md's two limits
   about odds.
10. The report's count of those who lived differently is exactly the people in both versions whose
    lives `person` tells apart.
11. If someone holds an office for longer in one version than in another, `person` never tells the
    two as one life.
12. No child is taken away while a parent lives in town.
13. `whatif` can find exactly what could have happened and didn't: nothing impossible, and nothing
    left out.
14. Decreeing a possibility makes that very thing happen, and everything before it stays identical.
15. What's marked "only by decree" is exactly what no luck could have brought, as things stood.
16. While a decree that two people never meet stands, they don't meet, so they never marry or have a
    child together.
17. If I never decree that, I get the same answers as if it weren't on offer, apart from the offer.
18. A decree that only changed how something happened is never the whole reason given for its
    happening.
19. The historian never says that something went the same way in a version where it couldn't have.

## Other rules that a reader would notice
- A person is the same person in two versions if they have the same parents and year of birth, or
  are the same traveler. A couple's child of another year is someone else.
- Everyone keeps the name that they were born with, so that they can be found in every version.
- The chronicle follows some of the town's people, so its head counts aren't the whole population.
  Those who leave are heard of no more, except as their spouse, sweetheart or children follow or
  stay. A decade's head count in the outline is for the end of its first year.
- Once neither parent is in town, a child goes to one who's living elsewhere. The mother has first
  claim, however long ago she left, though a decree may give the child to the father.
- A decree covers one event in one year, unless it's that two people never meet. A couple who miss
  each other may meet the next year, someone spared from death may die the next, and someone who
  "inherits nothing this year" may inherit later. That decree stands even with no fortune to inherit.
- Nor does a decree cover the year's other occasions. Someone who's decreed to stay may leave with a
  spouse that year, and after "the men go down as usual" another miner may lead them out.
- Kin who share a father's or a mother's surname never court, but a woman may marry her father's
  half-brother. In each town, a homeland sends only women or only men.
- While a decree that two people never meet stands, their later meetings are impossible. So those
  aren't possibilities, and any later decree about their meeting lapses, even a miss or another
  "never meet". The meeting of its own year is still a possibility, which replaces it.
- "Never meet" is nothing happening, so set against a miss, or against no entry, it isn't an event on
  which two versions differ: the report doesn't count it, and `differences` doesn't list it. But if
  the two meet later in the other version, the report and `why` treat its entry as where the versions
  part, and a chain from it says that they "were kept apart for good".
- A decree may keep a miner on for a year at a shut mine, since someone has to draw the pumps.
- Only what was possible at the time can be decreed, whether or not the chronicle has an event for
  the occasion. What a decree prevented stays listed, and a new decree on the same occasion replaces
  the earlier one.
- A possibility is an outcome that could have happened and didn't, even if a decree prevented it.
  Nothing happening is never one. A year's are numbered in the order that the chronicle would have
  told them, and one occasion's in the order that `decree` offers them, whatever was searched for.
- A chance is that of luck alone, once the occasion came, allowing for the outcomes that are tried
  first. It's given to the nearest percent, with halves rounded up, but anything below one percent is
  "under 1%", even 0.9%.
- `whatif` takes a first word that's `all`, or begins with a digit, as the years. Its words match as
  in `find`, but not against the name or the chance. It shows twelve at most: the most prominent
  first, then by exact chance, then by year and number. If only other years have a match, it names
  the nearest, or the earlier of two.
- `why` with a possibility's name, or `decree` with one and a number, only says how to make it happen,
  and doesn't look at any version that follows the name. A word with a `?` is a name only if it has
  the whole shape of one, so `why 1922?` is still a search by words.
- Later decrees are kept when a reader branches from an earlier event. One lapses while it's
  impossible, and the historian says so.
- Nothing is saved between sittings. The same seed and the same commands give the same versions again.
- Where several things differed, a chain names one: something the event needed, or else what moved
  its odds the most. It goes back to the event since which that has differed, so someone who's
  married in one version and unattached in the other is traced to the meeting. It never ends at a
  decree for what luck would have brought anyway.
- A decree only changed how something happened if one version has the event by that decree, the other
  has neither that decree nor any entry for the occasion, and luck would have brought another event. A
  chain goes on past it as it would from luck's event, with the remark "Without that decree: …". The
  report's opening still lists it, and it's never "the last ripple".
- A chain does end at such a decree, with no remark, if what follows needed the decreed outcome. That
  is, after luck's event, with the entries between left as they are, the fact that's named next wouldn't
  have differed, or the next entry would have been impossible or gone as in the other version. So what
  only needed the company out of the town hall goes on back if luck would have put it out too.
- If a decree of nothing happening, or of never meeting, would have been impossible in the other
  version, `why` says that "the occasion never came" there, and traces the first thing that it lacked.
- A lapsed decree cites the event since which its obstacle has differed, as a chain would.
- Where a contrast sets two people of one name against each other, in an office or as spouses or
  sweethearts, each has a year, as in "Otto Koski (born 1889)". If those match too, the second is
  "another Otto Koski (born 1889)". Elsewhere names are bare.
- The report's account of the town at the end of 1969 cites the latest entry about each thing, which
  isn't always the one that made it differ. "Why A ends without…" traces that same entry.
- A life's summary gives each milestone once, so someone who grew rich again may seem to end poor.
- A child who is never born is said to have parents who "have not married by the start of" that year
  if they were still courting, and who "are not together" if something had parted them, or if
  either had died before the birth was due. Of a couple who left town together, it goes by how they
  stood when they left.
- `person` tells versions together if the life is the same in them, or is missing for the same reason.
- Losing an office while in town is an event in the holder's life. For a mayor, that's the election
  of the next one, which a summary gives as "voted out in 1964" each time. Losing to someone else,
  or to another ticket, makes a different life. A mayor who dies or leaves in office isn't voted out.
- Being voted out adds no weight when the report picks whose lives to show.
- `why` with words looks through entries as they're printed, including what a decree prevented. It
  and `find` also match parts of words, so `fire` finds the firehouse. `person` takes whole names.
- The two versions last compared are those of the latest report, in its order, whether a `decree` or
  a `compare` printed it. Nothing else changes them: not `switch`, `why`, `whatif` or a line that's
  refused. Until there's a second version, `differences` and `why` advise decreeing something first.
- `why EVENT` uses the two versions last compared if the event is in one of them. Otherwise it sets
  the event's version against its parent, or A against the version being read, or else the newest.
  A bare `compare` chooses in the same way, for the version being read.
- A line that makes no sense gets advice on standard output, and the sitting goes on. There's no
  prompt, since only whole lines are printed.
