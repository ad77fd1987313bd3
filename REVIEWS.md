# Reviews

## 2027-01-09, of b0738be

### What I tried
- About 2,000 seeds with up to eight random decrees each (never meeting, replaced decrees, earlier
  branches and possibilities), followed by `compare` both ways, `why`, `person` and `differences`.
  Nothing panicked.
- The original chronicles of 6,000 seeds, read for marriages between kin.
- Broken citations, huge numbers, odd text, CRLF, a 50 MB line, the largest seed, and the program
  piped into itself. All were answered sensibly. A sitting of 800 `decree` lines took 12 s and 500 MB.

I found no way for two people to meet while their "never meet" stands.

### Bugs, worst first
**1. `why` says that a decreed entry "goes the same way" in a version where it can't have.**
With seed 8: `decree A1878.1 1`, `decree B1925.1 1`, `why C1925.1 A`. It prints:

    C1925.1   By decree: John Rodda comes close to death, and lives.

    It goes the same way in A and C, although John Rodda was living in town in C,
    but was dead in A. This is how that came about:

He died in 1878 in A, so he doesn't live through 1925 there. It should say that the occasion never
came in A, since what the historian says has to be true of every version that it names (NOTES.md,
rule 9). It does the same for never meeting. With seed 8, `decree A1952.4 1`, `decree B1953.4 2` and
`why C1953.4 A` say of "Slava Juric and Heikki Kangas never meet" that "It goes the same way in A and
C", though in A they meet in 1952 and marry in 1953.

**2. "Against longer odds" can list an event that was more likely.**
With seed 1302, `decree A1968.1 2` lists "B1968.12 Remo Bianchi opens a shop on Main Street" under
"Against longer odds in B". By the program's own figures, its chance was 5% in A and 7% in B. To see
those, go on with `decree A1968.16 1` and `whatif 1968 Remo Bianchi shop`, and then `decree B1968.12 1`
and the same `whatif`. It shouldn't be listed (rule 9). I saw this with five seeds, always of a shop.

**3. A link between namesakes states no difference.**
With seed 1339, the report for `decree A1956.1 1` has:

       |      So in 1958, the town had Otto Koski as mayor in B, but had Otto Koski
              as mayor in A.

Those are two men, born in 1889 and 1918. The link should tell them apart, as `person` does. As it's
printed, it gives a reader no cause (SPEC.md, and rule 3).

**4. Someone is passed over in a will while both parents are alive.**
With seed 3: `decree A1928.11 1`, `decree B1928.3 2`, `read 1928`. The second decree spares Ada Opie,
whose fortune it was. C still has "C1928.10 By decree: Emma Trevena is passed over in the will", and in
the next entry Ada is elected mayor. She lives until 1948, and Emma's father until 1949. With nothing
to inherit, the first decree should lapse and the report should say so (NOTES.md: "One lapses while
it's impossible"). It stands, and nothing is said.

### For the owner to decide
- **Someone who's decreed to stay can leave that same year.** With seed 10, `decree A1955.2 1` gives
  "By decree: Erkki Salo thinks of leaving, and stays", and three entries later "Erkki Salo leaves
  town with Senja Heikkinen". NOTES.md says that a decree covers one event, but a reader may feel
  that theirs was ignored. I found 76 such decrees in 400 seeds.
- **"Why A ends without…" can leave out the reason.** With seed 23, `decree A1936.1 3` explains "Why A
  ends without the union hall" by B's having lost its own earlier, in 1938. The versions end
  differently because B builds another (B1953.5), which the chain never mentions. NOTES.md allows this
  of the account of the town in 1969, but doesn't mention this heading. It came up in about 200
  of the random sittings' reports.
- **A woman can marry her father's half-brother.** With seed 4843, A1945.7 has Esperanza Salazar marry
  Humphry Kitto, who is her grandmother Soledad Ochoa's son. Other uncles are ruled out. It was the
  only case that I found in 6,000 seeds.

## 2027-01-09, second review, of 302b71d

### What I tried
I looked at whether the historian gives the right *reason*, and left input and never meeting alone.
The program hasn't changed since the review above, and nothing from there is repeated.
- 1,500 seeds with up to three random decrees, and `why` for up to 60 differences after each. I grouped
  the links by event and fact, and read them for one that points the wrong way. That showed none, but
  a search of decrees about the mine did (bug 3).
- Decrees that change only how something happens, and decrees that nothing happens, followed through
  the years after.
- A town that nobody comes to, a man kept alive to 129, and a town crowded to 345 people by 353
  decrees. Nothing panicked, and in the crowded town no question that I timed took a second.

### Bugs, worst first
**1. A chain ends at a decree that didn't make the difference.**
With seed 28: `decree A1878.1 1`, `decree B1944.1 1`, `compare A C`. The first decree fails the mine,
and in B luck makes Slavko Maric mayor. The second changes only his ticket. The whole explanation is:

    Why Slavko Maric, a stranger to A, became mayor
    -----------------------------------------------
    C1944.1   By decree: Slavko Maric is elected mayor with the company's backing.
              [C only]

He'd have become mayor without that decree. It should lead back to the mine's failing, as
`compare A B` does (NOTES.md: a chain "never ends at a decree for what luck would have brought
anyway"). Later events get it too. With seed 8, `decree A1878.1 1`, `decree A1878.4 1` and
`why B1884.1 C` say that John Rodda isn't mayor in C because of "By decree: John Rodda dies in the
fire". Without that decree he dies in that year's cave-in. What saves him in B is the mine's failing,
which isn't mentioned.

**2. A child whose mother has died is said to be missing for the wrong reason.**
With seed 8: `decree A1877?29`, which kills Ersilia Costa in 1877, and `person Dolores Ochoa 1879`:

    In B: Never born: Ersilia Costa and Marcos Ochoa marry, but have no child in
    1879.

NOTES.md says that parents "are not together" if something had parted them, and that's what is printed
if the father dies instead (`decree A1877?25`). It also joins versions that should be told apart. With
`decree A1879.3 1` first, `person` has one account "In B and C", whose only cause is "No child is
born", a decree that C doesn't have. The mother's death is never mentioned. The fact checker expects
this wording when a wife is buried, so if it's wanted, NOTES.md is what's wrong.

**3. A link gives as the cause something that worked against the event.**
With seed 723, `decree A1878.1 1` and `why B1903.3` end with:

       |      So in 1903, the mine was closed in B, but was running thin in A.
    B1903.3   Annie Nance comes from Cornwall, aged 19. [B only]

A closed mine draws fewer travelers than a thin one: by itself it would have cut her chance from 21%
to 11%. She comes because B has just built a railroad (B1903.1), which makes it 23%. The link should
name that (SPEC.md's chain of causes, and README.md: a fact "that moved its odds the right way"), but
the chain never mentions it. It's rare: I saw it with seeds 700, 723, 733, 812 and 1232.

### For the owner to decide
- **Someone who's "passed over in the will" usually inherits anyway.** With seed 8, `decree A1898.3 1`
  passes over Dolores Ochoa, and in B1900.6 she inherits that same fortune. NOTES.md says that a decree
  covers one year, but these words sound final. It happened with 490 of 801 such decrees.
- **"The men go down as usual" can be followed at once by a strike.** With seed 4, `decree A1936.1 2`
  gives that entry, and in the next one another miner leads them out. It happened with 265 of 2,092
  such decrees.
- **A life's summary leaves out what happens twice, so it can end on the wrong note.** With seed 8,
  `person Dolores Ochoa 1879` says "grew rich; … knew poverty; … died in 1957". She made a second
  fortune in 1931, and died rich. The report shows such summaries without the events.
- **No homeland sends both women and men.** With seed 8, every woman who comes is from Ireland,
  Piedmont or Croatia, and every man from Cornwall, Finland or Sonora. All 300 seeds that I tried
  split in that way, so two travelers who meet are never from the same place.
