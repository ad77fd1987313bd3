# Reviews

## 2027-01-09, of b0738be

### What I tried
- About 2,000 seeds with up to eight random decrees each (never meeting, replaced decrees, earlier
  branches and possibilities), followed by `compare` both ways, `why`, `person` and `differences`.
  Nothing panicked.
- The original chronicles of 6,000 seeds, read for marriages between kin.
- Broken citations, huge numbers, odd text, CRLF, a 50 MB line, the largest seed, and the program
  piped into itself. All were answered sensibly. A sitting of 800 `decree` lines took 12 s and 500 MB.

I found no way for two people to meet while their "never meet" stands.

### Bugs, worst first
**1. `why` says that a decreed entry "goes the same way" in a version where it can't have.**
With seed 8: `decree A1878.1 1`, `decree B1925.1 1`, `why C1925.1 A`. It prints:

    C1925.1   By decree: John Rodda comes close to death, and lives.

    It goes the same way in A and C, although John Rodda was living in town in C,
    but was dead in A. This is how that came about:

He died in 1878 in A, so he doesn't live through 1925 there. It should say that the occasion never
came in A, since what the historian says has to be true of every version that it names (NOTES.md,
rule 9). It does the same for never meeting. With seed 8, `decree A1952.4 1`, `decree B1953.4 2` and
`why C1953.4 A` say of "Slava Juric and Heikki Kangas never meet" that "It goes the same way in A and
C", though in A they meet in 1952 and marry in 1953.

**2. "Against longer odds" can list an event that was more likely.**
With seed 1302, `decree A1968.1 2` lists "B1968.12 Remo Bianchi opens a shop on Main Street" under
"Against longer odds in B". By the program's own figures, its chance was 5% in A and 7% in B. To see
those, go on with `decree A1968.16 1` and `whatif 1968 Remo Bianchi shop`, and then `decree B1968.12 1`
and the same `whatif`. It shouldn't be listed (rule 9). I saw this with five seeds, always of a shop.

**3. A link between namesakes states no difference.**
With seed 1339, the report for `decree A1956.1 1` has:

       |      So in 1958, the town had Otto Koski as mayor in B, but had Otto Koski
              as mayor in A.

Those are two men, born in 1889 and 1918. The link should tell them apart, as `person` does. As it's
printed, it gives a reader no cause (SPEC.md, and rule 3).

**4. Someone is passed over in a will while both parents are alive.**
With seed 3: `decree A1928.11 1`, `decree B1928.3 2`, `read 1928`. The second decree spares Ada Opie,
whose fortune it was. C still has "C1928.10 By decree: Emma Trevena is passed over in the will", and in
the next entry Ada is elected mayor. She lives until 1948, and Emma's father until 1949. With nothing
to inherit, the first decree should lapse and the report should say so (NOTES.md: "One lapses while
it's impossible"). It stands, and nothing is said.

### For the owner to decide
- **Someone who's decreed to stay can leave that same year.** With seed 10, `decree A1955.2 1` gives
  "By decree: Erkki Salo thinks of leaving, and stays", and three entries later "Erkki Salo leaves
  town with Senja Heikkinen". NOTES.md says that a decree covers one event, but a reader may feel
  that theirs was ignored. I found 76 such decrees in 400 seeds.
- **"Why A ends without…" can leave out the reason.** With seed 23, `decree A1936.1 3` explains "Why A
  ends without the union hall" by B's having lost its own earlier, in 1938. The versions end
  differently because B builds another (B1953.5), which the chain never mentions. NOTES.md allows this
  of the account of the town in 1969, but doesn't mention this heading. It came up in about 200
  of the random sittings' reports.
- **A woman can marry her father's half-brother.** With seed 4843, A1945.7 has Esperanza Salazar marry
  Humphry Kitto, who is her grandmother Soledad Ochoa's son. Other uncles are ruled out. It was the
  only case that I found in 6,000 seeds.
