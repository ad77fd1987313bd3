# Notes

## Open questions about the spec
- SPEC.md doesn't say what becomes of later decrees when a reader branches from an earlier event.
  They're kept, since dropping one would change events that the new decree has no path to. One that
  has become impossible lapses, and the historian says so.
- SPEC.md doesn't ask for saving, so nothing is saved. The same seed and the same commands give the
  same versions again.

## Rules that must always hold
1. Everything before the event that I changed stays identical.
2. Whatever my decree has no path to stays identical: the same circumstances meet the same luck.
3. Every difference that I'm told of has a chain of causes that leads back to a decree.
4. Nobody appears in a history where their parents never met.
5. What I decree happens, and the version that I branched from stays as it was.
6. Nothing impossible happens, even by decree: the dead don't marry, and nobody has two spouses.
