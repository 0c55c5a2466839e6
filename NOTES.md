# Notes

## Open questions
SPEC.md gives no formats or thresholds, so these are our answers until the bureau gives its own.

- **What do the bureau's files look like?** We take a visit to be DISTRICT/VILLAGE/VISIT/visit.json,
  with its area in acres, and the outlines to be one GeoJSON file with two levels and no tehsils.
- **What makes a reading wild?** We allow 100 m between two readings' circles, since a surveyor may
  walk about the field, and drop a reading whose accuracy is worse than three times the best plus 10 m.
- **Does an accuracy of 0 mean exact, or unknown?** We take it as exact. Any other accuracy crosses a
  border that the point is on, so only then does the rule about shared borders decide a move.
- **May a visit be renamed?** If its name is taken in the right village, we move it as NAME~2.

## Rules that must always hold
1. No visit is lost, doubled, overwritten or edited, even if a run is killed or the power fails. The
   number of visits and their total area are the same after every run.
2. A visit is only ever moved to the district and village that its position falls in.
3. A visit whose uncertainty crosses a border stays where it is, and is flagged.
4. A point exactly on a shared border belongs to one village: never both, and never neither.
5. A wild reading doesn't drag a visit away from where its other readings agree that it is.
6. The only folders that are ever removed are empty district and village folders.
7. The area that one district loses is the area that others gain.

## Other rules
