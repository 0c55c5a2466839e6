# Reviews

## 2027-01-09, of 118ab97
One minor bug. No visit was lost or doubled, nothing panicked, and every move followed README.md's steps.

### What was tried, on the built program
- A separate model of README.md's steps, on 36 maps with slanted borders, enclaves and slashes. All
  21,594 placings agreed, as did flagged.csv, the area table, the dry run and a second run.
- 35 odd visit names (not UTF-8, Urdu, line breaks, formulas, 255 bytes), each flagged, settled from
  flagged.csv and then numbered. Odd village names, damaged records and rulings, and malformed sheets.
- A map and a sheet from a pipe, an archive behind a link, links in it, and one archive inside another.
- Kills, signals, nohup, three runs at once, and visits, folders and the map changed during a run.
  Power cuts, full disks and denied permissions weren't tried.
- Detailed maps. A dry run of 100,000 visits took 30 s on a 216 MB map of 46,656 villages. One of
  30,000 visits took 20 s in a single district of 100,000 corners.

### Bugs
1. **Minor: a ruling outlasts an edit to a reading that's written as a list or as text.**
   - Input: `Multan/Alipur/x/visit.json` is `{"area_acres": 2, "readings": [[30.01, 71.73, 5]]}`. Settle
     it in a village. Change the reading to `[31.5, 74.3, 5]`, which is 300 km away, and run again.
   - Right: it's flagged "its ruling is out of date", with exit code 1. NOTES.md says that readings have
     changed "if one is added, removed or edited, even an impossible one".
   - Seen: "0 flagged, 1 already in place", with exit code 0. The same happens when `"30.01,71.71,5"`
     becomes `"30.01,71.75,5"`. It also does for `{"latitude": …, "longitude": …}`, though NOTES.md's
     "other members" may excuse that.

### For the owner to decide
Each of these was seen. None breaks a written rule, but each could hurt. Readings are given as metres
east or west of a border between two villages.

Placed with no flag:
1. **Should a repeated bad fix outvote a walk?** Readings at 300, 220, 140 and 60 m west, and four
   copies of one at 900 m east, all accurate to 5 m, move the visit east.
2. **Should a walk lose an end that's across a border?** Readings at 330, 250, 240, 230, 220, 150 and
   60 m west, and 20 m east, all accurate to 5 m, move the visit west.
3. **Should one sharp reading beat many that agree?** One at 15 m east, accurate to 3 m, beats five at
   80 m west that are accurate to 100 m. One at 50 m east beats nine coarse ones at 400 m west.
4. **Does an accuracy of 0 really mean exact?** A receiver may write it for "unknown". One such reading
   at 1 m east beats five at 8 m west that are accurate to 12 m.
5. **Should a visit inside another visit be reported?** `x/inner/visit.json` went with `x` to another
   district. It wasn't counted or mentioned.

Rulings:

6. **Should a sheet that's used twice be refused?** The first run moved the ruled visit `x` out, and
   another `x` in. The second gave that one the checker's ruling and moved it to the wrong village, with
   exit code 0. Likewise, a row rules on readings that were corrected after the sheet was filled in.
7. **Should a ruling be tied to its visit?** A settled visit with no readings was copied to start a new
   one elsewhere. The copy was moved to the ruled village, "checked by Asma".
8. **Should a discarded coarse reading bring a village within reach?** One that's accurate to 5 km let
   a sheet send a visit to a village nearly 4 km from its two good readings.
9. **Should a ruling stand when only the districts' outlines are redrawn?** The ruled village lay wholly
   in Vehari's outline, but its feature still said Multan. The visit stayed in Multan, with no flag.

The archive and the map:

10. **Should folders that aren't on the map be left alone?** `Trash/2026/old` was moved back among the
    live visits, and an empty `Forms/blank` was removed as if it were a village.
11. **What of visits that a surveyor filed under `Vehari/Chak 12/WB/`?** `WB` is flagged as one visit
    with no visit.json. The visits in it aren't counted or moved, and a sheet can't name them.
12. **May a visit hold a link to something beside it?** `plan.pdf -> ../plan.pdf` broke at the move,
    with no warning.
13. **Should a run keep a record of its moves?** A killed run moved three visits, and no report lists them.
14. **Can two villages of one district have the same name?** That refuses the whole map, as does a
    right-to-left mark in an Urdu name. NOTES.md already asks about two names with one folder.
