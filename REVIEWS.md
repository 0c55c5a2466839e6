# Reviews

## 2027-01-09, of 118ab97
One minor bug. No visit was lost or doubled, nothing panicked, and every move followed README.md's steps.

### What was tried, on the built program
- A separate model of README.md's steps, on 36 maps with slanted borders, enclaves and slashes. All
  21,594 placings agreed, as did flagged.csv, the area table, the dry run and a second run.
- 35 odd visit names (not UTF-8, Urdu, line breaks, formulas, 255 bytes), each flagged, settled from
  flagged.csv and then numbered. Odd village names, damaged records and rulings, and malformed sheets.
- A map and a sheet from a pipe, an archive behind a link, links in it, and one archive inside another.
- Kills, signals, nohup, three runs at once, and visits, folders and the map changed during a run.
  Power cuts, full disks and denied permissions weren't tried.
- Detailed maps. A dry run of 100,000 visits took 30 s on a 216 MB map of 46,656 villages. One of
  30,000 visits took 20 s in a single district of 100,000 corners.

### Bugs
1. **Minor: a ruling outlasts an edit to a reading that's written as a list or as text.**
   - Input: `Multan/Alipur/x/visit.json` is `{"area_acres": 2, "readings": [[30.01, 71.73, 5]]}`. Settle
     it in a village. Change the reading to `[31.5, 74.3, 5]`, which is 300 km away, and run again.
   - Right: it's flagged "its ruling is out of date", with exit code 1. NOTES.md says that readings have
     changed "if one is added, removed or edited, even an impossible one".
   - Seen: "0 flagged, 1 already in place", with exit code 0. The same happens when `"30.01,71.71,5"`
     becomes `"30.01,71.75,5"`. It also does for `{"latitude": …, "longitude": …}`, though NOTES.md's
     "other members" may excuse that.

### For the owner to decide
Each of these was seen. None breaks a written rule, but each could hurt. Readings are given as metres
east or west of a border between two villages.

Placed with no flag:
1. **Should a repeated bad fix outvote a walk?** Readings at 300, 220, 140 and 60 m west, and four
   copies of one at 900 m east, all accurate to 5 m, move the visit east.
2. **Should a walk lose an end that's across a border?** Readings at 330, 250, 240, 230, 220, 150 and
   60 m west, and 20 m east, all accurate to 5 m, move the visit west.
3. **Should one sharp reading beat many that agree?** One at 15 m east, accurate to 3 m, beats five at
   80 m west that are accurate to 100 m. One at 50 m east beats nine coarse ones at 400 m west.
4. **Does an accuracy of 0 really mean exact?** A receiver may write it for "unknown". One such reading
   at 1 m east beats five at 8 m west that are accurate to 12 m.
5. **Should a visit inside another visit be reported?** `x/inner/visit.json` went with `x` to another
   district. It wasn't counted or mentioned.

Rulings:

6. **Should a sheet that's used twice be refused?** The first run moved the ruled visit `x` out, and
   another `x` in. The second gave that one the checker's ruling and moved it to the wrong village, with
   exit code 0. Likewise, a row rules on readings that were corrected after the sheet was filled in.
7. **Should a ruling be tied to its visit?** A settled visit with no readings was copied to start a new
   one elsewhere. The copy was moved to the ruled village, "checked by Asma".
8. **Should a discarded coarse reading bring a village within reach?** One that's accurate to 5 km let
   a sheet send a visit to a village nearly 4 km from its two good readings.
9. **Should a ruling stand when only the districts' outlines are redrawn?** The ruled village lay wholly
   in Vehari's outline, but its feature still said Multan. The visit stayed in Multan, with no flag.

The archive and the map:

10. **Should folders that aren't on the map be left alone?** `Trash/2026/old` was moved back among the
    live visits, and an empty `Forms/blank` was removed as if it were a village.
11. **What of visits that a surveyor filed under `Vehari/Chak 12/WB/`?** `WB` is flagged as one visit
    with no visit.json. The visits in it aren't counted or moved, and a sheet can't name them.
12. **May a visit hold a link to something beside it?** `plan.pdf -> ../plan.pdf` broke at the move,
    with no warning.
13. **Should a run keep a record of its moves?** A killed run moved three visits, and no report lists them.
14. **Can two villages of one district have the same name?** That refuses the whole map, as does a
    right-to-left mark in an Urdu name. NOTES.md already asks about two names with one folder.

## 2027-01-09, a second review, of bc21815
One bug that can misplace a visit, and two trivial ones. No visit was lost or doubled, and nothing
panicked. The code is the same as in the first review, so its bug and its questions are still open.

### What was tried, on the built program
- 1,227 runs in which system calls failed or were interrupted, at each point in turn: a full disk, disk
  errors, a read-only disk, a move between disks, kills and Ctrl-C. Every visit stayed whole, each report
  matched the disk, and the next run finished the job.
- Denied permissions at each level of the archive, a limit on file size, closed output, and a folder, a
  pipe or a link in place of flagged.csv. No power was cut, but a trace shows each change synced in turn.
- The 31 given cases, and 300 random archives and sheets on maps with no slashes. The program from before
  the last ticket gave the same answers on all 300.
- The command line, odd district folders, extreme numbers, invalid outlines, and sheets with stray
  quotes or a million empty rows.
- A dry run of 100,000 visits scattered among 160 districts took 2 s. One that settled 5,000 visits in a
  village of 5,000 corners took 1 s, and one that numbered 3,000 visits of one name took under 1 s.

### Bugs
Each uses `example/borders.geojson`, and readings at latitude 30.01 that are accurate to 5 m.

1. **Given two sheets, a run ignores the first without a word, and can move a visit against it.**
   - Input: `Multan/Alipur/x` has a reading at longitude 71.7203, and `Multan/Alipur/y` has one at 71.72.
     `asma.csv` rules that `x` is in Multan/Alipur, and `bilal.csv` rules the same of `y`. Run
     `refile --settle asma.csv --settle bilal.csv ARCHIVE BOUNDARIES`.
   - Right: either both rulings are saved, or the run is refused, since the usage shows one sheet. A
     checker's rulings shouldn't be dropped by a run whose exit code says that all is well.
   - Seen: only `y` is settled, and "moved Multan/Alipur/x -> Multan/Basti Nau/x", with exit code 0 and no
     warning. `asma.csv` is then refused, since "Multan/Alipur/x wasn't found". The first sheet needn't
     even exist.
2. **Trivial: some maps with a mistake in their format are used.**
   - Input: change the collection's `type` to `"Banana"`. Or give a village's Polygon a second ring that
     lies wholly outside its first, as when two pieces are exported as a Polygon and not a MultiPolygon.
   - Right: the run is refused. NOTES.md says that it changes nothing if "the outlines have any mistake
     in their format", and in GeoJSON a later ring has to be a hole in the first.
   - Seen: both runs moved visits, though none wrongly. A visit in the second ring was flagged "outside
     every village of Multan", with nothing to say that the map was at fault.
3. **Trivial: a ruling lapses when impossible readings are only put in another order.**
   - Input: settle a visit that has a reading at longitude 71.72, one with a null `lat` and `lon`, and
     one at 0, 0. Swap the last two, and run again.
   - Right: the ruling stands. NOTES.md counts a new order as a change only for "the possible ones".
   - Seen: "its ruling is out of date", with exit code 1. That also happens when an impossible reading's
     `"lat": {"d": 30, "m": 1}` is laid out as `{"m": 1, "d": 30}`.

### For the owner to decide
Each of these was seen, and they're numbered on from the first review's.

15. **Should a visit that's uploaded again be noticed?** A visit was moved, and the same one was put back
    at its old path, as a laptop's sync would do. It was filed as `x~2`, and the next time as `x~3`, with
    exit code 0. One 4-acre field then counted three times.
16. **Should a visit be flagged if most of its readings couldn't be used?** Three had their coordinates
    as text, such as `"30.01"`, and three had no accuracy. All six were in Alipur. A seventh, 4 km away,
    moved the visit to Vehari, with exit code 0.
17. **Should a reading with no accuracy still limit a sheet's reach?** A visit with three such readings
    was settled in a village 300 km from them.
18. **Should a correction that wasn't saved be remembered?** A new ruling failed on a full disk, with exit
    code 3. The next run went by the old, wrong ruling, with exit code 0 and no flag.
19. **Should a filled-in flagged.csv be overwritten?** Rulings that were typed into it, and not into a
    copy, were lost at the next run, with no warning. README.md does say to copy it.
20. **Should a new folder take its parent's permissions?** In an archive that a group could write to, the
    new district and village folders were writable only by whoever ran the program, by the usual umask.
    Other surveyors couldn't then file visits there.
21. **Should the folders that Windows and file servers add be ignored?** A deleted visit in
    `$RECYCLE.BIN/S-1-5-21/` was moved back among the live ones, as in question 10. An `@eaDir` in a
    village was counted and flagged as a visit. An unreadable `System Volume Information` refused the run.
22. **Should spaces around a name be kept?** A map with `"Alipur "` moved Alipur's visit to a new folder
    whose name ends in a space, and removed the old one. One space is also accepted as a village's name,
    and as `checked_by`.
23. **Should one NaN take a visit's area out of the totals?** A 40-acre visit with three good readings and
    one NaN was flagged, and its district's area was 40 acres short. README.md names this limit.
24. **Can a visit hold a day's track log?** Eight hours at one reading a second took 26 s, and every run
    would pay that again for each such visit. README.md names this limit too.
