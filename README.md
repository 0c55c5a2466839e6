# refile

Crop surveyors file each field visit under a village that they choose from memory, and sometimes they
choose the wrong one. refile looks at each visit's position readings, and moves its folder under the
district and village that they fall in on the bureau's map. If it can't be sure, it leaves the visit where
it is and flags it, so that a person can settle it. It also removes the district and village folders that
are left empty, and shows how the surveyed area shifted between districts. It runs on Linux.

    refile [--dry-run] [--settle SHEET] ARCHIVE BOUNDARIES

ARCHIVE is the folder of visits, which is laid out as `DISTRICT/VILLAGE/VISIT/`. BOUNDARIES is the map,
as a GeoJSON file. With `--dry-run`, the program shows what it would do, and changes nothing.

## Filing the visits

Run these commands from the top of this project. They build the program, and file a copy of four visits.

    stet build -o tmp/refile
    cp -r example/visits tmp/visits
    tmp/refile tmp/visits example/borders.geojson

One visit was in the wrong village, and another is too near a border to be sure of:

    moved Multan/Alipur/cotton-02 -> Multan/Basti Nau/cotton-02
    flagged Multan/Alipur/mango-03: 30.0050000, 71.7199000 (within 15 m) may be on either side of the border of Alipur and Basti Nau

    District  Acres before    Lost  Gained  Acres after
    Multan         18.7500  0.0000  0.0000      18.7500
    Vehari          7.5000  0.0000  0.0000       7.5000
    Total          26.2500  0.0000  0.0000      26.2500

    4 visits: 1 moved, 1 flagged, 2 already in place; 3 wild readings discarded

The flagged visits are also listed, with the reasons, in `flagged.csv` at the top of the archive.

When borders are redrawn, run it again with the new map. This one gives Basti Nau to Vehari.

    tmp/refile tmp/visits example/redrawn.geojson

The report then shows the area that changed districts:

    moved Multan/Basti Nau/cotton-02 -> Vehari/Basti Nau/cotton-02
    flagged Multan/Alipur/mango-03: 30.0050000, 71.7199000 (within 15 m) may be on either side of the border of Multan and Vehari
    removed Multan/Basti Nau

    Multan -> Vehari: 1 visit of 12.0000 acres

    District  Acres before     Lost   Gained  Acres after
    Multan         18.7500  12.0000   0.0000       6.7500
    Vehari          7.5000   0.0000  12.0000      19.5000
    Total          26.2500  12.0000  12.0000      26.2500

    4 visits: 1 moved, 1 flagged, 2 already in place; 3 wild readings discarded

The exit code says whether anything is left for you to do.

| Exit code | Meaning |
|-|-|
| 0 | Every visit is where it belongs, or in a dry run, would be after the moves that it lists. |
| 1 | Something was flagged or skipped, and needs a look. |
| 2 | The run was refused or couldn't start, and changed nothing. |
| 3 | A change failed, the report was lost, or someone else changed the archive meanwhile. Mend what it reports, and run it again. |

You can stop a run with Ctrl-C. It stops between two moves, and reports those that it made. After a kill
or a power cut, run it again.

## How a visit is placed

A visit's folder may hold anything, and has a `visit.json` that gives its area and its readings:

    {"area_acres": 4.5, "readings": [{"lat": 30.01, "lon": 71.71, "accuracy_m": 5}]}

Each reading stands for a circle on the ground, whose radius is its accuracy. The program discards the wild
readings, draws one circle for the rest, and looks for the village that holds all of it. These are the
steps, unless a person has settled the visit, or it's a [copy](#copies) of another.

1. Impossible readings are discarded: incomplete, off the globe, at 0, 0, or of negative accuracy.
2. A reading is fine if its accuracy is 100 m or better, and otherwise coarse. If two or more are
   fine, the coarse ones are discarded, and have no say in what follows.
3. Two readings disagree if their circles are over 100 m apart. The one that fewer readings agree
   with loses, and in a tie both do. A loser is saved if it agrees with a reading that never lost, as
   the ends of a walk agree with its middle. A saved reading saves no others. The remaining losers
   are strays, and are discarded.
4. If nothing is left, or the only fine reading was a stray, the visit stays and is flagged "its
   readings disagree".
5. The limit is three times the best accuracy that's left, plus 10 m. A reading that's worse is
   discarded if its circle overlaps or touches that of a remaining reading within the limit, as when
   a receiver sharpens as it warms up. Otherwise it's kept.
6. The position is the mean of the rest. Its uncertainty is the distance to the farthest of them,
   plus the best accuracy.
7. If that circle is wholly inside one district and one of its villages, the visit goes there.
   Otherwise it stays and is flagged. An exact point on a border belongs to the village east of it,
   or north of it if the border runs due east.

## Settling a flagged visit

A person who has checked a visit can say where it belongs, on a row of a spreadsheet. That's called a
*ruling*, and later runs respect it.

1. Copy `ARCHIVE/flagged.csv` to somewhere else, since each run replaces it, and open the copy in Excel.
   You can also fill in the file itself, but **settling from it replaces it, even if a ruling isn't saved.**
   That row then has to be typed again.
2. Add the columns `right_district`, `right_village` and `checked_by`, and fill them in for each visit
   that you've checked. A row with all three empty is ignored, as are other columns. To rule on a visit
   that isn't flagged, add a row whose `district`, `village` and `visit` say where it is now.
   `village` is the folder's name. `right_village` may be spelled as the map has it, Chak 90/9/L, or as
   its folder does, Chak 90-9-L, but in no other way.
3. Save it as "CSV UTF-8". Names have to match exactly, so check that Excel hasn't turned one like 007
   or 3-4 into a number or a date. Leave any apostrophes that flagged.csv added.
4. Run the program with `--settle` and the sheet. Try it with `--dry-run` first.

`example/sheet.csv` rules on the visit that was flagged above:

    district,village,visit,reason,right_district,right_village,checked_by
    Multan,Alipur,mango-03,"30.0050000, 71.7199000 (within 15 m) may be …",Vehari,Basti Nau,Asma

This command saves that ruling, and then files the visits as usual.

    tmp/refile --settle example/sheet.csv tmp/visits example/redrawn.geojson

Its report begins:

    settled Multan/Alipur/mango-03 in Vehari/Basti Nau, checked by Asma
    moved Multan/Alipur/mango-03 -> Vehari/Basti Nau/mango-03 (checked by Asma)

**A sheet is for one use, since visits move.** Used again, a row may find no visit, or another one that
has taken the name. Later runs need no sheet. If a run is cut off before it has moved anything, use the
sheet again. Once it has moved a visit, it's past the saving, so run it without, after moving away
any filled-in `flagged.csv`.

## What's proved, and what's only tested

A promise that's *proved* has been checked by the compiler for every possible case. One that's *only
tested* has held on many examples. The proofs start from what the program has read, and treat the ground as
flat. These promises are proved:
- A visit that nobody has ruled on is only moved to a village that holds its whole circle. If no village
  does, the program decides to flag it.
- A visit with a ruling is only moved to the village whose outline matches the one that was ruled on, and
  only while its readings still match.
- If most of the readings that have a say agree with each other, and the rest agree with none of those,
  the rest can't drag the visit elsewhere.
- When a plain outline is split in two, each of its points is in just one part, even one on the new border.
- A visit that the run finds to be a [copy](#copies) isn't moved unless a person has ruled on it.
- A move never replaces anything, and only empty folders are removed.
- In the report's figures, the acres that districts lose are the acres that others gain.
- A dry run changes nothing, and nor does a run that's refused.

These are only tested:
- The program finds every visit, and reads the visits, the map, the sheet and the rulings correctly.
- Its distances on the ground are accurate, and it notices a change to a ruled outline or to the readings.
- Every move that it decides on is made or else flagged, and every ruling on a sheet is saved.
- The report and `flagged.csv` say what really happened.
- No visit is lost in a kill, a power cut or a disk failure.

Every run but a dry one also counts the visits again on the disk after its moves, and checks that their
number and total area are the same as before.

No proof can say that the readings or the map are true, so read [the limits](#limits) too.
[The last section](#the-proofs-in-detail) says exactly how far each proof goes.

## Details

### Sheets

A run takes one sheet. Giving `--settle` more than once refuses it, even with the same sheet.

Any mistake refuses the run, and the message gives each faulty row by its number, the header being
row 1:
- a missing column, or an empty cell among the six;
- a visit that isn't found, is ruled on twice, or has no readable `visit.json`;
- a right village that isn't on the map;
- a village out of reach: the visit has possible readings, and none of them, wild or not, is inside the
  village's outline or within its own accuracy plus 100 m of it.

Each run that goes ahead replaces `flagged.csv`. So that rulings typed into it aren't lost, a run or a dry
run is refused if that file's first line has `right_village` anywhere in it, unless the run's sheet has the
very same bytes. Settle from it, or move it away. A `flagged.csv` that isn't a readable ordinary file
refuses nothing.

### Rulings

A ruling is saved as `ruling.json` in the visit's folder, and replaces any earlier one. Delete that file
to withdraw it. If it can't be saved, the visit stays and is flagged, and the exit code is 3. Put that
row on a new sheet.

A ruling stands while the visit's readings are unchanged, and exactly one village on the map has the
outline that the ruled village had. The visit is then kept in or moved to that village with no flag,
whatever its readings say, even if the village is renamed or given to another district. Correcting the
area leaves it standing. Outlines are the same if their rings have the same corners, wherever each
starts, whichever way round it goes, and in whatever order pieces and holes are listed.

Otherwise the visit stays and is flagged "its ruling is out of date". Rule on it again, or withdraw the
ruling. The file is left alone, so it stands again if the earlier map returns. A visit whose
`ruling.json` can't be read stays and is flagged too.

Any edit to an impossible reading changes the readings, whatever its form, but spacing and the order of
members don't. A ruling that an older version saved stands just where it did then, so it only notices an
edit to such a reading's `lat`, `lon` or `accuracy_m`. Rule on the visit again to have it notice the rest.

### Copies

A laptop's sync may put a visit back at its old path after its move. Visits anywhere in the archive are
copies if they have the same name before any `~`, the same area, and the same possible readings, at least
one, in the same order. Each copy with no `ruling.json` stays where it is, whatever its readings say, and
is flagged with the path where the first of the others was found:

    flagged Multan/Alipur/x: it looks like a copy of Vehari/Chak 9/x

A copy with a `ruling.json` goes by that, like any other visit. **Every copy counts in the totals, wild
readings included, until a person deletes one.** A renamed or edited copy isn't noticed. That includes one
whose name was so long that a move shortened it to add a number.

### The archive

A run is refused if it finds no visit, as in an empty folder or on an unmounted disk, or if more than
half of the visits that it finds have no `visit.json`. One that's damaged or can't be opened isn't
missing, and its visit is flagged. What's skipped or ignored counts neither way. A dry run is refused
in the same way.

Hidden names are ignored at every level, as are `lost+found`, `$RECYCLE.BIN`, `System Volume Information`
and `@eaDir`, spelled exactly so. A map that gives a place such a name is refused.

A move is one rename that replaces nothing, and is synced to the disk. Runs take turns by an `flock` on
ARCHIVE. On a map of 46,656 villages, checking 100,000 visits took 5 s and 250 MB, and moving nearly all of
them took 50 s. Settling and moving all of them took 4 minutes and 310 MB.

### The map

BOUNDARIES is a GeoJSON collection of Polygons and MultiPolygons, in degrees. A district's feature
has the property `district`, and a village's has `district` and `village`. These name the folders.

A village's name may have slashes, and its folder has a hyphen in place of each. So Chak 12/WB is filed
in `Vehari/Chak 12-WB`, and Chak 90/9/L in `Vehari/Chak 90-9-L`. A folder that already has that name is
that village's. Every path in the report, and the `village` column of `flagged.csv`, gives the folder's
name. Where a flag's reason lists villages, it spells them as the map does. The map is refused if a
district's name has a slash, or if two villages of one district would share a folder, as Chak 12/WB and
Chak 12-WB would.

The outlines must be in WGS 84, as the readings are, and a map with no `crs` is taken to be. Nothing
is converted, and longitude always comes first. A `crs` on the collection, a feature or a geometry
refuses the map, unless it's null or has this form:

    "crs": {"type": "name", "properties": {"name": "EPSG:4326"}}

The name has to be exactly `EPSG:4326`, `urn:ogc:def:crs:EPSG::4326`, `urn:ogc:def:crs:OGC::CRS84` or
`urn:ogc:def:crs:OGC:1.3:CRS84`.

## Limits

No rule can always tell which readings are right. Each of these can misplace a visit with no flag:
- Fine readings that agree with each other may be wrong together. A bad fix that's repeated can
  outvote a walk, or the corners of a large field.
- A long walk can lose an end, even one that's across a border.
- One fine reading beats any number of coarse or much vaguer ones whose circles reach it. An accuracy of 0
  is taken as exact, even if the receiver meant "unknown".
- Readings with their numbers as text, or with no accuracy, are discarded, however many they are. One bad
  reading that's left then places the visit.

Rulings have these limits:
- A row rules on the readings as they are when the sheet is used, even if they changed after the check.
- A very coarse reading brings far villages within reach, and with only impossible ones, any village is.
- A ruling is copied with its visit's folder, and stands for the new visit if the readings are the same.
- A ruling stands even if only the districts are redrawn, and its village is now outside its district.
- A ruling lapses if impossible readings are only put in another order.
- If a corrected ruling can't be saved, later runs go by the old one, with no flag.

The map has these:
- Outlines aren't snapped together. Neighbours need the same corners along a slanted border, or
  rounding may leave a sliver about 1 cm wide, where an exact point is flagged. A point on a shared
  border belongs to one village wherever the rounded outlines coincide.
- A village's touching pieces should be joined in the map, or the line between them is a border.
- Not every mistake in GeoJSON refuses a map. The collection's `type` isn't checked, and a Polygon's later
  rings are taken for holes even if they lie outside it, so visits there are flagged as outside it.
- Two villages of one district can't have the same name, and no name may have a right-to-left mark. Spaces
  around a name are kept, so "Alipur " gets a folder of its own.

The archive has these:
- **Visits that were filed under `Vehari/Chak 12/WB/` aren't counted or moved,** and a sheet can't name
  them. `WB` is flagged as one visit with no `visit.json`. Move them to `Vehari/Chak 12-WB/` by hand.
- A wrong folder that's laid out like an archive can't be told from one.
- Any visible folder but the four that are ignored, such as Trash, is taken for a place. Its visits are
  moved among the live ones, and it's removed once it's empty. So hide it, or keep it elsewhere.
- Ignored folders aren't searched. Whatever is inside a visit is part of it, even another visit.
- A link from a visit to something beside it, such as `../plan.pdf`, breaks at a move, with no warning.
- New folders get their permissions from the umask, and not from the folder above. In an archive that a
  group shares, run with `umask 002`.
- NaN isn't JSON, so one makes the whole record unreadable. The visit is flagged, and has no area.
- A visit holds several readings. A whole track log is slow, since the time grows with the square of
  their number, from 0.3 s for 4,000 to 8 s for 16,000.
- It needs a disk that tells upper case from lower. On any other, a move from "multan" to "Multan"
  fails at every run, until the folder is renamed by hand.
- A run that's killed as it saves a ruling may leave a hidden draft in that visit's folder. It's never
  read, and the next ruling on that visit removes it.
- The report is the only record of a run's moves. A run that's killed prints none, and the next one
  reports only its own.

## The proofs in detail

Everything here is proved, unless it's said to be only tested. A visit's *circle* is its position with its
uncertainty, from step 6 of [How a visit is placed](#how-a-visit-is-placed).

### The readings

- Say that most of the readings left after step 2 agree with each other, and the rest agree with none of
  those. Then the visit gets the circle that the majority alone would give it, or no circle if its only
  fine reading is among the rest.
- Strays are discarded exactly as steps 2 to 4 say, and the circle is just as step 6 says. The readings
  that never lost all agree with each other. One reading, however often it's repeated, gives its own circle.
- Once a visit has two fine readings, coarse ones make no difference. Coarse readings alone never place a
  visit that has a fine one.
- A fine reading that's no stray is discarded only if its circle reaches that of a sharper one that's
  kept. The limit in step 5, and that a vague reading is in fact discarded, are only tested.
- A walk whose readings all agree with one of them, and are equally accurate, loses none of them.
  That it's then flagged if it crosses a border is only tested.
- These rules rest on the distance between two points, which is only proved to be within loose bounds.
  Its exact value is only tested, as is how a degree of longitude shrinks with latitude.

### The outlines

- A rectangle has just its inside and its west and south borders. A triangle has all of its inside, and
  nothing outside it. It makes no difference where a ring starts, which way round it goes, or whether it
  has an extra corner that's exactly on a stretch of border.
- If a ring is split in two, each of its points is in exactly one part. Whether the bureau's villages
  really are such parts is up to its map. Taking out holes and putting pieces together are only tested.
- A border cuts a circle only if some spot on it is inside, and always does if one is over 1 mm
  inside. An exact point is never cut.
- A place's folder has its name, with a hyphen for each slash in a village's, and no two places share one.
  That a clash refuses the map, and that a name with slashes is accepted, are only tested.

### The rulings

- A visit with a ruling is only kept in or moved to the one village that has the ruled outline, and only
  while its readings match. Otherwise it's flagged. Both are matched by SHA-256 fingerprints. That any
  change gives a new fingerprint, and nothing else does, is only tested, as is matching an older ruling.
- A sheet is only accepted if each row names a readable visit that's on no other row and a village on the
  map, and has passed the checks for empty cells and for reach. What those two checks catch, that a sound
  sheet is accepted, and that every faulty row is listed are only tested.
- A row's ruling is on its village's outline and its visit's readings. In that run, the visit can only
  be moved to the row's village, or to where it would have gone without the sheet. That every row's
  ruling is in fact saved and followed is only tested.
- A `ruling.json` is only saved for a visit on a sheet that was accepted, and never after a move. What
  the file holds, that a kill leaves it whole, and that a visit stays if it isn't saved are only tested.

### A run

- A run plans to keep, move or flag each visit that it found, exactly once. In that plan, each copy with no
  ruling, and no other visit, is flagged as a copy of the first of the others. One that arrives during a run
  is only seen as a copy by the next.
- Any other visit with a circle and no ruling is planned for a village just if the centre is in that
  district and village alone, and no border of a district, or of that district's villages, cuts the circle.
  Every point that's over 2 mm inside the circle is then in that village too.
- Each rename takes a visit that was found into such a village, or that of its ruling. Just before it, the
  visit's `visit.json` and ruling are read again, and still put it there. An edit in the moment between
  that reading and the move is only seen by the next run.
- A slash on the map never puts a visit a level deeper. No visit is counted under, moved from or moved to
  a name that a run ignores. Which names those are, and that no other folders are made, are only tested.
- Each figure in the table, and each shift between two districts, is the area of just the visits
  concerned, and the total after equals the total before. The figures come from the moves that the run
  recorded. That those match the disk is only tested.
- The program changes the disk only by making folders, renaming without replacing, saving `flagged.csv` and
  rulings, syncing, and removing empty folders that it has just synced.
- The archive's lock is taken before the map or the archive is read. That it keeps other runs out
  until this one ends is only tested.
- `flagged.csv` is only replaced if, when it was last read, it wasn't filled in, had the sheet's very
  bytes or couldn't be read. Which files count as filled in, and that the last reading is just before the
  save, are only tested. An edit in the moment between the two is lost.
- No visit is moved by a map unless its collection, each feature and each geometry pass the check
  for WGS 84. Which values of `crs` pass it is only tested.
- Once it has read its files, checked `flagged.csv` and walked the archive, a run or a dry run is refused
  just if it found no visit, more than half of the visits have no `visit.json`, or its sheet is refused.
  A refused run exits with 2, and one that exits with 2 has changed nothing and printed no report.

### The tests

Tests alone also check that a second sheet or a filled-in `flagged.csv` refuses a run, which readings are
impossible, which names are taken, which empty folders are removed, exit codes 0, 1 and 3, and signals.
`src/whole_runs/` has a file for each subject. It also compares whole runs with simple models of borders,
rulings, copies and names with slashes.
