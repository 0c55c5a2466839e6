# Notes

## Rules that must always hold
1. No visit is lost, doubled, overwritten or edited, even if a run is killed or the power fails. The only
   file that's ever saved in a visit's folder is its ruling.json, and the only folders that are ever
   removed are empty district and village folders.
2. The number of visits and their total area are the same after every run, and the area that one district
   loses is the area that others gain.
3. A visit is only ever moved to where it belongs, and otherwise it stays and is flagged. One with a ruling
   belongs in the village with the very outline that was ruled on, for as long as the ruling stands, and is
   kept or moved there with no flag. A copy with no ruling is never moved, and is always flagged. Any other
   visit is placed by its readings: it belongs in the district and village that its position falls in,
   unless its uncertainty crosses a border.
4. A point exactly on a shared border belongs to one village: never both, and never neither. This holds
   wherever the rounded outlines coincide.
5. Where readings place a visit, a wild one doesn't drag it away from where the others agree that it is, and
   a sound one isn't taken for wild. So once it has two fine readings, coarse ones never change where it goes
   or whether it's flagged. A fine reading that's no stray is discarded only if its circle reaches that of a
   sharper one that's kept. A walk whose readings all agree with one of them, and are equally accurate, loses
   none of them, and is flagged if they lie on both sides of a border. But fine readings that agree with each
   other, and are wrong together, can't be told from right ones.
6. A refused run changes nothing on the disk.
7. No sheet is silently ignored, and one with any mistake refuses the run. Its rulings are all saved before
   any move, and a killed run leaves none half written.
8. A filled-in flagged.csv that can be read is only replaced by a run whose sheet has the very same bytes.
9. No visit is moved by a map that says it isn't in WGS 84.
10. A slash in a village's name never makes another level of folders. Its folder has a hyphen in place
    of each, and no two villages share a folder.
11. No visit in an ignored folder is counted or moved.

## Other rules

### Placing a visit
- Any accuracy but 0 crosses a border that the point is on, so the rule about shared borders only decides
  the move of an exact point. A circle that only touches a border doesn't cross it.
- A visit in a gap between outlines, or where two overlap, is flagged. So is one near a border that's
  filed far from it: it isn't moved to the right district alone.
- A village ends at its district's border, even if its own outline goes further.
- Areas are rounded to 4 places, and may be 0 to 1,000,000 acres. Coordinates are rounded to 7 places.
- Distances treat the ground nearby as flat, which doesn't hold at the poles or across longitude 180.
- Copies are found among the visits as the run first read them, by their rounded areas and readings. The
  first of the others goes by district, village and name, whether it's then moved, flagged or kept. A copy
  whose ruling is on the run's sheet, and couldn't be saved, is flagged for that.

### The archive
- Every folder in a village is a visit, unless it's ignored. If its visit.json can't be read, it counts as
  a visit with no area. A visit.json that's a folder or a link, even a broken one, isn't missing.
- Links, and a visit.json that's too near the top, are reported as skipped and left alone.
- A district or village folder that holds a visit.json, and isn't on the map, is taken for a visit at
  the wrong depth. Nothing in it is counted, moved or removed, and the report says so.
- A run is refused if a district or village folder can't be listed.
- Folders are matched exactly, so a visit under "multan" is moved to "Multan".
- A visit whose name is taken in the right village is moved as NAME~2, or the next free number.
  NAME is shortened if that would be over 255 bytes. A visit that was to take the name of one that
  failed to leave stays too, and is flagged.
- If a visit's area, readings or ruling have changed between the start of the run and its move, it stays
  and is flagged, and the exit code is 3.
- Place folders that were empty before the run are removed too. One with any file or ignored folder
  in it stays. While ARCHIVE itself holds a visit.json, no folders are removed.

### The map
- A map is refused if a feature lacks a name, or isn't a Polygon or MultiPolygon of closed rings in degrees.
- It's refused if it names a district flagged.csv, if a name has a control character or an invisible mark
  for the direction of text, or if two places' folders would differ only in case.
- A slash may be anywhere in a village's name. The rules on names apply to its folder's, so /a is
  filed in -a, and ../a refuses the map.
- A `crs` may have other members beside its type and name, which are ignored. So is a `crs` among a
  feature's properties. A map in another datum is refused for that before any of its outlines is read.

### Sheets and rulings
- A sheet is refused if it isn't CSV in UTF-8, or if its header has one of the six columns twice.
  A blank line counts as a row, and the cells that a short row lacks are empty. Spaces aren't trimmed.
- A faulty row is given with its first mistake. Of two rows for one visit, the later is the faulty one.
- However a sheet spells a right village, ruling.json and the mistake "out of reach" give its folder.
  One that isn't on the map is given as the sheet has it.
- Ctrl-C while rulings are being saved stops between two of them. The other rows' visits are flagged,
  and nothing is moved.
- A ruling.json that's a folder or a link can't be read or replaced. One whose save failed only as it
  was synced is flagged as not saved, but later runs go by it if it's there.
- Readings have changed if one is added, removed or edited, or if the possible ones or the impossible ones
  are put in another order among themselves. How a number is spelled, and other members of the file or of
  a possible reading, make no difference.
- A corner that's repeated straight after itself counts once when outlines are compared. An extra
  corner along a straight border makes another outline.
- A ruling for a village whose outline another village also has is saved, and is out of date at once.

### The report and flagged.csv
- A flagged visit's area counts for the district that it's filed under.
- A dry run doesn't list the folders that would be removed, and can't foresee a move that would fail.
- A refused run doesn't list what it skipped, even if that's why it found no visit.
- flagged.csv's first line ends at its first LF, and may be in any encoding that a spreadsheet saves, even
  UTF-16. If the file is filled in during a run, it's kept, the flags are only in the report, and the exit
  code is 3.
