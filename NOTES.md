# Notes

## Open questions
- Should a run that settles from flagged.csv itself keep that file if a row's ruling isn't saved, after a
  disk error or Ctrl-C? For now it's replaced as usual. The visit is flagged, but its row has to be typed again.

## Rules that must always hold
1. No visit is lost, doubled, overwritten or edited, even if a run is killed or the power fails. The
   number of visits and their total area are the same after every run. The only file that's ever
   saved in a visit's folder is its ruling.json.
2. A visit is only ever moved to the district and village that its position falls in.
3. A visit whose uncertainty crosses a border stays where it is, and is flagged.
4. A point exactly on a shared border belongs to one village: never both, and never neither. This
   holds wherever the rounded outlines coincide.
5. A wild reading doesn't drag a visit away from where its other readings agree that it is. Fine
   readings that agree with each other, and are wrong together, can't be told from right ones.
6. The only folders that are ever removed are empty district and village folders.
7. The area that one district loses is the area that others gain.
8. Where a visit has two fine readings, adding coarse ones never changes where it goes or whether
   it's flagged.
9. A fine reading that's no stray is discarded only if its circle reaches that of a sharper reading
   that's kept.
10. A walk whose readings all agree with one of them, and are equally accurate, loses none of them,
    and is flagged if they lie on both sides of a border.
11. A refused run changes nothing on the disk, and no sheet is silently ignored.
12. No visit is moved by a map that says it isn't in WGS 84.
13. A visit with a ruling is only ever moved to a village with the very outline that was ruled on.
    While the ruling stands, the visit is kept in or moved to that village, with no flag. Otherwise
    it stays, and is flagged. This and rule 16 are the only exceptions to rules 2 to 5, 8 and 10, which
    place every other visit.
14. A sheet with any mistake refuses the run. Its rulings are all saved before any move, and a killed
    run leaves none half written.
15. A slash in a village's name never makes another level of folders. Its folder has a hyphen in place
    of each, and no two villages share a folder.
16. A copy with no ruling is never moved, and never goes unflagged.
17. No visit in an ignored folder is counted or moved.
18. A filled-in flagged.csv that can be read is only replaced by a run whose sheet has the very same bytes.

## Other rules
- An accuracy of 0 means exact. Any other accuracy crosses a border that the point is on, so only
  then does the rule about shared borders decide a move.
- A visit whose name is taken in the right village is moved as NAME~2, or the next free number.
  NAME is shortened if that would be over 255 bytes. A visit that was to take the name of one that
  failed to leave stays too, and is flagged.
- Copies are found among the visits as the run first read them, by their rounded areas and readings. The
  first of the others goes by district, village and name, whether it's then moved, flagged or kept. A copy
  whose ruling is on the run's sheet, and couldn't be saved, is flagged for that.
- Every folder in a village is a visit, unless it's ignored. If its visit.json can't be read, it's flagged,
  and counts as a visit with no area.
- A visit.json that's a folder or a link, even a broken one, isn't missing. It can't be opened.
- A refused run doesn't list what it skipped, even if that's why it found no visit.
- Links, and a visit.json that's too near the top, are reported as skipped and left alone.
- A district or village folder that holds a visit.json, and isn't on the map, is taken for a visit at
  the wrong depth. Nothing in it is counted, moved or removed, and the report says so.
- While ARCHIVE itself holds a visit.json, no folders are removed.
- Outlines are refused if they give a place a name that's ignored, or name a district flagged.csv.
  So are names with a control character, or an invisible mark for the direction of text.
- A slash may be anywhere in a village's name. Its folder's name has to pass those rules, so /a is
  filed in -a, and ../a refuses the map.
- A run changes nothing if a district or village folder can't be listed, or if a feature lacks a name or
  isn't a Polygon or MultiPolygon of closed rings in degrees. Other mistakes in GeoJSON may go unnoticed.
- A `crs` may have other members beside its type and name, which are ignored. So is a `crs` among a
  feature's properties. A map in another datum is refused for that before any of its outlines is read.
- Outlines that differ only in the case of their folders' names are refused as duplicates. Folders are
  matched exactly, so a visit under "multan" is moved to "Multan".
- A visit in a gap between outlines, or where two overlap, is flagged. So is one near a border that's
  filed far from it: it isn't moved to the right district alone.
- A circle that only touches a border doesn't cross it.
- A village ends at its district's border, even if its own outline goes further.
- Place folders that were empty before the run are removed too. One with any file or ignored folder
  in it stays.
- A dry run doesn't list the folders that would be removed, and can't foresee a move that would fail.
- A flagged visit's area counts for the district that it's filed under.
- Areas are rounded to 4 places, and may be 0 to 1,000,000 acres. Coordinates are rounded to 7 places.
- Distances treat the ground nearby as flat, which doesn't hold at the poles or across longitude 180.
- A run reads the outlines when its turn comes, and not when it starts to wait.
- A visit's record and ruling are read again just before its move. If its area, readings or ruling
  have changed since the run began, it stays and is flagged, and the exit code is 3.
- Readings have changed if one is added, removed or edited, or if the possible ones or the impossible ones
  are put in another order among themselves. Any edit to an impossible one counts, even to a member such
  as its time. How visit.json is laid out, how a number is spelled, and other members of the file or of a
  possible reading make no difference.
- A corner that's repeated straight after itself counts once when outlines are compared. An extra
  corner along a straight border makes another outline.
- A ruling for a village whose outline another village also has is saved, and is out of date at once.
- A sheet is also refused if it isn't CSV in UTF-8, or if its header has one of the six columns twice.
  A blank line counts as a row, and the cells that a short row lacks are empty. Spaces aren't trimmed.
- However a sheet spells a right village, ruling.json and the mistake "out of reach" give its folder.
  One that isn't on the map is given as the sheet has it.
- A faulty row is given with its first mistake. Of two rows for one visit, the later is the faulty one.
- A ruling.json that's a folder or a link can't be read or replaced. One whose save failed only as it
  was synced is flagged as not saved, but later runs go by it if it's there.
- flagged.csv's first line ends at its first LF, and may be in any encoding that a spreadsheet saves, even
  UTF-16. The file is read again just before it's replaced. If it has been filled in since the run began,
  it's kept, the flags are only in the report, and the exit code is 3.
- Ctrl-C while rulings are being saved stops between two of them. The other rows' visits are flagged,
  and nothing is moved.
