# Notes

## Open questions about the spec
None.

## Rules that must always hold
1. A review that is still listed shows the shot list exactly as it stood, even after a kill.
2. A protected review is never given up. The edit is refused instead, and only if the protected
   reviews alone leave no room for it.
3. An edit happens whole or not at all. One that's refused costs no review, and one that was
   acknowledged is never lost.
4. Dropping a review frees precisely the copies that no other review needs, and that's the cost
   that was shown for it.
5. No review is given up for nothing, or to keep an unprotected one of a lower priority.
6. The side area never grows past its limit.
7. A damaged file is reported, and never shown as if it were the shot list.
8. An edit changes only the shots that it names.
9. Taking a review twice, with the same priority and protection and no edit between, keeps and loses
   the same other reviews as taking it once.
10. An edit never gives up a review and keeps its twin.

## Other rules
- Snapshots are twins if no edit changed anything between them, whichever release took them. An edit
  that's refused, or leaves every shot as it was, doesn't part them. One that's undone later does.
- When room has to be made, unprotected twins of the same priority are weighed as one snapshot.
  `drop` and `snapshots` take each twin alone.
- A shot has just its five fields, and a status is free text.
- A shot has to fit in one page, which allows about 4,000 bytes for all its fields.
- A new shot goes on the first page with room, as does one that has outgrown its own, even where
  that costs a copy, a review or a refusal. More pages would make every later review dearer.
- Names are compared and sorted byte for byte. They can't be blank, have a space at either end or
  hold a control character.
- Costs are in whole pages. An edit that changes nothing costs none.
- A snapshot costs nothing when it's taken, so protecting one always succeeds and reserves no room.
- A snapshot that was given up is named by `snapshots` until it's dropped or its name is used again.
- Freed slots and emptied pages are used again, but the files don't shrink.
- An import never removes a shot. A column that's left out leaves that field alone, and an empty
  cell clears it. An unknown column or a shot that's listed twice refuses the whole file. Its cells
  may be separated by commas, semicolons, tabs or bars, whichever its header has.
- A listing shows a line break or another control character in a field as �. Times are in UTC.
- If an edit is committed but can't be put in place, the command warns and exits with 0. Reads show
  the edit, and the next edit finishes it.
- A command keeps to the store that it opened, even if that folder is renamed or replaced meanwhile.
  The folder may be reached through a link, but its three files can't be symbolic links.
- A damaged catalog or a missing file stops every command. A damaged live page stops every edit, and
  every listing that needs it, but not the taking of a snapshot. A damaged copy stops only the
  listings of the snapshots that read it.
- A damaged store is mended by restoring a backup. There's no repair and no export.
- A live file that's longer than the catalog says, as when only the catalog was restored, stops
  every change and the listing of today's shots. Snapshots can still be read. An older catalog that
  still fits the live file isn't noticed, and has the snapshots of its own day.
