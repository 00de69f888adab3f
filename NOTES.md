# Notes

## Open questions about the spec
None.

## Rules that must always hold
1. A review that is still listed shows the shot list exactly as it stood, even after a kill.
2. A protected review is never given up. The edit is refused instead, and only if the protected
   reviews alone leave no room for it. So is a shrink. A restore is also refused as rule 12 says.
3. An edit or a shrink happens whole or not at all. One that's refused costs no review, and one that
   was acknowledged is never lost.
4. Dropping a review frees precisely the copies that no other review needs, and that's the cost
   that was shown for it.
5. No review is given up for nothing, or to keep an unprotected one of a lower priority.
6. The side area never grows past its limit.
7. A damaged file is reported, and never shown as if it were the shot list.
8. An edit changes only the shots that it names.
9. Taking a review twice, with the same priority and protection and no edit between, keeps and loses
   the same other reviews as taking it once.
10. An edit or a shrink never gives up a review and keeps its twin.
11. After a restore, each shot that it covers is exactly as in its source, and no other has changed.
12. A restore never gives up its source. It's refused if the source and the protected reviews
    wouldn't fit, or if the source is unprotected and a review of a higher priority would go.
13. A diff shows every difference, and nothing else.
14. A dry run changes no byte of the store, and names exactly the changes and the lost reviews of
    the real edit run next, or gives its refusal.
15. After a shrink that succeeds, the limit is N, and the side area takes at most N pages on disk.
16. A shrink changes no shot in today's list, and parts no twins. One that's refused changes no byte
    of the store.
17. Putting back one file alone never hides or erases a shot, or erases a review's copy, without a
    report, within README.md's limits. A store that a kill or a power cut left opens by itself,
    whichever release wrote it.
18. A shot's page doesn't depend on whether it came by `set`, `import` or `restore`.
19. Steady listings never shut out an edit, nor steady edits a listing.

## Other rules
- Snapshots are twins if no edit changed anything between them, whichever release took them. An edit
  that's refused, or leaves every shot as it was, doesn't part them. One that's undone later does.
- When room has to be made, unprotected twins of the same priority are weighed as one snapshot.
  `drop` and `snapshots` take each twin alone.
- A restore is refused for a review of a higher priority even if an import of the same values would
  have cost that review too. It doesn't look for other victims. The message names the oldest such
  review.
- A restore sets shots and doesn't bring back old pages, so it frees none of its source's copies.
- A dry run opens the store as its edit would. So it takes its turn like an edit, and is refused if
  the files can't be opened for writing. It can't foresee a write that fails, as on a full disk.
- A shot has just its five fields, and a status is free text.
- A shot has to fit in one page, which allows about 4,000 bytes for all its fields.
- A shot goes on the first page with room even where that costs a review or a refusal. More pages
  would make every later review dearer.
- Names are compared and sorted byte for byte. They can't be blank, have a space at either end or
  hold a control character.
- Costs are in whole pages. An edit that changes nothing costs none.
- A snapshot costs nothing when it's taken, so protecting one always succeeds and reserves no room.
- A snapshot that was given up is named by `snapshots` until it's dropped or its name is used again.
- Freed slots and emptied pages are used again, but only `shrink` gives disk space back, and only the
  side file's.
- A shrink moves the copies that lie past the new limit into free slots, so it briefly needs disk
  room for those. If one of them is damaged, it exits with 3 and changes nothing.
- If a shrink is committed but can't be put in place, it exits with 3, because of rule 15, and its
  message names the reviews that it gave up. The new limit holds. The same shrink finishes the job,
  as does the next edit, and so too after a kill.
- A number of pages above 2^56 is a wrong command line, for `shrink` as for `init` and `grow`.
- An import never removes a shot. A column that's left out leaves that field alone, and an empty
  cell clears it. An unknown column or a shot that's listed twice refuses the whole file. Its cells
  may be separated by commas, semicolons, tabs or bars, whichever its header has. A second header
  is noticed even if it has another separator, or another number of columns.
- A listing shows a line break or another control character in a field as �. Times are in UTC.
- If an edit is committed but can't be put in place, the command warns and exits with 0. Reads show
  the edit, and the next edit or shrink finishes it, unless that one is refused or is a dry run.
- A change that's killed while it waits holds nobody up. One that's only suspended, as by Ctrl-Z,
  keeps its place. An earlier release's commands still take turns, but its listings don't give way.
- A command keeps to the store that it opened, even if that folder is renamed or replaced meanwhile.
  The folder may be reached through a link, but its three files can't be symbolic links.
- A damaged catalog or a missing file stops every command. A damaged live page stops every edit and
  shrink, and every listing that needs it, but not the taking of a snapshot. A damaged copy stops
  only the listings, diffs and restores of the snapshots that read it, whichever shots they name,
  and a shrink that has to move it.
- A damaged store is mended by restoring a backup. There's no repair and no export.
- A live file that's longer than the catalog says, or doesn't match where a page is waiting, stops
  every change and the listing of today's shots. Snapshots can still be read.
- An earlier release reads this one's stores, except while an edit that overwrites a page is waiting.
  It then says that the catalog is damaged, until this release's next edit or shrink.
