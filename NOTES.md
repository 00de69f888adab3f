# Notes

## Open questions about the spec
None.

## Rules that must always hold
1. A review that is still listed shows the shot list exactly as it stood, even after a kill.
2. A protected review is never given up, and a restore never gives up its source. The edit, shrink
   or restore is refused instead, and only if those reviews alone leave no room for it. A restore
   is also refused if its source is unprotected and a review of a higher priority would go.
3. Dropping a review frees precisely the copies that no other review needs, and that's the cost
   that was shown for it.
4. An edit or a shrink happens whole or not at all. One that's refused changes no byte of the store,
   and one that was acknowledged is never lost. A store that a kill or a power cut left opens by
   itself, whichever release wrote it.
5. No review is given up for nothing, or to keep an unprotected one of a lower priority.
6. An edit or a shrink never gives up a review and keeps its twin, and a shrink parts no twins.
   Taking a review twice, with the same priority and protection and no edit between, keeps and loses
   the same other reviews as taking it once.
7. The side area never grows past its limit. After a `shrink N` that succeeds, the limit is N, and
   the side area takes at most N pages on disk.
8. A damaged file is reported, and never shown as if it were the shot list. Within README.md's
   limits, putting back one file alone never hides or erases a shot, or erases a review's copy,
   without a report.
9. An edit changes only the shots that it covers, and a shrink changes none. A restore leaves each
   shot that it covers exactly as in its source.
10. A shot's page doesn't depend on whether it came by `set`, `import` or `restore`.
11. A diff shows every difference, and nothing else.
12. A dry run changes no byte of the store, and names exactly the changes and the lost reviews of
    the real edit run next, or gives its refusal.
13. Steady listings never shut out an edit, nor steady edits a listing.

## Other rules
### Shots and sheets
- A status is free text. A shot has to fit in one page, which allows about 4,000 bytes for all its
  fields.
- Names are sorted byte for byte. They can't be blank, have a space at either end or hold a control
  character.
- A listing shows a line break or another control character in a field as �. It does the same for
  bytes that aren't UTF-8, which `set` accepts in a field and `import` refuses.
- An import never removes a shot. A column that's left out leaves that field alone, an empty cell
  clears it, and an empty row is skipped. An unknown column or a shot that's listed twice refuses
  the whole file.
- A sheet's cells may be separated by commas, semicolons, tabs or bars, whichever its header has. A
  second header is noticed even if it has another separator, or another number of columns.

### Reviews and room
- Costs are in whole pages. An edit that changes nothing costs none. Nor does taking a review, so
  protecting one always succeeds and reserves no room.
- An edit that's refused, or leaves every shot as it was, doesn't part twins. One that's undone
  later does. `drop` and `snapshots` take each twin alone.
- A review that was given up is named by `snapshots` until it's dropped or its name is used again.
- A restore is refused for a review of a higher priority even if an import of the same values would
  have cost that review too. It doesn't look for other victims, and the message names the oldest
  such review. Nor does it try its shots in another order, which might fit.
- A restore sets shots and doesn't bring back old pages, so it frees none of its source's copies.
- A shot goes on the first page with room even where that costs a review or a refusal. More pages
  would make every later review dearer.
- Freed slots and emptied pages are used again, but only `shrink` gives disk space back, and only the
  side file's.
- A number of pages above 2^56 is a wrong command line.

### Damage and failures
- A damaged catalog or a missing file stops every command. A damaged live page stops every edit and
  shrink, and every listing that needs it, but not the taking of a review.
- A live file that's longer than the catalog says, or doesn't match where a page is waiting, stops
  every change and the listing of today's shots. Reviews can still be read.
- A damaged copy stops only the listings, diffs and restores of the reviews that read it, whichever
  shots they name, and a shrink that has to move it, which then changes nothing. The choice of
  victims doesn't look for damage, so a sound review can be given up to keep one that can't be read.
- A damaged store is mended by restoring a backup. There's no repair and no export.
- If an edit is committed but can't be put in place, the command warns and exits with 0, and reads
  show the edit. If a shrink can't, it exits with 3 because of rule 7, and its message names the
  reviews that it gave up. The new limit holds. In both cases, and after a kill, the next edit or
  shrink finishes the job, unless that one is refused or is a dry run.
- A dry run is refused if the files can't be opened for writing. It can't foresee a write that
  fails, as on a full disk.

### Sharing a store
- A change that's killed while it waits holds nobody up. One that's only suspended, as by Ctrl-Z,
  keeps its place.
- The store's folder may be reached through a link, but its three files can't be symbolic links.
- An earlier release takes turns with this one, but its listings don't give way to a waiting change.
  It reads this one's stores, except while an edit that overwrites a page is waiting. It then says
  that the catalog is damaged, until this release's next edit or shrink.
