# Notes

## Open questions about the spec
- **Should a new shot go on a new page when the side area is full?** Here it goes on the first page
  with room, as does a shot that has outgrown its own, and that page may need a copy. So after
  `init --side-pages 0`, `set a` and `snapshot r`, `set b` gives up r, or is refused if r is
  protected. A new page would cost no copy, but would spread the list over more pages.
- **Should reviews that share their copies be weighed together?** Here each is weighed alone, so two
  with no edit between them each free nothing, and go last. Four reviews of one page each may then
  go, where those two would have freed five.
- **Are names that look alike the same name?** Here they aren't. An é that's one character and one
  that's two make two shots, and so does a zero-width space. Merging them would have to settle what
  becomes of stores that already have both.
- **Is a way to repair or export a store needed?** Here there's none. One damaged live page stops
  every edit until a backup is restored, and a note's line breaks can't be read out again.
- **How do priority and freed space weigh against each other?** Here priority decides first, and
  freed space decides among equals. So several low-priority reviews may go to save one of a higher
  priority.
- **What is in a shot?** The spec doesn't say. Here it's a name, a status, an artist, a length in
  frames and a note. A status is free text, since each studio has its own stages.
- **May a protected snapshot be dropped by hand?** Here it may not, until it's unprotected.

## Rules that must always hold
1. A review that is still listed shows the shot list exactly as it stood, even after a kill.
2. A protected review is never given up. The edit is refused instead, and only if the protected
   reviews alone leave no room for it.
3. An edit happens whole or not at all. One that's refused costs no review, and one that was
   acknowledged is never lost.
4. Dropping a review frees precisely the copies that no other review needs, and that's the cost
   that was shown for it.
5. No review is given up for nothing, or to keep an unprotected one of a lower priority.
6. The side area never grows past its limit.
7. A damaged file is reported, and never shown as if it were the shot list.
8. An edit changes only the shots that it names.

## Other rules
- A shot has to fit in one page, which allows about 4,000 bytes for all its fields.
- Names are compared and sorted byte for byte. They can't be blank, have a space at either end or
  hold a control character.
- Costs are in whole pages. Adding a shot to a page that has room overwrites that page, so it can
  cost a copy. An edit that changes nothing costs none.
- A snapshot costs nothing when it's taken, so protecting one always succeeds and reserves no room.
- A snapshot that was given up is named by `snapshots` until it's dropped or its name is used again.
- Freed slots and emptied pages are used again, but the files don't shrink.
- An import never removes a shot. A column that's left out leaves that field alone, and an empty
  cell clears it. An unknown column or a shot that's listed twice refuses the whole file. Its cells
  may be separated by commas, semicolons, tabs or bars, whichever its header has.
- A listing shows a line break or another control character in a field as �. Times are in UTC.
- If an edit is committed but can't be put in place, the command warns and exits with 0. Reads show
  the edit, and the next edit finishes it.
- A command keeps to the store that it opened, even if that folder is renamed or replaced meanwhile.
  The folder may be reached through a link, but its three files can't be symbolic links.
- A damaged catalog or a missing file stops every command. A damaged live page stops every edit, and
  every listing that needs it, but not the taking of a snapshot. A damaged copy stops only the
  listings of the snapshots that read it.
- A live file that's longer than the catalog says, as when only the catalog was restored, stops
  every change and the listing of today's shots. Snapshots can still be read. An older catalog that
  still fits the live file isn't noticed, and has the snapshots of its own day.
