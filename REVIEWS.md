# Reviews

## 2027-01-08, at ae6c910
One bug was found. `shrink` met its ticket in all that was tried, and no retained review ever read
wrongly.

### Tried, on the built program
- 20,000 generated commands against a separate model of victims, costs, refusals and the side file's
  size. 2,800 of them met a kill, an I/O error or a full disk at a write, sync, cut or rename.
- 60 histories of shots that move between pages, with restores, shrinks and a dry run of each edit.
- Seven processes at once, editing, taking reviews, shrinking, growing and reading.
- Odd numbers, names and CSV files, a listing piped into `import`, links, a side file that was cut
  short or damaged, and a catalog from an earlier day.
- 2,000 reviews of 20,000 shots, with 218,000 copies. A shrink that gave up 1,082 of them took 19 s.

### Bug: an import passes over the first page with room, and that can cost a review
    x() { head -c "$1" /dev/zero | tr '\0' x; }
    shots init --side-pages 2
    shots set A --note "$(x 2800)"
    shots set B --note "$(x 2000)"
    shots set C --note "$(x 2000)"
    shots snapshot lun
    shots set A --status ok
    printf 'shot,note\nD,%s\nE,%s\n' "$(x 1000)" "$(x 100)" > new.csv
    shots import new.csv

**Right answer:** the import prints nothing, and `lun` stays. NOTES.md says that a new shot goes on
the first page with room, which the owner settled in the ticket on twins. For D that's B's page, and
for E it's A's, which already has its copy. So `lun` needs 2 pages, and fits. That's what happens if
D and then E are added by `set`, or if the file's two rows are swapped.

**What it did:** it printed `gave up lun to make room`. With `snapshot lun --protect`, it refused the
import with exit code 4, saying that protected snapshots would need 3 pages.

### For the owner to decide
README.md or NOTES.md allows each of these, but each could hurt a user. All were seen.
1. **With an older catalog in place, a shrink erases newer reviews' copies without a word.** Run
   `init --side-pages 8` and `set A --status 1`, and back up `catalog`. Run `snapshot lun --protect`
   and `set A --status 2`, set that catalog aside, and restore the older one alone. `list` and `set`
   now report damage, but `shrink 8` exits with 0 and empties `side`. With the right catalog back,
   `list --at lun` exits with 3, where without the shrink it reads. Should a shrink refuse a live
   file that doesn't match the catalog?
2. **Growing, restoring and shrinking back can cost the review that was restored.** With a limit of
   1, run `set A --status 1`, `snapshot lun`, `set A --status 2` and `snapshot mar --protect`. Then
   `restore lun A` is refused, and says to grow. After `grow 2` and the restore, `shrink 1` gives up
   `lun`. That's the ticket's own use, and no dry run warns of it.
3. **A shrink can give up a sound review to keep one that can't be read.** Give `lun` priority 1 and
   `mar` 0, with one copy each, and damage `lun`'s. `shrink 1` gives up `mar`, exits with 0 and
   doesn't mention the damage. No readable review is left.
4. **Two old reviews that are one edit apart can outlive every newer one.** Two such held 11 pages,
   and three newer ones 3 each. `shrink 11` gave up all three newer ones, where losing the old pair
   would have done. The owner accepted this for edits, but one shrink can cost many reviews at once.
