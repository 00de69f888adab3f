# Reviews
The three bugs below have since been fixed, as have the shrink with an older catalog and the joined
CSV files. README.md now gives the rule for a page's room. The owner has left the other points as built.

## 2027-01-08, at ae6c910
One bug was found. `shrink` met its ticket in all that was tried, and no retained review ever read
wrongly.

### Tried, on the built program
- 20,000 generated commands against a separate model of victims, costs, refusals and the side file's
  size. 2,800 of them met a kill, an I/O error or a full disk at a write, sync, cut or rename.
- 60 histories of shots that move between pages, with restores, shrinks and a dry run of each edit.
- Seven processes at once, editing, taking reviews, shrinking, growing and reading.
- Odd numbers, names and CSV files, a listing piped into `import`, links, a side file that was cut
  short or damaged, and a catalog from an earlier day.
- 2,000 reviews of 20,000 shots, with 218,000 copies. A shrink that gave up 1,082 of them took 19 s.

### Bug: an import passes over the first page with room, and that can cost a review
    x() { head -c "$1" /dev/zero | tr '\0' x; }
    shots init --side-pages 2
    shots set A --note "$(x 2800)"
    shots set B --note "$(x 2000)"
    shots set C --note "$(x 2000)"
    shots snapshot lun
    shots set A --status ok
    printf 'shot,note\nD,%s\nE,%s\n' "$(x 1000)" "$(x 100)" > new.csv
    shots import new.csv

**Right answer:** the import prints nothing, and `lun` stays. NOTES.md says that a new shot goes on
the first page with room, which the owner settled in the ticket on twins. For D that's B's page, and
for E it's A's, which already has its copy. So `lun` needs 2 pages, and fits. That's what happens if
D and then E are added by `set`, or if the file's two rows are swapped.

**What it did:** it printed `gave up lun to make room`. With `snapshot lun --protect`, it refused the
import with exit code 4, saying that protected snapshots would need 3 pages.

### For the owner to decide
README.md or NOTES.md allows each of these, but each could hurt a user. All were seen.
1. **With an older catalog in place, a shrink erases newer reviews' copies without a word.** Run
   `init --side-pages 8` and `set A --status 1`, and back up `catalog`. Run `snapshot lun --protect`
   and `set A --status 2`, set that catalog aside, and restore the older one alone. `list` and `set`
   now report damage, but `shrink 8` exits with 0 and empties `side`. With the right catalog back,
   `list --at lun` exits with 3, where without the shrink it reads. Should a shrink refuse a live
   file that doesn't match the catalog?
2. **Growing, restoring and shrinking back can cost the review that was restored.** With a limit of
   1, run `set A --status 1`, `snapshot lun`, `set A --status 2` and `snapshot mar --protect`. Then
   `restore lun A` is refused, and says to grow. After `grow 2` and the restore, `shrink 1` gives up
   `lun`. That's the ticket's own use, and no dry run warns of it.
3. **A shrink can give up a sound review to keep one that can't be read.** Give `lun` priority 1 and
   `mar` 0, with one copy each, and damage `lun`'s. `shrink 1` gives up `mar`, exits with 0 and
   doesn't mention the damage. No readable review is left.
4. **Two old reviews that are one edit apart can outlive every newer one.** Two such held 11 pages,
   and three newer ones 3 each. `shrink 11` gave up all three newer ones, where losing the old pair
   would have done. The owner accepted this for edits, but one shrink can cost many reviews at once.

## 2027-01-08, a second review, at b1ce8f6
Two more bugs were found. No retained review ever read wrongly.

### Tried, on the built program
- 150 histories of 40 commands against a plain model, with 777 kills. The first release began each
  store, and today's program went on with imports, restores, diffs and shrinks.
- 13,000 restores of one file from those histories' earlier days, including days just after a kill.
- An edit among steady readers, Ctrl-C and other signals at each sync, closed and full outputs, and a
  limit on file size. The hidden file that a kill leaves is cleared by the next change.
- Options in odd places, odd CSV headers, quotes and line ends, text that isn't UTF-8, a store inside
  another, and file modes.
- A million shots with one long note, and up to 5,555 reviews of 20,000 shots.

### Bug 1: a catalog backed up after a kill hides newer shots, and the next edit erases them
    shots init
    shots set A --status layout
    # Kill an edit after its commit.
    strace -f -o /dev/null -e inject=renameat:signal=KILL:when=2 shots set A --status anim
    cp shots.store/catalog backup      # no command is running
    shots set B --status ok
    cp backup shots.store/catalog
    shots list
    shots set C

**Right answer:** the last two commands exit with 3 and change nothing, as they do if the edit wasn't
killed. README.md says that restoring one file alone loses no shot unreported, and rule 7 in NOTES.md
that damage is never shown as the shot list. NOTES.md excuses only a catalog that still fits the live
file, and this one doesn't: `live` holds B, which it has never seen.

**What it did:** `list` showed A alone and exited with 0. `set C` exited with 0, and wiped B from
`live`, where it had been until then. Putting the newer catalog back now only reports damage.

### Bug 2: an edit never gets its turn while listings overlap
    shots init
    { echo shot,status; seq -f 'SH%g,layout' 20000; } > all.csv
    shots import all.csv
    for i in 1 2 3 4 5 6 7 8; do
      timeout 120 sh -c 'while :; do shots list > /dev/null; done' &
    done
    sleep 1; time shots set SH1 --status ok

**Right answer:** the edit waits for the listings that are under way, which take 0.03 s each.
README.md says that commands that run at the same time take turns. Alone, the edit takes 0.01 s.

**What it did:** on four cores it waited 119 s, until the readers stopped. In a second run, about
14,000 listings went ahead of it. After 10 s it said to "end the run that has" the lock, though no one
run kept it. With a million shots, three readers were enough. With 2,000 shots and eight readers, it
waited only 0.1 s.

### For the owner to decide
Nothing rules these out, but each could hurt a user. All were seen.
1. **A restore can be refused although the same shots fit, restored one at a time.** With a limit of
   1, set A with a note of 2,500 bytes, B with none, and C with one of 1,000 that's then cleared. Run
   `snapshot lun --protect`, clear A's note and give B one of 2,500. `restore lun --all` exits with 4,
   but `restore lun B` and then `restore lun A` succeed. Its ticket asks for the order of name.
2. **One long note widens every row of a diff.** With a million changed statuses and one added note
   of 4,000 bytes, `restore lun --all --dry-run` printed 4 GB, and took 14 s and 8 GB of memory.
   README.md gives "up to 10 s and 2.1 GB".
3. **A page has "room" for a new shot only up to three quarters full,** which neither README.md nor
   NOTES.md says. New shots with notes of 2,000 and 1,100 bytes took two pages.
4. **Two CSV files joined end to end add a shot named `shot`,** from the second header, if they have
   no `frames` column. The import doesn't mention it.
5. **`set` takes a field that isn't UTF-8,** which `import` refuses. `Chloé` in Latin-1 is accepted,
   and listed as `Chlo�`.
6. **A shrink's time grows as the square of the reviews.** With 40 shots edited between reviews,
   `shrink 256` took 5 s for 1,500 reviews, 22 s for 3,000 and 75 s for 5,555.
