# shots

`shots` is a command that keeps an animation studio's shot list, and lets its production
coordinators see that list as it stood at each review. They can compare a review with today's list,
and put shots back as they were.

A review is kept as a **snapshot**, so the two words mean the same thing here, and the commands use
the second. Taking one copies nothing. The list lives in one file of 4 KiB pages that's edited in
place, and before a page is first overwritten, it's copied to a **side area** of limited size. One
copy serves every snapshot that saw that page. When the side area fills, unprotected snapshots are
given up. A protected one never is: the edit is refused instead.

## A first session
Build the program with `stet release -o out/shots`, and put the folder `out` on your PATH. Then run
these commands in an empty folder. The lines that don't begin with `$` are what they print.

Make a store, import a sheet, and keep Monday's review as a protected snapshot:

```console
$ echo 'shot,status,artist,frames' > shots.csv
$ echo 'SH010,layout,Chloé,48' >> shots.csv
$ echo 'SH020,anim,Inès,96' >> shots.csv
$ shots init
$ shots import shots.csv
$ shots snapshot lundi --protect
```

Work goes on, and someone removes SH020 by mistake. The review still shows the list as it stood:

```console
$ shots set SH010 --status anim --frames 60
$ shots remove SH020
$ shots list --at lundi
shot   status  artist  frames  note
SH010  layout  Chloé       48
SH020  anim    Inès        96
$ shots diff lundi
shot   change   field   before  after
SH010  changed  status  layout  anim
SH010  changed  frames  48      60
SH020  removed
0 added, 1 removed, 1 changed
```

To undo the mistake, try the restore with `--dry-run`, and then make it. The work on SH010 stays:

```console
$ shots restore lundi SH020 --dry-run
shot   change  field  before  after
SH020  added
1 added, 0 removed, 0 changed
$ shots restore lundi SH020
1 added, 0 removed, 0 changed
$ shots list
shot   status  artist  frames  note
SH010  anim    Chloé       60
SH020  anim    Inès        96
```

Monday's review now costs one page, and a new one costs nothing yet. Your times will differ. If the
side area is cut down to that one page, the next edit has to give up the unprotected review:

```console
$ shots snapshot mardi
$ shots snapshots
snapshot  taken (UTC)       protected  priority  copies  shared  frees
lundi     2027-01-08 14:05  yes               0       1       0      1
mardi     2027-01-08 14:05  no                0       0       0      0
side area: 1 of 256 pages used, 1 by protected snapshots
$ shots shrink 1
$ shots set SH010 --status ok --dry-run
shot   change   field   before  after
SH010  changed  status  anim    ok
0 added, 0 removed, 1 changed
would give up mardi to make room
$ shots set SH010 --status ok
gave up mardi to make room
```

## The commands
| Command | What it does |
|-|-|
| `init [--side-pages N]` | Makes a store. The side area holds 256 pages unless you say otherwise |
| `set SHOT [--status S] [--artist A] [--frames N] [--note T]` | Adds a shot, or changes those fields |
| `remove SHOT` | Removes a shot |
| `import FILE` | Sets a shot for each row of a UTF-8 CSV file, as one edit. Its columns are `shot`, and any of `status`, `artist`, `frames` and `note` |
| `list [SHOT...] [--at SNAPSHOT]` | Shows shots, as they are or as they stood |
| `diff SNAPSHOT [SHOT...] [--to SNAPSHOT]` | Shows what changed from a snapshot to today's list, or to another snapshot |
| `restore SNAPSHOT SHOT...`, `restore SNAPSHOT --all` | Puts shots back as they stood, as one edit. One that was added since is removed |
| `snapshot NAME [--priority N] [--protect]` | Takes a snapshot. The usual priority is 0 |
| `snapshots` | Shows when each snapshot was taken, in UTC, and its cost: its `copies`, how many are `shared`, and how many a drop `frees` |
| `protect NAME`, `unprotect NAME`, `priority NAME N` | Change how a snapshot is treated |
| `drop NAME` | Deletes an unprotected snapshot |
| `grow N` | Raises the side area's limit to N pages |
| `shrink N` | Lowers that limit to N pages, which may be 0, and gives the disk space back |

`set`, `remove`, `import` and `restore` take `--dry-run`, which changes nothing. It shows the edit as
`diff` would, and then the snapshots that it would give up, or else gives the edit's refusal.

The store is the folder `shots.store`, or the one that `--store DIR` names. The exit code is 1 for a
request that's refused, 2 for a wrong command line, 3 for a file that's damaged or can't be read or
written, and 4 if the snapshots that have to stay leave no room.

Commands that run at the same time take turns. Listings and diffs run side by side, and work on a
read-only store. A dry run, or a command that changes the store, waits for the listings under way,
and later ones wait for it. If several changes are waiting, they go in no set order, and the listings
that are waiting get their turn in between.

An import takes one sheet. A later row is a second header if one of its cells is `shot` and every
cell is a column's name, ignoring a byte-order mark. That refuses the whole file, and the message
gives the line. A row such as `shot,ok` is still a shot.

Names are the same only if they're the same byte for byte. Beware that é can be written as one
character, or as an e and a separate accent. The two look alike, but name different shots or
snapshots.

## Which snapshots are given up
The lowest priority goes first. Among equals it's the one that really frees the most, counting the
copies that the edit would have had to make for it, and then the oldest. Once the edit fits, each
victim gets another chance, the last first, and stays if there's room for it after all.

Snapshots are twins if no edit changed anything between them. Unprotected twins of the same priority
are weighed as one snapshot, which frees what losing them all would and is as old as the oldest.
They go together, and get their other chance together. A twin that's protected, or has another
priority, is weighed apart. While it stays, its twins cost nothing, so they stay too.

Reviews that are even one small edit apart are weighed apart. If they share most of their copies,
each frees little alone, so they can outlive newer reviews however much room they hold. The remedy
is to lower their `priority`, or to `drop` them.

A restore makes room as if its source were protected, for that edit only, so the source and its
twins stay. It's refused if the source and the protected snapshots wouldn't fit together, or if the
source is unprotected and a snapshot of a higher priority would go. The remedy is to `grow` the side
area, and `shrink` it afterwards.

A shrink costs no snapshot if the pages in use fit in the new limit. Otherwise snapshots go in the
same order as for an edit, and it names each. That can include the source of an earlier restore. It
has no `--dry-run`, so `protect` what has to stay: if the protected snapshots wouldn't fit, the
shrink is refused with exit code 4, and changes nothing.

## How it's stored
A store has three files: `live`, `side` and `catalog`. An edit commits by replacing `catalog` with
one that also holds the pages to be written. Only then are `side` and `live` changed, and those
pages dropped from `catalog`. So a large edit briefly needs disk room beyond the side area, and a
backup needs all three files from a moment when no command is running. Restore them together too.

A shot stays on its page for as long as it fits there. One that's new, or has outgrown its page, goes
on the first page with room, even where that costs a copy. A page has room for it if it's empty, or
would be at most three quarters full. An import or a restore puts each shot where it would go if its
changes were made one at a time, in the same order. An import follows its rows. A restore removes
first, and then goes in order of name.

A shrink moves the copies that lie past the new limit into free slots. It commits them in the same
way, and only then cuts `side`. So it briefly needs disk room for those copies. If a shrink is
killed, or says that the space may not be given back, run it again.

## Speed and limits
- Listing or editing shots reads the whole list into memory, and an edit writes only the pages that
  change. With a million shots, an edit took 0.2 s, and an import of them all 1.5 s and 660 MB.
- A diff, a restore or a dry run holds two lists. With a million shots, that took 2 s and 700 MB
  with few differences, and 10 s and 2.1 GB when every field of every shot differed.
- One long value in a diff's `before` column pads every changed row, so it can cost far more than
  that. With 100,000 changes, a note of 4,000 bytes took the output from 4 MB to 404 MB.
- A shrink needs memory for twice the copies that it moves. Halving a side area of 2.9 GB, with
  every copy that was left to be moved, took 6 s and 2.9 GB.
- A shrink that gives up most reviews takes time that grows about as the square of their number.
  With 20,000 shots, it took 0.7 s for 750 reviews and 4.5 s for 1,500.

## If one file is put back alone
A `live` file that doesn't match the catalog is reported as damage. A listing of today's shots, an
edit or a shrink then exits with 3 and changes nothing, so the right file can still be put back. For
a shrink, that comes before any refusal.

After a kill or a power cut, an edit's pages may be waiting in `catalog`, and half written in `live`.
One rule tells that from an old catalog: **where a page is waiting, `live` doesn't match if it has a
readable page of shots there, with a 512-byte block that's from neither before the edit nor after
it.** Anything else is taken as half written, and the next edit writes over it.

So an old catalog isn't noticed in these cases:
- `live` is again as that catalog describes it, byte for byte. Either the later edits were undone, or
  there was just one, which was still waiting in the catalog that was replaced, and is lost with it.
- The later edits only undid the old catalog's waiting edit, or whole blocks of it, as by setting a
  shot just as it was before that edit removed it.
- They changed only its waiting pages, and those have since become unreadable.
- They changed only pages that its waiting edit overwrites, and an earlier release committed that
  edit, so there's no record of what those pages held before.

The store then shows the list and the snapshots of that catalog's day. The next edit or shrink may
erase the rest, including the copies of later snapshots.

## What's proved, and what isn't
A rule that's proved holds for every input, and one that's tested has been tried on many. These are
the short answers for the promises in SPEC.md:

- **A retained snapshot always reads as it did when taken.** It's proved that no commit loses one of
  its pages or changes that page's checksum, and each page is checked against its checksum as it's
  read. That this holds **even after a kill** is only tested.
- **A protected snapshot is never sacrificed, so the write is refused instead.** This is proved. So
  is that an edit is refused for lack of room only if the protected snapshots wouldn't fit, apart
  from a restore, which also has to keep its source.
- **Dropping a snapshot frees precisely the copies that no other needs.** This is proved, and so is
  that their number is the one that the catalog counts as `frees`.
- **The side area is limited, and snapshots go by priority and by the space that they'd really
  free.** It's proved that the catalog keeps to the limit, and chooses by that rule. The size of the
  side file on disk is only tested.

The proofs cover four parts of the program, each by itself. That a command joins them up rightly,
and what it prints, are only tested. The rest of this section gives the details.

### Proved of the catalog
The catalog decides where every page goes, and which snapshots are given up (src/catalog.stet,
src/eviction.stet).
- A new snapshot has the live pages as they stand. While it's kept, it finds each of them in exactly
  one place, and finds no other page.
- Before an edit overwrites a page that a snapshot needs, or a shrink cuts it off, the catalog
  orders it copied to a slot that nothing else uses.
- A protected snapshot is never given up or dropped. A restore keeps its source, and leaves its
  protection as it was.
- An edit or a shrink is refused for lack of room exactly when the protected snapshots wouldn't fit,
  and a restore exactly on the two grounds above. A shrink is also refused if it would raise the
  limit. A refusal changes nothing.
- The snapshots that go are those that the rule above names. One only goes if it wouldn't fit even
  without every unprotected one of a lower priority. If losing one of the lowest priority would make
  room, no second one is lost. Here twins that are weighed as one count as one, and a restore's
  source counts as protected.
- Two snapshots count as twins exactly when they share every page. No edit or shrink gives up one
  and keeps the other.
- A later twin of the same priority and protection makes no difference to which other snapshots an
  edit or a shrink keeps. For a twin of a restore's source, that's only tested.
- A shrink sets the limit, changes no live page and parts no twins. If the copies fit, it gives up
  no snapshot.
- A drop frees precisely the copies that no other snapshot reads. The catalog's counts of `copies`,
  `shared`, `frees`, pages in use and pages used by protected snapshots are right.
- The catalog never has more slots than the limit, or a copy that no snapshot reads.

These take an edit's pages as given.

The rules on twins are proved for one edit or shrink at a time. Over a whole history, it's only
tested that twins are just the snapshots with no edit between them, and that one costs no other.

### Proved of saving a change
A commit is one replacement of the `catalog` file, and the pages that it holds wait there to be
written to `live` and `side` (src/pager.stet, src/commit_rules.stet).
- A commit keeps each protected snapshot. Each page of a snapshot that stays is either left alone,
  or waits in the commit with the checksum that it had.
- An edit is one commit, which holds its pages and no other live ones. A shrink is one commit too.
  Neither a shrink nor a change to the snapshots changes a live page.
- An edit or a shrink that's refused commits nothing, and puts no earlier edit in place. Nor does a
  dry run.
- For the same pages, a dry run names exactly the snapshots that the edit gives up, and is refused
  exactly when the edit is.
- A shrink reads every live page against its checksum before it writes anything or is refused.
- A shrink only succeeds once `side` has been cut to fit the limit, and the moved copies have been
  written. That the cut is synced, and that those copies don't lengthen the file again, are only
  tested. So the file's final size isn't proved.
- Only waiting pages are written to `live` and `side`, each in its place. They stay in `catalog`
  until they've all been written and synced, and meanwhile reads take them from there.
- No command changes those two files in another way, except to cut them: `side` after the catalog's
  last slot, and either one back to its size before the commit, just before its pages are written.
- What's saved in `catalog` decodes as it was saved.

That a commit gives up just the unprotected snapshots that the catalog chose, and that the command
names them all, are only tested. So is what a kill or a power cut leaves, since the proofs stop at
the program's calls to the disk. A copy is known by its 32-bit checksum, and not byte for byte.

### Proved of the shot list
The shot list decides which page each shot is on (src/shot_list.stet, src/shot_page.stet).
- Setting or removing a shot changes no other, and no name is there twice. A full listing has every
  shot once, in order of name.
- Every page whose shots have changed is handed over to be written, and decodes as those shots. An
  edit that leaves a shot as it was changes no page.
- A shot that's new, or leaves its page, goes on the first page with room, going by the count of
  bytes that's kept for each page.

It's only tested that those counts are right, that a shot stays where it still fits, and so that an
import or a restore leaves the same pages as single edits. So is how an edit's fields are merged into
its shot.

### Proved of diffs and restores
These hold once both lists are loaded (src/differences.stet).
- A diff finds each shot that it covers and that differs, once and in order of name, and no other.
  It's refused exactly when a named shot is on neither side.
- After a restore that goes through, each shot that it covers is as in the source, and no other has
  changed. It reports just the changes that it made. If there are none, it changes no page.

It's only tested that a restore removes first, that it goes through when it should, and that a dry
run's refusal has the same message as its edit's.

### Checked as it runs
- Opening a store checks the catalog's checksum, and that its snapshots find their pages. Each page
  that's read is checked against the checksum that the catalog has for it. A listing or an edit also
  checks that no shot is stored twice.
- Any change, and any listing or diff of today's shots, first checks that `live` is no longer than
  the catalog says, and that it matches where pages are waiting (src/live_checks.stet).
- Every edit checks that each page's shots fit in it. If not, the program stops before it commits.

The proofs are about calls that return, so they don't rule out such a stop, or running out of
memory.

### Only tested
- Changes are whole and lasting, and commands take turns and shut no other out. The tests simulate
  kills, power cuts, failing disks and commands that race. They also kill the real program, and run
  it among steady listings and edits.
- Each command joins the proved parts up rightly, so that `list --at` reads the snapshot that was
  named, for instance. Generated histories of commands are compared with a plain model.
- A damaged or missing file is reported. Putting back one file alone loses no shot or copy
  unreported, within the limits above. A catalog from the first release still reads.
- A command keeps to the store that it opened, even if its folder is renamed or replaced meanwhile.
- CSV files and the command line are read rightly, and the tables are printed rightly.

## Working on it
Read SPEC.md for the brief, and NOTES.md for the rules that a change has to keep. A change has to
pass `stet prove --thorough`, and then `stet test --thorough --scripts`.

A command goes from src/main.stet to src/commands.stet, which edits the shot list in memory and
hands the changed pages to src/pager.stet. The pager asks the catalog what to copy and what to give
up, and is the only code that writes to the store. A file whose name ends in `_rules` has the terms
that its module's claims use, and one that ends in `_lemmas` has the longer steps of their proofs.

A module's own tests are beside it. Those in src/scenes/ run whole commands on a simulated machine,
with a file for each topic. The scripts in test/ run the built program, and one of them runs the
session at the top of this page.
