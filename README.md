# shots

Keeps an animation studio's shot list, and snapshots of how it stood at each review.

The list lives in one file of 4 KiB pages that's edited in place. Before a page is first
overwritten, it's copied to a side area of limited size, where one copy serves every snapshot that
saw that page. When the side area fills, unprotected snapshots are given up. A protected one never
is: the edit is refused instead.

## Using it
Build it with `stet release -o out/shots`, and put that folder on your PATH.

    shots init --side-pages 1
    shots set SQ01_SH010 --status layout --artist Chloé --frames 48
    shots snapshot revue-1 --protect
    shots set SQ01_SH010 --status anim
    shots list --at revue-1            # still shows layout
    shots snapshot revue-2
    shots snapshots                    # what each one costs
    shots set SQ01_SH010 --status ok   # gave up revue-2 to make room
    shots diff revue-1                 # the status went from layout to ok
    shots restore revue-1 SQ01_SH010   # and now it's layout again

| Command | What it does |
|-|-|
| `init [--side-pages N]` | Makes a store. The side area holds 256 pages unless you say otherwise |
| `set SHOT [--status S] [--artist A] [--frames N] [--note T]` | Adds a shot, or changes those fields |
| `remove SHOT` | Removes a shot |
| `import FILE` | Sets a shot for each row of a UTF-8 CSV file, as one edit. Its columns are `shot`, and any of `status`, `artist`, `frames` and `note` |
| `list [SHOT...] [--at SNAPSHOT]` | Shows shots, as they are or as they stood |
| `diff SNAPSHOT [SHOT...] [--to SNAPSHOT]` | Shows what changed from a snapshot to today's list, or to another snapshot |
| `restore SNAPSHOT SHOT...`, `restore SNAPSHOT --all` | Puts shots back as they stood, as one edit. One that was added since is removed |
| `snapshot NAME [--priority N] [--protect]` | Takes a snapshot. The usual priority is 0 |
| `snapshots` | Shows each snapshot's `copies`, how many are `shared`, and how many a drop `frees` |
| `protect NAME`, `unprotect NAME`, `priority NAME N` | Change how a snapshot is treated |
| `drop NAME` | Deletes an unprotected snapshot |
| `grow N` | Raises the side area's limit to N pages |
| `shrink N` | Lowers that limit to N pages, which may be 0, and gives the disk space back |

`set`, `remove`, `import` and `restore` take `--dry-run`, which changes nothing. It shows the edit as
`diff` would, and then the snapshots that it would give up, or else gives the edit's refusal:

    shot   change   field   before  after
    SH010  changed  status  anim    layout
    SH030  removed
    0 added, 1 removed, 1 changed
    would give up mar to make room

The store is the folder `shots.store`, or the one that `--store DIR` names. Commands that run at the
same time take turns. The exit code is 1 for a request that's refused, 2 for a wrong command line,
3 for a file that's damaged or can't be read or written, and 4 if the snapshots that have to stay
leave no room.

Names are the same only if they're the same byte for byte. Beware that é can be written as one
character, or as an e and a separate accent. The two look alike, but name different shots or
snapshots.

## Which snapshots are given up
The lowest priority goes first. Among equals it's the one that really frees the most, counting the
copies that the edit would have had to make for it, and then the oldest. Once the edit fits, each
victim gets another chance, the last first, and stays if there's room for it after all.

Snapshots are twins if no edit changed anything between them. Unprotected twins of the same priority
are weighed as one snapshot, which frees what losing them all would and is as old as the oldest.
They go together, and get their other chance together. A twin that's protected, or has another
priority, is weighed apart. While it stays, its twins cost nothing, so they stay too.

Reviews that are even one small edit apart are weighed apart. If they share most of their copies,
each frees little alone, so they can outlive newer reviews however much room they hold. The remedy
is to lower their `priority`, or to `drop` them.

A restore makes room as if its source were protected, for that edit only, so the source and its
twins stay. It's refused if the source and the protected snapshots wouldn't fit together, or if the
source is unprotected and a snapshot of a higher priority would go. The remedy is to `grow` the side
area, and `shrink` it afterwards.

A shrink costs no snapshot if the pages in use fit in the new limit. Otherwise snapshots go in the
same order as for an edit, and it names each. That can include the source of an earlier restore. It
has no `--dry-run`, so `protect` what has to stay: if the protected snapshots wouldn't fit, the
shrink is refused with exit code 4, and changes nothing.

## How it's stored
A store has three files: `live`, `side` and `catalog`. An edit commits by replacing `catalog` with
one that also holds the pages to be written. Only then are `side` and `live` changed, and those
pages dropped from `catalog`. So a large edit briefly needs disk room beyond the side area, and a
backup needs all three files from a moment when no command is running. Restore them together too.

A shrink moves the copies that lie past the new limit into free slots. It commits them in the same
way, and only then cuts `side`. So it briefly needs disk room for those copies, and twice that in
memory. Halving a side area of 2.9 GB, with every copy that was left to be moved, took 6 s and
2.9 GB. If a shrink is killed, or says that the space may not be given back, run it again.

Listing or editing shots reads the whole list into memory, and an edit writes only the pages that
change. With a million shots, an edit took 0.2 s, and an import of them all 1.5 s and 660 MB.
A diff, a restore or a dry run holds two lists. That took 2 s and 700 MB with few differences, and
up to 10 s and 2.1 GB when every field of every shot differed.

## What's proved, and what isn't
**Proved of the catalog,** which decides where every page goes (src/catalog.stet):
- A new snapshot has the live pages as they stand. While it's retained, it finds each of them in
  exactly one place, and finds no other page. Each stays where it is, or is ordered to be copied to
  a slot that nothing else uses before it's overwritten.
- A protected snapshot is never given up or dropped. A write is refused exactly when the protected
  snapshots' copies wouldn't fit, or a restore's exactly on the two grounds above, and then nothing
  changes. A restore keeps its source, and leaves its protection as it was.
- The snapshots that go are those that the rule above names (src/eviction_rules.stet). One is only
  given up if it wouldn't fit even without every unprotected one of a lower priority. If losing one
  of the lowest priority would make room, no second one is lost. There, twins that are weighed as
  one count as one, and a restore's source counts as protected.
- Two snapshots are taken for twins exactly when they share every page. A write never gives up one
  and keeps the other. It keeps the same other snapshots whether or not a review has a later twin of
  the same priority and protection. For a twin of a restore's source, that last is only tested.
- A drop frees precisely the copies that no other snapshot reads, and their number is the cost that
  the catalog gave for it. A snapshot's `copies` are its pages in the side area, and its `shared`
  ones are those that another reads too. The counts of slots in use, and of those that protected
  snapshots read, are right too.
- A shrink is refused exactly when it would raise the limit, or the protected snapshots wouldn't
  fit, and then nothing changes. Otherwise it sets the limit, and gives up the snapshots that the
  same rule names, which are none if the copies fit. It changes no live page, parts no twins, and
  never gives up one and keeps the other. Each page of a snapshot that stays is either where it was,
  with nothing moved onto it, or in the slot that its copy is ordered to be moved to.
- The side area never has more slots than its limit, or a copy that no snapshot reads.

These stop at the catalog's numbers. Printing them in the right columns is only tested. They also
take an edit's pages as given: putting a shot on another page might have needed fewer copies. The
claims on twins are about one write or shrink. Over a whole history, it's only tested that snapshots
share every page just when no edit changed anything between them, and that a twin costs no other
review.

**Proved of every commit** (src/pager.stet, src/commit_rules.stet):
- It keeps each protected snapshot. Each page of a retained snapshot is either left alone, or is in
  the commit record with the checksum that it had.
- An edit is one commit, which holds its pages and no other live ones. A refused edit commits
  nothing, and a change to the snapshots leaves the live pages alone.
- A shrink is one commit too, and holds no live page. One that's refused writes nothing. The command
  only succeeds once its copies are in place, and `side` has been cut to fit the limit and synced.
- For the same pages, a dry run names exactly the snapshots that the write gives up, and is refused
  exactly when the write is. It never commits, or puts an earlier edit in place.
- Only the record's pages are written to `live` and `side`, each in its place, and the record keeps
  them until they've all been written and synced. Meanwhile reads take them from the record.
- Before that, a file may be cut to the size that the record says it had. And `side` may be cut
  after the catalog's last slot. No command has another way to change those files.
- A record that was saved decodes as the same record.

These stop at the calls that the program makes to the disk. What a kill or a power cut leaves of
those is only tested. A copy is known by its 32-bit checksum, and not compared byte for byte.

**Proved of the shot list** (src/shot_list.stet):
- Setting or removing a shot changes no other, and no name is there twice. The list that's given to
  be printed has every shot once, in order of name.
- Every page whose shots have changed is handed over to be written, and decodes as those shots. An
  edit that leaves a shot as it was changes no page.

How an edit's fields are merged into its shot, and which page a shot goes on, are only tested.

**Proved of diffs and restores** (src/differences.stet), once both lists are loaded:
- A diff finds each shot that it covers and that differs, once and in order of name, and no other.
  It's refused exactly when a named shot is on neither side.
- After a restore that goes through, each shot that it covers is as in the source, and no other has
  changed. The differences that it hands over to be printed are just those that it made. If there
  are none, it changes no page.

Turning those into rows and counts is only tested. So is that a restore removes first, and goes
through when it should, and that a dry run's refusal has the same message as its edit's.

**Checked as it runs:**
- On every read, the catalog's checksum, that its snapshots find their pages, and each page against
  the checksum that the catalog has for it. A listing or an edit also checks that no shot is stored
  twice.
- Before any change, or a listing of today's shots, that `live` is no longer than the catalog says.
- On every edit, that each page's shots fit in it. If not, the program would stop before it commits.

The proofs are about calls that return, so they don't rule out such a stop, or running out of
memory.

**Only tested:**
- That changes are whole and lasting, and that commands take turns. The tests simulate kills, power
  cuts, failing disks and commands that race, and also kill the real program.
- That each command joins the proved parts up rightly, such as `list --at` reading the snapshot that
  was named. Generated histories of commands are compared with a plain model.
- That a damaged or missing file is reported, that restoring one file alone loses no shot
  unreported, and that a catalog from the first release still reads.
- That a command keeps to one store, even if its folder is swapped for another meanwhile.
- Reading CSV, the command line and the printed tables.
