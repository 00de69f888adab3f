// Keeps pages and their snapshots in a folder of three files:
//
//     live     the current pages, each of which is overwritten in place
//     side     copies of overwritten pages, for the snapshots that still read them
//     catalog  the commit record, which is only ever replaced whole
//
// A write commits by saving a record that has the new catalog and every page that's to be written.
// Only then are the other two files touched, so giving up snapshots, copying and overwriting happen
// together or not at all. Reads prefer the record's pages, so after a kill they need no repair.
// A shrink commits the copies that it moves in the same way, and only then is the side file cut.
part live_checks

import io
import ./catalog { Catalog, Location, Refusal }
import ./catalog_file { CatalogFile }
import ./commit_record { CommitRecord, Page, Pending, checksum, page_size }
import ./old_blocks { OldBlocks, block_checksums }
import ./shot_page { is_whole_page }
import ./side_area { Move }
import ./snapshots { Snapshot }
import ./turns { Turn }

pub type StoreError =
  | missing
  | exists
  | damaged_catalog
  | unknown_live_pages
  | damaged_page(Location)
  | commit_failed(io.Error)  // The new record may have replaced the old one all the same.
  | unfinished_shrink(io.Error, given_up: List<Snapshot>)  // It's committed, but not in place.

// An open store. It holds its turn until it's dropped. It keeps the open folder and not its path,
// which may come to name another store. `saved` is what its catalog file holds.
pub type Pager { folder: io.Folder, turn: Turn, live: io.File, side: io.File, saved: CatalogFile }

pub fn Pager.catalog(self) -> read Catalog { @saved.record.catalog }

pub data Changes { overwritten: Map<Size, Page> = Map(), appended: List<Page> = [] }

fn Changes.is_empty(self) -> Bool { @overwritten.is_empty() and @appended.is_empty() }

// `capacity` is how many pages the side area may hold.
pub fn create(path: Path, capacity: Size) {
  // It never replaces a store's catalog, or writes a page.
  claim before replace_catalog_file(_, _) { last io.Folder.exists(path: "catalog") returned false }
  claim never uses files except [
    files.read,
    io.Folder.open_or_create,
    io.Folder.lock,
    io.Folder.open_to_write,
    io.File.sync,
    replace_catalog_file,
  ]

  folder = io.Folder.open_or_create(path)

  // Listings could keep it waiting for the lock, but only in a store that's already there.
  if folder.exists("catalog") { fail StoreError.exists }
  _lock = folder.lock()
  if folder.exists("catalog") { fail StoreError.exists }

  // Empty files are left from an earlier try. Any others are somebody's data.
  for name in ["live", "side"] {
    file = folder.open_to_write(name)
    if file.size() > 0 { fail StoreError.exists }
    file.sync()
  }

  replace_catalog_file(folder, CatalogFile.settled(Catalog.new(capacity)))
}

// A store that has lost its catalog still counts, but the empty files of an unfinished one don't.
fn has_store(path: Path) -> Bool {
  io.exists("{path}/catalog")
    or (io.stat("{path}/live") is some(live) and live.kind is :file and live.size > 0)
}

// Other readers may have the store open too.
pub fn open_to_read(path: Path) -> Pager {
  if not has_store(path) { fail StoreError.missing }
  folder = io.Folder.open_to_read(path)
  turn = turns.wait_to_read(folder)
  live = folder.open("live")
  side = folder.open("side")
  Pager { folder, turn, live, side, saved: read_catalog_file(folder) }
}

pub fn open_to_write(path: Path) -> Pager {
  claim if succeeds { Pager.check_no_newer_pages returned _ }
  claim never uses files except [
    files.read,
    io.Folder.open_to_edit,
    io.Folder.lock,
    io.File.lock,
    io.File.unlock,
    io.Folder.sync,
    io.Folder.open_to_write,
  ]

  if not has_store(path) { fail StoreError.missing }
  folder = io.Folder.open_to_edit(path)
  turn = turns.wait_to_write(folder)

  // The last writer may have been killed before its record was durable. If pages were written on
  // the strength of it, a power cut could bring back an older record that they don't match.
  folder.sync()

  live = folder.open_to_write("live", create: false)
  side = folder.open_to_write("side", create: false)
  pager = Pager { folder, turn, live, side, saved: read_catalog_file(folder) }
  pager.check_no_newer_pages()
  pager
}

fn read_catalog_file(folder: io.Folder) -> CatalogFile {
  catalog_file.decode(folder.read("catalog")) else fail StoreError.damaged_catalog
}

fn replace_catalog_file(folder: io.Folder, file: CatalogFile) {
  claim before io.Folder.save(_, name, contents, _, durable) {
    name == "catalog" and durable and contents == file.encode()
  }

  claim if succeeds { io.Folder.save returned _ }

  folder.save("catalog", file.encode())
}

fn Pager.commit(edit self, take next: CatalogFile) {
  proved require commit_record.is_safe_commit(@saved.record, next.record)
  claim identical(@saved, if succeeds { old next } else { old @saved })
  claim before replace_catalog_file(folder, file) {
    folder.name == old @folder.name and identical(file, old next)
  }

  claim if succeeds { replace_catalog_file returned _ }
  claim never uses files except [replace_catalog_file]

  replace_catalog_file(@folder, next) catch e { fail StoreError.commit_failed(e) }
  @saved = next
}

pub fn Pager.read(self, location: Location) -> Page {
  claim if succeeds { checksum(result) == location.checksum }

  // A pending page comes from the record, whatever state its file was left in.
  claim if @saved.record.holds(location) {
    succeeds and @saved.record.pending_at(location.place) == result
  }

  found = match location.place {
    :live(page) => read_page(@live, @saved.record.live, page)
    :side(slot) => read_page(@side, @saved.record.side, slot)
  }

  contents = found else fail StoreError.damaged_page(location)
  if checksum(contents) != location.checksum { fail StoreError.damaged_page(location) }
  contents
}

fn read_page(file: io.File, pending: Pending, number: Size) -> Page? {
  if pending.pages.get(number) is some(contents) { return copy contents }
  read_stored_page(file, number)
}

// Returns none if the file ends too soon.
fn read_stored_page(file: io.File, number: Size) -> Page? {
  Page.of(try file.read_exact(number * page_size, page_size))
}

// Commits a change that moves no page, such as taking a snapshot or raising the limit.
pub fn Pager.change_catalog<T: Owned, E>(edit self, change: fn(edit Catalog) -> T fails E) -> T {
  claim @catalog().live == old @catalog().live
  claim if succeeds { Pager.commit returned _ }

  var next = copy @saved
  answer = change(edit next.record.catalog)
  proof commit_record.changing_catalog_is_safe(@saved.record, next.record)
  @commit(next)
  answer
}

// Commits the changes, and returns the snapshots that were given up for them. Follow it with
// `checkpoint`. A restore names its `source`, which has to stay.
pub fn Pager.write(edit self, take changes: Changes, source: Str? = none) -> List<Snapshot> {
  // The edit is in one commit, which has precisely its pages. One that's refused commits nothing.
  claim if succeeds {
    commit_record.has_edit(
      old @catalog(),
      @saved.record,
      old changes.overwritten,
      old changes.appended,
    )
  }

  claim if fails { identical(@catalog(), old @catalog()) }
  claim if fails Refusal { Pager.commit never called and Pager.checkpoint never called }
  claim Pager.commit.calls.size <= 1
  claim if succeeds {
    Pager.commit returned _
      or (old changes.overwritten.is_empty() and old changes.appended.is_empty())
  }

  // A dry run names just the snapshots that are given up, and is refused when the write is.
  claim if succeeds {
    (old self).would_give_up(old changes, source) returns lost and result == lost
  }

  claim (fails Refusal) == not ((old self).would_give_up(old changes, source) returns _)

  if changes.is_empty() {
    @checkpoint()
    return []
  }

  var record = CommitRecord {
    catalog: @catalog(),
    side: Pending { old_count: @catalog().slots.size },
    live: Pending { old_count: @catalog().live.size },
  }

  checksums = checksums_of(changes.overwritten)
  plan = record.catalog.overwrite(checksums, source)

  // This comes after any refusal, which then touches no file, and is the one that a dry run gives.
  @checkpoint()
  (copies, old_blocks) = @read_originals(checksums.keys(), plan.moves)
  record.side.pages = take copies
  record.live.pages = take changes.overwritten
  proof commit_record.overwriting_is_safe(@saved.record, record, checksums, plan.moves)

  spec overwritten = record
  record.append_pages(take changes.appended)
  proof commit_record.appending_is_safe(@saved.record, overwritten, record, old changes.appended)

  @commit(CatalogFile { record, old_blocks })
  plan.given_up
}

// Returns the snapshots that `write` would give up, or fails with its refusal.
pub fn Pager.would_give_up(self, changes: Changes, source: Str?) -> List<Snapshot> {
  if changes.is_empty() { return [] }
  var trial = copy @catalog()
  trial.overwrite(checksums_of(changes.overwritten), source).given_up
}

fn checksums_of(pages: Map<Size, Page>) -> Map<Size, u32> {
  claim commit_record.are_checksums(result, pages)

  var checksums = Map<Size, u32>()
  for page, contents in pages { checksums[page] = checksum(contents) }
  checksums
}

// Reads each of the pages that are about to be overwritten. Returns those that the moves copy, by
// the slot that each goes to, and the blocks of them all.
fn Pager.read_originals(self, pages: [Size], moves: [Move]) -> (Map<Size, Page>, OldBlocks) {
  proved require moves.all_distinct(move => move.page)
  proved require every move in moves { pages.has(move.page) }
  claim if succeeds { commit_record.has_originals(result.0, @catalog(), moves) }

  locations = @catalog().locate_live()
  slot_of = Map.of(moves, move => (move.page, move.slot))
  var copies = Map<Size, Page>(), old_blocks = OldBlocks {}
  for done, page in pages {
    invariant every move in moves { copies.has(move.slot) or not pages[..done].has(move.page) }

    original = @read(locations[page])
    old_blocks.add(page, original)
    if slot_of.get(page) is some(slot) { copies[slot] = original }
  }

  (copies, old_blocks)
}

// Commits a lower limit for the side area, and returns the snapshots that were given up for it.
// Follow it with `finish_shrink`.
pub fn Pager.shrink(edit self, capacity: Size) -> List<Snapshot> {
  claim if succeeds { @catalog().capacity == capacity and Pager.commit returned _ }

  claim Pager.commit.calls.size <= 1

  // It changes no live page, and if it's refused it touches no file.
  claim @catalog().live == old @catalog().live
  claim if succeeds { @saved.record.live.pages.is_empty() }
  claim if fails { identical(@catalog(), old @catalog()) }
  claim if fails Refusal { Pager.commit never called and Pager.checkpoint never called }
  claim never uses files except [files.read, Pager.commit, Pager.checkpoint]

  // It neither goes ahead nor is refused until the live file has been found to match the catalog.
  // One from an earlier day doesn't know of the newer copies, so it mustn't decide what's cut off.
  claim before Catalog.shrink(_, _) { Pager.check_live_checksums returned _ }
  claim before Pager.checkpoint(_) { Pager.check_live_checksums returned _ }
  claim before Pager.commit(_, _) { Pager.check_live_checksums returned _ }

  @check_live_checksums()
  var record = CommitRecord {
    catalog: @catalog(),
    side: Pending { old_count: @catalog().slots.size },
  }

  plan = record.catalog.shrink(capacity)
  record.side.pages = @read_moved_copies(plan.origins)

  // This comes after any refusal or damage, which then touches no file.
  @checkpoint()
  proof commit_record.shrinking_is_safe(@saved.record, record, plan.origins)
  @commit(CatalogFile { record, old_blocks: OldBlocks {} })
  plan.given_up
}

// Returns the copy in each of the `origins`, by the slot that it goes to.
fn Pager.read_moved_copies(self, origins: Map<Size, Size>) -> Map<Size, Page> {
  claim if succeeds { commit_record.has_moved_copies(result, @catalog(), origins) }

  var copies = Map<Size, Page>()
  for slot, origin in origins {
    invariant every filled, contents in copies {
      commit_record.is_moved_copy(contents, @catalog(), origins.get(filled))
    }

    held = @catalog().slots[origin] else panic("only copies are moved")
    copies[slot] = @read(Location { place: :side(origin), checksum: held.checksum })
  }

  copies
}

// Puts the moved copies in place, and gives the disk space back for good.
pub fn Pager.finish_shrink(edit self) {
  claim identical(@catalog(), old @catalog())
  claim if succeeds {
    Pager.cut_side returned _ and not @saved.record.has_pending()
  }

  claim never uses files except [Pager.cut_side, Pager.checkpoint]

  // Even a file that looks short is cut, since an earlier try may have stopped before its sync.
  @cut_side()
  @checkpoint()
}

// Cuts off whatever the side file has past the catalog's last slot.
fn Pager.cut_side(self) {
  // What's left is within the limit, and has all that the file had of the catalog's slots.
  claim before io.File.resize(file, size) {
    file.name == @side.name
      and size <= @catalog().capacity * page_size
      and (size == @catalog().slots.size * page_size or any io.File.size(measured) returned length {
        measured.name == @side.name and length == size
      })
  }

  claim if succeeds { io.File.resize returned _ }
  claim if succeeds {
    after io.File.resize returned _ { io.File.sync returned _ }
  }

  claim never uses files except [io.File.size, io.File.resize, io.File.sync]

  @side.resize(min(@side.size(), @catalog().slots.size * page_size))
  @side.sync()
}

// Puts the pending pages in their files, and finishes a shrink that was cut short. It's safe to
// repeat, and if it fails nothing is lost.
pub fn Pager.checkpoint(edit self) {
  claim identical(@catalog(), old @catalog())
  claim if succeeds { not @saved.record.has_pending() }

  // Only pending pages are written, and the record keeps them until both files are synced.
  claim before write_pages(file, pending) {
    (file.name == old @side.name and identical(pending, old @saved.record.side))
      or (file.name == old @live.name and identical(pending, old @saved.record.live))
  }

  claim before replace_catalog_file(folder, settled) {
    folder.name == old @folder.name
      and identical(settled.record.catalog, old @catalog())
      and has_written(old @side.name, old @saved.record.side)
      and has_written(old @live.name, old @saved.record.live)
  }

  claim never uses files except [io.File.size, Pager.cut_side, write_pages, replace_catalog_file]

  if @side.size() > @catalog().slots.size * page_size { @cut_side() }
  if not @saved.record.has_pending() { return }
  write_pages(@side, @saved.record.side)
  write_pages(@live, @saved.record.live)
  settled = CatalogFile.settled(@catalog())
  replace_catalog_file(@folder, settled)
  @saved = settled
}

spec fn has_written(name: Text, pages: Pending) -> Bool {
  any write_pages(file, pending) returned _ { file.name == name and identical(pending, pages) }
}

fn write_pages(file: io.File, pending: Pending) {
  // It writes the pending pages in their places, and nothing else, and then syncs them.
  claim before io.File.write_at(_, at, data) {
    any number, contents in pending.pages { at == number * page_size and data == contents }
  }

  // The file is only cut to its old size, and never once a page has been written.
  claim before io.File.resize(_, size) {
    size == pending.old_count * page_size
      and not pending.pages.is_empty()
      and io.File.write_at never called
  }

  claim if succeeds {
    every number, contents in pending.pages {
      io.File.write_at(at: number * page_size, data: contents) returned _
    }
  }

  claim if succeeds {
    after io.File.write_at returned _ { io.File.sync returned _ }
  }

  claim never uses files except [io.File.size, io.File.resize, io.File.write_at, io.File.sync]

  if pending.pages.is_empty() { return }

  // If an earlier try grew the file and its sync failed, that space may never reach the disk, even
  // if it's written again. So it's cut off first.
  old_size = pending.old_count * page_size
  if file.size() > old_size { file.resize(old_size) }

  for number, contents in pending.pages { file.write_at(number * page_size, contents) }
  file.sync()
}
