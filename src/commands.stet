// What each command does to the store. Each returns the text to print, and has closed the store by
// then, so that a slow reader of the output holds nobody up.
import io
import ./catalog { Catalog, Location }
import ./differences { Difference }
import ./pager { Changes, Pager, StoreError }
import ./reports
import ./shot { Name }
import ./shot_list { ListError, ShotList }
import ./spreadsheet

fn locate_snapshot(catalog: Catalog, name: Name) -> List<Location> {
  catalog.locate(catalog.snapshots[catalog.find(name)])
}

// Returns where a listing or a diff finds a snapshot's pages, or today's if it's none.
fn locate(store: Pager, snapshot: Name?) -> List<Location> {
  if snapshot is some(name) { return locate_snapshot(store.catalog(), name) }
  store.check_no_newer_pages()
  store.catalog().locate_live()
}

fn load_shots(store: Pager, locations: [Location]) -> ShotList {
  var shots = ShotList()
  for location in locations { shots = shots.with_page(store.read(location)) }
  shots
}

// Lists the shots with these names, or all of them if there are no names.
pub fn list_shots(folder: Path, names: [Name], snapshot: Name?) -> Text {
  store = pager.open_to_read(folder)
  shots = load_shots(store, locate(store, snapshot))
  if names.is_empty() { return reports.shot_table(shots.shots()) }
  reports.shot_table(names.map(name => copy shots.get(name) else fail ListError.no_such_shot(name)))
}

// Compares a snapshot with another, or with today's list if `to` is none.
pub fn diff_shots(folder: Path, snapshot: Name, names: [Name], to: Name?) -> Text {
  store = pager.open_to_read(folder)
  before = locate(store, snapshot)
  after = locate(store, to)
  found = differences.between(load_shots(store, before), load_shots(store, after), names)
  reports.difference_table(found)
}

// Makes all of `change`'s edits as one write.
pub fn edit_shots<E>(folder: Path, is_dry_run: Bool, change: fn(edit ShotList) fails E) -> Text {
  claim Pager.write.calls.size <= 1 except [change]
  claim if succeeds and not is_dry_run { Pager.write returned _ }
  claim if is_dry_run { Pager.commit never called and Pager.checkpoint never called } except [
    change,
  ]

  var store = pager.open_to_write(folder)
  var shots = load_shots(store, store.catalog().locate_live())
  change(edit shots)
  changes = shots.changes()
  if is_dry_run {
    today = load_shots(store, store.catalog().locate_live())
    return preview(store, changes, none, differences.between(today, shots, []))
  }

  make_edit(edit store, changes, none)
}

// Restores the shots with these names, or all of them if there are no names, as one write.
pub fn restore_shots(folder: Path, is_dry_run: Bool, source: Name, names: [Name]) -> Text {
  claim Pager.write.calls.size <= 1
  claim before Pager.write(_, _, kept) { kept == source }
  claim if succeeds and not is_dry_run { Pager.write returned _ }
  claim if is_dry_run { Pager.commit never called and Pager.checkpoint never called }

  var store = pager.open_to_write(folder)
  reviewed = load_shots(store, locate_snapshot(store.catalog(), source))
  var shots = load_shots(store, store.catalog().locate_live())
  restored = differences.restore(edit shots, reviewed, names)
  changes = shots.changes()
  if is_dry_run { return preview(store, changes, source, restored) }
  reports.difference_counts(restored) + make_edit(edit store, changes, source)
}

// Says what `make_edit` would change, and what that would cost.
fn preview(store: Pager, changes: Changes, source: Str?, found: [Difference]) -> Text {
  given_up = store.would_give_up(changes, source)
  reports.difference_table(found)
    + given_up.map(snapshot => "would give up {snapshot.name} to make room\n").join("")
}

fn make_edit(edit store: Pager, take changes: Changes, source: Str?) -> Text {
  given_up = store.write(changes, source)

  // The edit is committed by now, so this failure isn't the command's.
  store.checkpoint() catch e {
    io.print_error("shots: the edit is saved, but the next one has to put it in place: {e}")
  }

  reports.given_up_lines(given_up)
}

pub fn import_shots(folder: Path, is_dry_run: Bool, file: Path) -> Text {
  edits = spreadsheet.read_edits(io.read_text(file))
  edit_shots(folder, is_dry_run, (edit shots) => for change in edits { shots.set(change) })
}

pub fn list_snapshots(folder: Path) -> Text {
  store = pager.open_to_read(folder)
  reports.snapshot_table(store.catalog())
}

pub fn change_catalog<E>(folder: Path, change: fn(edit Catalog) fails E) -> Text {
  var store = pager.open_to_write(folder)
  store.change_catalog(change)
  ""
}

pub fn drop_snapshot(folder: Path, name: Str) -> Text {
  var store = pager.open_to_write(folder)
  freed = store.change_catalog((edit catalog) => catalog.drop(name))
  "freed {freed.with_noun("page", "pages")}\n"
}

pub fn shrink_side_area(folder: Path, capacity: Size) -> Text {
  claim if succeeds { Pager.shrink(_, capacity) returned _ }
  claim if succeeds {
    after Pager.shrink returned _ { Pager.finish_shrink returned _ }
  }

  claim before Pager.finish_shrink(_) { Pager.shrink returned _ }

  var store = pager.open_to_write(folder)
  given_up = store.shrink(capacity)

  // Unlike an edit, a shrink hasn't done its job until it's in place.
  store.finish_shrink() catch e { fail StoreError.unfinished_shrink(e, given_up) }
  reports.given_up_lines(given_up)
}
