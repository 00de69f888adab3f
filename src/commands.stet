// What each command does to the store. Each returns the text to print, and has closed the store by
// then, so that a slow reader of the output holds nobody up.
import io
import ./catalog { Location }
import ./pager { Pager }
import ./reports
import ./shot { Name }
import ./shot_list { ListError, ShotList }

fn load_shots(store: Pager, locations: [Location]) -> ShotList {
  var shots = ShotList()
  for location in locations { shots.load_page(store.read(location)) }
  shots
}

// Lists the shots with these names, or all of them if there are no names.
pub fn list_shots(folder: Path, names: [Name]) -> Text {
  store = pager.open_to_read(folder)
  shots = load_shots(store, store.record.catalog.locate_live())
  if names.is_empty() { return reports.shot_table(shots.shots()) }
  reports.shot_table(names.map(name => copy shots.get(name) else fail ListError.no_such_shot(name)))
}

// Makes all of `change`'s edits as one write.
pub fn edit_shots<E>(folder: Path, change: fn(edit ShotList) fails E) -> Text {
  var store = pager.open_to_write(folder)
  var shots = load_shots(store, store.record.catalog.locate_live())
  change(edit shots)
  _ = store.write(shots.changes())

  // The edit is committed by now, so this failure isn't the command's.
  store.checkpoint() catch e {
    io.print_error("shots: the edit is saved, but the next one has to put it in place: {e}")
  }

  ""
}
