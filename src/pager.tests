import system { FakeDisk }

with Fs, Disk, FileInfo, FileControl = FakeDisk.new()

fn filled(byte: u8) -> Page { List.filled(page_size, byte) }

fn overwriting(page: Size, byte: u8) -> Changes {
  Changes { overwritten: Map.of_pairs([(page, filled(byte))]) }
}

// Makes a store whose pages are filled with 1 and 2, and that has the snapshot "a".
fn start() -> Pager {
  create("store", 1)
  var pager = open_to_write("store")
  _ = pager.write(Changes { appended: [filled(1), filled(2)] })
  pager.checkpoint()
  pager.change_catalog((edit catalog) => catalog.take_snapshot("a", Moment.epoch(), 0, false))
  pager
}

// Opens the store again, and returns the first byte of each page, live and in the first snapshot.
fn read_back() -> (List<u8>, List<u8>) {
  pager = open_to_read("store")
  catalog = pager.catalog()
  live = catalog.locate_live().map(location => pager.read(location)[0])
  (live, catalog.locate(catalog.snapshots[0]).map(location => pager.read(location)[0]))
}

fn overwrite_second_page() {
  var pager = start()
  _ = pager.write(overwriting(1, 7))
  pager.checkpoint()
}

test "the live file is overwritten in place, and the old page goes to the side file" {
  overwrite_second_page()
  expect io.read("store/live") == filled(1) + filled(7)
  expect io.read("store/side") == filled(2)
  expect io.read("store/catalog").size < page_size
  expect read_back() == ([1, 7], [1, 2])
}

test "a write that never reached its files reads as done, and the next write finishes it" {
  var killed = start()
  _ = killed.write(overwriting(1, 7))
  _ = take killed
  expect io.read("store/live") == filled(1) + filled(2)
  expect read_back() == ([1, 7], [1, 2])

  _ = open_to_write("store").write(Changes { appended: [filled(3)] })
  expect io.read("store/live") == filled(1) + filled(7)
  expect read_back() == ([1, 7, 3], [1, 2])
}

test "the next write cuts the side file, if a shrink never did" {
  overwrite_second_page()
  _ = open_to_write("store").shrink(0)
  expect io.read("store/side") == filled(2)
  _ = open_to_write("store").write(overwriting(0, 8))
  expect io.read("store/side").is_empty()
}

test "a changed or shortened file is reported" {
  overwrite_second_page()
  name = each("store/live", "store/side", "store/catalog")
  if each(true, false) { Fs.files[name][9] ^= 1 } else { _ = Fs.files[name].pop() }
  expect read_back() fails StoreError.damaged_page(_) | StoreError.damaged_catalog
}

test "a live file that was restored from another day is reported" {
  overwrite_second_page()
  Fs.files["store/live"] = filled(1) + filled(2)
  expect read_back() fails StoreError.damaged_page(_)
}

test "a store isn't created over another, even one that has lost its catalog" {
  overwrite_second_page()
  expect create("store", 1) fails StoreError.exists
  io.remove("store/catalog")
  expect create("store", 1) fails StoreError.exists
}

test "a write stays in the store that was opened, even if another takes its name" {
  create("backup", 1)
  var pager = start()
  io.rename("store", "aside")
  io.rename("backup", "store")
  _ = pager.write(overwriting(1, 7))
  pager.checkpoint()
  _ = take pager
  expect open_to_read("store").catalog() == Catalog.new(1)

  io.rename("store", "backup")
  io.rename("aside", "store")
  expect read_back() == ([1, 7], [1, 2])
}
