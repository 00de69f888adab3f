import codec
import ./commit_record { page_size }

fn sample() -> CatalogFile {
  var catalog = Catalog.new(4)
  catalog.append(1)
  catalog.take_snapshot("revue d'été", Moment.epoch(), -3, true)
  _ = catalog.overwrite(Map.of_pairs([(Size(0), u32(2))]))
  CatalogFile.settled(catalog)
}

test "a file reads back, with its pending pages" {
  var file = sample()
  file.record.side.pages[0] = List.filled(page_size, u8(1))
  file.record.live.pages[0] = List.filled(page_size, u8(2))
  if each(true, false) { file.old_blocks.add(0, List.filled(page_size, u8(3))) }
  expect decode(file.encode()) == file
}

test "any changed bit or lost ending is noticed" {
  file = sample().encode()
  for at in 0..file.size {
    expect decode(file[..at]) is none
    for bit in 0..8 {
      var damaged = copy file
      damaged[at] ^= u8(1 << bit)
      expect decode(damaged) is none
    }
  }
}

// The first release saved this, after it had given up r1 and copied the only page for r2.
const first_release_file =
  "835f10e449eef8822f3e259e6000822f3e259e6000865f100b3caf7d108291a5d8f4a102714e87ab"
    + "021b144687c903a206c605df30044fd85ded775e99014272321e322e496285640601030100427233"
    + "1edf374962856406020001614272310161832b7b87ab53c0001bbf0c9ecd82241fc0900201ba373b"
    + "a7"

test "a catalog from the first release still reads, and is written back the same" {
  file = codec.from_hex(first_release_file) else panic("it's hex")
  saved = decode(file) else panic("the catalog was turned away")
  catalog = saved.record.catalog
  expect catalog.snapshots.map(snapshot => copy snapshot.name) == ["r2", "r3"]
  expect catalog.given_up.keys() == ["r1"]
  expect catalog.snapshots.map(snapshot => catalog.locate(snapshot)[0].place)
    == [:side(0), :live(0)]
  expect saved.encode() == file
}
