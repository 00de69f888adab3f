fn sample() -> CommitRecord {
  var record = CommitRecord { catalog: Catalog.new(4) }
  record.catalog.append(1)
  record.catalog.take_snapshot("revue d'été", Moment.epoch(), -3, true)
  _ = record.catalog.overwrite(Map.of_pairs([(Size(0), u32(2))]))
  record
}

test "a record reads back, with its pending pages" {
  var record = sample()
  record.side.pages[0] = List.filled(page_size, u8(1))
  record.live.pages[0] = List.filled(page_size, u8(2))
  expect decode(record.encode()) == record
}

test "any changed bit or lost ending is noticed" {
  file = sample().encode()
  for at in 0..file.size {
    expect decode(file[..at]) is none
    for bit in 0..8 {
      var damaged = copy file
      damaged[at] ^= u8(1 << bit)
      expect decode(damaged) is none
    }
  }
}
