import ./fixtures { snapshot, versions }

test "a shared version takes one slot, and is nobody's to free" {
  kept = [snapshot(0), snapshot(1), snapshot(3)]
  stored = versions(5, 0, 1) + versions(2, 1, 2) + versions(7, 2, 2)
  expect space_needed(stored, kept) == 7
  expect space_freed_by_each(stored, kept) == [0, 2, 0]
}

test "with no snapshots, nothing is needed" {
  expect space_needed(versions(3, 0, 9), []) == 0
  expect space_freed_by_each(versions(3, 0, 9), []).is_empty()
}

test "the searches agree with asking every snapshot" {
  mask = each(0..32)
  kept = [0, 1, 2, 3, 4].filter(id => ((mask >> id) & 1) == 1).map(id => snapshot(id))
  for first in 0..7 {
    for end in 0..7 {
      readers = Readers { first, end }
      count = kept.count(one => first <= one.id < end)
      expect is_needed(readers, kept) == (count > 0)
      expect space_freed_by_each([readers], kept)
        == kept.map(one => Int(count == 1 and first <= one.id < end))
    }
  }
}
