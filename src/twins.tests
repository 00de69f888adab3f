import ./fixtures { snapshot, versions }

// Returns the ids in each group.
fn groups(stored: [Readers], all: [Snapshot]) -> List<List<Int>> {
  find_eldest(stored, all).map(first => {
    find_whole_groups(stored, all, [copy first]).map(one => Int(one.id))
  })
}

test "snapshots are twins until a version ends or begins" {
  all = [snapshot(0), snapshot(1), snapshot(4), snapshot(5), snapshot(7)]
  expect groups([], all) == [[0, 1, 4, 5, 7]]
  expect groups(versions(2, 0, 4), all) == [[0, 1, 4], [5, 7]]
  expect groups(versions(1, 7, 7) + versions(1, 0, 2), all) == [[0, 1], [4, 5], [7]]
}

test "a new page parts two snapshots, though it needs no copy" {
  all = [snapshot(0), Snapshot { ..snapshot(1), page_count: 1 }]
  expect groups([], all) == [[0], [1]]
}

test "a twin that's protected, or has another priority, is left out of the group around it" {
  all = [snapshot(0), snapshot(1, priority: 1), snapshot(2, is_protected: true), snapshot(3)]
  expect groups(versions(1, 0, 3), all) == [[0, 3], [1], [2]]
}

test "with no snapshots, there are no groups" { expect groups(versions(1, 0, 3), []).is_empty() }
