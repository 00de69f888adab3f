import ./fixtures { snapshot, versions }

fn survivors(snapshots: [Snapshot], stored: [Readers], capacity: Size) -> List<Int>? {
  (try choose_survivors(snapshots, stored, capacity)).map(kept => Int(kept.id))
}

const one_each = [Readers { first: 0, end: 1 }, Readers { first: 1, end: 2 }]

test "nothing is given up while everything fits" {
  expect survivors([snapshot(0), snapshot(1)], one_each, 2) == [0, 1]
}

test "the lowest priority goes first, even if another would free more" {
  stored = versions(9, 0, 0) + versions(1, 1, 1)
  expect survivors([snapshot(0, priority: 5), snapshot(1, priority: -5)], stored, 9) == [0]
}

test "among equals, the one that really frees the most goes" {
  // The first two read more copies than the third, but they share them.
  stored = versions(9, 0, 1) + versions(1, 0, 0) + versions(2, 2, 2)
  expect survivors([snapshot(0), snapshot(1), snapshot(2)], stored, 11) == [0, 1]
}

test "in a tie, the oldest goes" {
  expect survivors([snapshot(0), snapshot(1)], one_each, 1) == [1]
}

test "snapshots that share all their copies go together" {
  kept = [snapshot(0), snapshot(1), snapshot(2, priority: 1)]
  expect survivors(kept, versions(3, 0, 1) + versions(3, 2, 2), 3) == [2]
}

test "twins free what losing them all would, however many they are" {
  all = List.filled_by(5, id => snapshot(id))
  expect survivors(all, versions(1, 0, 0) + versions(2, 1, 3) + versions(1, 4, 4), 2) == [0, 4]
}

test "twins don't free their copies once each" {
  all = List.filled_by(4, id => snapshot(id))
  expect survivors(all, versions(2, 0, 2) + versions(3, 3, 3), 4) == [0, 1, 2]
}

test "twins get their second chance together" {
  all = [snapshot(0), snapshot(1), snapshot(2, priority: 1)]
  expect survivors(all, versions(1, 0, 1) + versions(5, 2, 2), 3) == [0, 1]
}

test "twins stay for as long as one that's weighed apart does" {
  apart = each(snapshot(1, is_protected: true), snapshot(1, priority: 1))
  all = [snapshot(0), apart, snapshot(2), snapshot(3)]
  expect survivors(all, versions(5, 0, 2) + versions(1, 3, 3), 5) == [0, 1, 2]
}

test "twins of different priorities all go once the highest has to" {
  all = [snapshot(0), snapshot(1, priority: 1), snapshot(2), snapshot(3, priority: 2)]
  expect survivors(all, versions(5, 0, 2) + versions(1, 3, 3), 5) == [3]
}

test "a snapshot that would free nothing stays, whatever its priority" {
  kept = [snapshot(0, is_protected: true), snapshot(1, priority: -9), snapshot(2)]
  expect survivors(kept, versions(3, 0, 1) + versions(1, 2, 2), 3) == [0, 1]
}

test "an early victim is spared if a later one frees enough by itself" {
  stored = versions(1, 0, 0) + versions(5, 1, 1)
  expect survivors([snapshot(0), snapshot(1, priority: 1)], stored, 3) == [0]
}

test "of two victims that can't both be spared, the higher priority is" {
  kept = [snapshot(0, priority: 1), snapshot(1), snapshot(2, priority: 2)]
  expect survivors(kept, one_each + versions(5, 2, 2), 1) == [0]
}

test "there's no answer if the protected snapshots don't fit" {
  kept = [snapshot(0, priority: -9, is_protected: true), snapshot(1)]
  expect survivors(kept, versions(2, 0, 1), 1) is none
  expect survivors(kept, versions(2, 0, 1), 2) == [0, 1]
}

test "priorities may be at the ends of their range" {
  kept = [snapshot(0, priority: Int.max_value()), snapshot(1, priority: Int.min_value())]
  expect survivors(kept, one_each, 1) == [0]
}

type Small = Size where it <= 6
type Priority = Int where 0 <= it <= 2

fn slots_for(kept: [Snapshot], stored: [Readers]) -> Int {
  stored.count(readers => kept.any(one => readers.first <= one.id < readers.end))
}

test "what's kept fits, and no victim could have stayed at the cost of lower priorities" (
  settings: [(Priority, Bool); 6],
  ranges: List<(Small, Small)>,
  capacity: Small,
) {
  all = List.filled_by(6, id => snapshot(id, settings[id].0, settings[id].1))
  stored = ranges.map(((a, b)) => Readers { first: min(a, b), end: max(a, b) })
  protected = all.filter(one => one.is_protected)
  answer = choose_survivors(all, stored, capacity)
  expect (answer is none) == (slots_for(protected, stored) > capacity)
  kept = answer else return

  expect kept == all.filter(one => one.is_protected or kept.has(one))
  expect slots_for(kept, stored) <= capacity
  for victim in all.filter(one => not kept.has(one)) {
    rivals = kept.filter(one => one.is_protected or one.priority >= victim.priority)
    expect slots_for(rivals + [victim], stored) > capacity
  }
}
