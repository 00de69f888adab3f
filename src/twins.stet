// Twins are snapshots that were taken with no edit between them.
//
// Nothing is saved about them. An edit either adds a page, or ends one version of a page and begins
// another, and the catalog keeps that version for as long as an earlier snapshot reads it.
part twins_lemmas

import ./snapshots { Id, Readers, Snapshot, in_order, is_read, space }

// Whether no page was added between two snapshots, and no version began or ended.
pub spec fn are_twins(versions: [Readers], one: Snapshot, other: Snapshot) -> Bool {
  one.page_count == other.page_count and every readers in versions {
    (one.id < readers.first) == (other.id < readers.first)
      and (one.id < readers.end) == (other.id < readers.end)
  }
}

// Whether two snapshots are in one group, which is weighed as a single snapshot.
pub spec fn go_together(versions: [Readers], one: Snapshot, other: Snapshot) -> Bool {
  are_twins(versions, one, other)
    and one.priority == other.priority
    and one.is_protected == other.is_protected
}

// The oldest snapshot of each group.
pub spec fn eldest(versions: [Readers], all: [Snapshot]) -> [Snapshot] {
  all.filter(one => is_eldest(versions, all, one))
}

pub spec fn is_eldest(versions: [Readers], all: [Snapshot], one: Snapshot) -> Bool {
  every other in all { other.id >= one.id or not go_together(versions, one, other) }
}

// The whole groups of the chosen snapshots.
pub spec fn whole_groups(versions: [Readers], all: [Snapshot], chosen: [Snapshot]) -> [Snapshot] {
  all.filter(one => goes_with_any(versions, chosen, one))
}

pub spec fn goes_with_any(versions: [Readers], chosen: [Snapshot], one: Snapshot) -> Bool {
  any other in chosen { go_together(versions, one, other) }
}

pub fn find_eldest(versions: [Readers], all: [Snapshot]) -> List<Snapshot> {
  proved require in_order(all)
  claim result == eldest(versions, all)

  bounds = sorted_bounds(versions)
  proof groups_match(versions)
  proof snapshots.ids_rise(all)
  var seen = Set<Group>(), found = List<Snapshot>()
  for at, snapshot in all {
    invariant every i in 0..at { seen.has(group_of(all[i], bounds)) }
    invariant every group in seen {
      any i in 0..at { group_of(all[i], bounds) == group }
    }

    invariant found == all[..at].filter(one => is_eldest(versions, all, one))

    group = group_of(snapshot, bounds)
    prove every other in all {
      (group_of(other, bounds) == group) == go_together(versions, snapshot, other)
    }

    prove seen.has(group) != is_eldest(versions, all, snapshot)
    if not seen.has(group) { found.push(snapshot) }
    seen.add(group)
  }

  found
}

pub fn find_whole_groups(
  versions: [Readers],
  all: [Snapshot],
  chosen: [Snapshot],
) -> List<Snapshot> {
  claim result == whole_groups(versions, all, chosen)

  bounds = sorted_bounds(versions)
  proof groups_match(versions)
  groups = Set.of(chosen.map(snapshot => group_of(snapshot, bounds)))
  prove every one in all {
    every other in chosen {
      (group_of(one, bounds) == group_of(other, bounds)) == go_together(versions, one, other)
    }
  }

  prove every one in all {
    groups.has(group_of(one, bounds)) == goes_with_any(versions, chosen, one)
  }

  all.filter(snapshot => groups.has(group_of(snapshot, bounds)))
}

// What the snapshots of one group have in common.
data Group { bounds_passed: Int, page_count: Size, priority: Int, is_protected: Bool }

fn group_of(snapshot: Snapshot, bounds: [Id]) -> Group {
  Group {
    bounds_passed: count_passed(bounds, snapshot.id),
    page_count: snapshot.page_count,
    priority: snapshot.priority,
    is_protected: snapshot.is_protected,
  }
}

fn count_passed(bounds: [Id], id: Id) -> Int {
  claim if bounds.is_sorted() { result == bounds.count(bound => bound <= id) }

  bounds.partition_point(bound => bound <= id)
}

// Returns the ids at which the versions begin and end.
fn sorted_bounds(versions: [Readers]) -> List<Id> {
  claim result.is_sorted()
  claim every id: Id {
    result.count(bound => bound <= id) == bounds_passed(versions, id)
  }

  var bounds = versions.map(readers => readers.first) + versions.map(readers => readers.end)
  bounds.sort()
  bounds
}
