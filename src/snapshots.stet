// Snapshots, and which versions of a page they need.
//
// Snapshots are numbered as they're taken. One version of a page is read by all those that were
// taken between the write that made it and the write that replaced it, so a range of ids says who
// shares a copy. There are no reference counts that could drift.

pub type Id = Size

pub data Snapshot {
  id: Id,
  name: Text,
  taken: Moment,
  page_count: Size,
  priority: Int,
  is_protected: Bool,
}

pub fn protected_among(snapshots: [Snapshot]) -> List<Snapshot> {
  claim every snapshot in snapshots { result.has(snapshot) == snapshot.is_protected }
  claim every snapshot in result { snapshots.has(snapshot) }
  claim if in_order(snapshots) { in_order(result) }

  snapshots.filter(snapshot => snapshot.is_protected)
}

// The ids from `first` up to, but not including, `end`.
pub data Readers { first: Id, end: Id }

pub fn Readers.has(self, id: Id) -> Bool { @first <= id < @end }

pub spec fn in_order(snapshots: [Snapshot]) -> Bool {
  every i in 1..snapshots.size { snapshots[i - 1].id < snapshots[i].id }
}

// Whether any of the snapshots reads this version.
pub spec fn is_read(readers: Readers, snapshots: [Snapshot]) -> Bool {
  any snapshot in snapshots { readers.first <= snapshot.id < readers.end }
}

// Whether the snapshot at this position reads this version, and no other does.
pub spec fn is_read_only_by(readers: Readers, snapshots: [Snapshot], at: Int) -> Bool {
  every i, snapshot in snapshots { (readers.first <= snapshot.id < readers.end) == (i == at) }
}

// How many slots the snapshots need for these versions.
pub spec fn space(versions: [Readers], snapshots: [Snapshot]) -> Int {
  versions.count(readers => is_read(readers, snapshots))
}

// Returns the position of the oldest snapshot whose id is at least `id`.
pub fn first_from(snapshots: [Snapshot], id: Id) -> Int {
  proved require in_order(snapshots)
  claim 0 <= result <= snapshots.size
  claim every i, snapshot in snapshots { (snapshot.id < id) == (i < result) }

  snapshots.partition_point(snapshot => snapshot.id < id)
}

// Returns whether any of the snapshots reads this version.
pub fn is_needed(readers: Readers, snapshots: [Snapshot]) -> Bool {
  proved require in_order(snapshots)
  claim result == is_read(readers, snapshots)

  at = first_from(snapshots, readers.first)
  at < snapshots.size and snapshots[at].id < readers.end
}

// Returns how many of these versions have to be kept for the snapshots.
pub fn space_needed(versions: [Readers], snapshots: [Snapshot]) -> Int {
  proved require in_order(snapshots)
  claim result == space(versions, snapshots)

  versions.count(readers => is_needed(readers, snapshots))
}

// Returns the position of the one snapshot that reads this version, unless several do or none does.
fn sole_reader(readers: Readers, snapshots: [Snapshot]) -> Int? {
  proved require in_order(snapshots)
  claim every i in 0..snapshots.size { (result == i) == is_read_only_by(readers, snapshots, i) }

  at = first_from(snapshots, readers.first)
  if at == snapshots.size or snapshots[at].id >= readers.end { return none }
  if at + 1 < snapshots.size and snapshots[at + 1].id < readers.end { return none }
  at
}

// Returns, for each snapshot, how many of these versions no other snapshot reads.
pub fn space_freed_by_each(versions: [Readers], snapshots: [Snapshot]) -> List<Int> {
  proved require in_order(snapshots)
  claim result.size == snapshots.size
  claim every i, count in result {
    count == versions.count(readers => is_read_only_by(readers, snapshots, i))
  }

  var freed = List.filled(snapshots.size, 0)
  for readers in versions {
    if sole_reader(readers, snapshots) is some(at) { freed[at] += 1 }
  }

  freed
}

// Removing a snapshot saves the space of the versions that only it reads.
pub proof fn space_without(versions: [Readers], snapshots: [Snapshot], at: Int) {
  require 0 <= at < snapshots.size
  claim space(versions, snapshots) - space(versions, snapshots.without(at))
    == versions.count(readers => is_read_only_by(readers, snapshots, at))
}

// Snapshots that are in order have different ids, even if they aren't neighbors.
pub proof fn ids_rise(snapshots: [Snapshot]) {
  require in_order(snapshots)
  claim every j in 0..snapshots.size {
    every i in 0..j { snapshots[i].id < snapshots[j].id }
  }
}
