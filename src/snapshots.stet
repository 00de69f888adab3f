// Snapshots, and which versions of a page they need.
//
// Snapshots are numbered as they're taken. One version of a page is read by all those that were
// taken between the write that made it and the write that replaced it, so a range of ids says who
// shares a copy. There are no reference counts that could drift.

pub type Id = Size

pub data Snapshot {
  id: Id,
  name: Text,
  taken: Moment,
  page_count: Size,
  priority: Int,
  is_protected: Bool,
}

pub fn protected_among(snapshots: [Snapshot]) -> List<Snapshot> {
  snapshots.filter(snapshot => snapshot.is_protected)
}

// The ids from `first` up to, but not including, `end`.
pub data Readers { first: Id, end: Id }

pub fn Readers.has(self, id: Id) -> Bool { @first <= id < @end }

// In these functions, `snapshots` must be in order of id.

// Returns the position of the oldest snapshot whose id is at least `id`.
fn first_from(snapshots: [Snapshot], id: Id) -> Int {
  snapshots.partition_point(snapshot => snapshot.id < id)
}

// Returns whether any of the snapshots reads this version.
pub fn is_needed(readers: Readers, snapshots: [Snapshot]) -> Bool {
  at = first_from(snapshots, readers.first)
  at < snapshots.size and snapshots[at].id < readers.end
}

// Returns how many of these versions have to be kept for the snapshots.
pub fn space_needed(versions: [Readers], snapshots: [Snapshot]) -> Int {
  versions.count(readers => is_needed(readers, snapshots))
}

// Returns the position of the one snapshot that reads this version, unless several do or none does.
fn sole_reader(readers: Readers, snapshots: [Snapshot]) -> Int? {
  at = first_from(snapshots, readers.first)
  if at == snapshots.size or snapshots[at].id >= readers.end { return none }
  if at + 1 < snapshots.size and snapshots[at + 1].id < readers.end { return none }
  at
}

// Returns, for each snapshot, how many of these versions no other snapshot reads.
pub fn space_freed_by_each(versions: [Readers], snapshots: [Snapshot]) -> List<Int> {
  var freed = List.filled(snapshots.size, 0)
  for readers in versions {
    if sole_reader(readers, snapshots) is some(at) { freed[at] += 1 }
  }

  freed
}
