// Values that several modules' tests build.
import ./snapshots { Id, Readers, Snapshot }

pub fn snapshot(id: Id, priority: Int = 0, is_protected: Bool = false) -> Snapshot {
  Snapshot { id, name: "s{id}", taken: Moment.epoch(), page_count: 0, priority, is_protected }
}

// Returns `count` versions that are read by the ids from `first` to `last`.
pub fn versions(count: Size, first: Id, last: Id) -> List<Readers> {
  List.filled(count, Readers { first, end: last + 1 })
}

// Two short shots share a page, and a long one has to move to its own.
pub table Length | bytes: Size {
  short          | 1200
  long           | 3000
}
