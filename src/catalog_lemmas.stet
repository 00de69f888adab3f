// The longer steps in the proofs of the catalog's claims.
part of catalog

// A retained snapshot can find each of its pages, and no other.
pub proof fn page_is_found(catalog: Catalog, snapshot: Snapshot, page: Size) {
  require catalog.snapshots.has(snapshot)
  claim (catalog.location_of(snapshot.id, page) is not none) == (page < snapshot.page_count)
}

// `versions` are the stored ones, and those of any live pages.
proof fn twins_have_same_pages(
  catalog: Catalog,
  versions: [Readers],
  one: Snapshot,
  other: Snapshot,
) {
  require catalog.snapshots.has(one), catalog.snapshots.has(other)
  require every readers in stored_versions(catalog.slots) { versions.has(readers) }
  require every readers in versions {
    stored_versions(catalog.slots).has(readers) or any current in catalog.live {
      readers == Readers { first: current.first_reader, end: catalog.next_id }
    }
  }

  claim are_twins(versions, one, other) == catalog.have_same_pages(one, other)

  // Each lemma gives one direction, and takes the older snapshot first.
  if one.id <= other.id {
    stored_twins_share_pages(catalog, one, other)
    same_pages_pass_no_bound(catalog, one, other)
  } else {
    stored_twins_share_pages(catalog, other, one)
    same_pages_pass_no_bound(catalog, other, one)
  }
}

proof fn stored_twins_share_pages(catalog: Catalog, older: Snapshot, newer: Snapshot) {
  require catalog.snapshots.has(older), catalog.snapshots.has(newer), older.id <= newer.id
  claim if are_twins(stored_versions(catalog.slots), older, newer) {
    catalog.have_same_pages(older, newer)
  }
}

proof fn same_pages_pass_no_bound(catalog: Catalog, older: Snapshot, newer: Snapshot) {
  require catalog.snapshots.has(older), catalog.snapshots.has(newer), older.id <= newer.id
  claim if catalog.have_same_pages(older, newer) {
    are_twins(stored_versions(catalog.slots), older, newer) and every current in catalog.live {
      (older.id < current.first_reader) == (newer.id < current.first_reader)
    }
  }

  if catalog.have_same_pages(older, newer) {
    prove every at, slot in catalog.slots {
      if slot is some(held) { are_twins([held.readers], older, newer) }
    } by {
      if slot is some(held)
          and catalog.snapshots.first_where(reader => held.readers.has(reader.id)) is some(reader) {
        copy_passes_no_bound(catalog, older, newer, reader, at, held)
      }
    }
  }
}

// A snapshot between the two would read the same copy of a page as they do, and so no other.
proof fn copy_passes_no_bound(
  catalog: Catalog,
  older: Snapshot,
  newer: Snapshot,
  reader: Snapshot,
  at: Size,
  held: PageCopy,
) {
  require catalog.snapshots.has(older), catalog.snapshots.has(newer), older.id <= newer.id
  require catalog.have_same_pages(older, newer)
  require at < catalog.slots.size, catalog.slots[at] == held
  require catalog.snapshots.has(reader), held.readers.has(reader.id)
  claim are_twins([held.readers], older, newer)

  snapshots.ids_rise(catalog.snapshots)
  if held.readers.has(older.id) { copy_is_found(catalog, older, at, held) }
  if held.readers.has(newer.id) { copy_is_found(catalog, newer, at, held) }
  if older.id <= reader.id <= newer.id { prove held.page < newer.page_count }
}

proof fn copy_is_found(catalog: Catalog, snapshot: Snapshot, at: Size, held: PageCopy) {
  require catalog.snapshots.has(snapshot), held.readers.has(snapshot.id)
  require at < catalog.slots.size, catalog.slots[at] == held
  claim held.page < snapshot.page_count
  claim catalog.location_of(snapshot.id, held.page)
    == Location { place: :side(at), checksum: held.checksum }
}

proof fn write_keeps_pages(
  before: Catalog,
  after: Catalog,
  written: Map<Size, u32>,
  replaced: [PageCopy],
  moves: [Move],
) {
  require every snapshot in after.snapshots { before.snapshots.has(snapshot) }
  require is_marked(before.live, after.live, written, before.next_id)
  require side_area.preserves(before.slots, after.slots, replaced, after.snapshots, moves)
  require every page, _ in written {
    page < before.live.size and replaced.has(before.copy_of(page))
  }

  require every held in replaced { written.has(held.page) and held == before.copy_of(held.page) }
  claim every snapshot in after.snapshots {
    every page in 0..snapshot.page_count {
      page_survives(before, after, snapshot.id, page, written, moves)
    }
  } by {
    write_keeps_page(before, after, snapshot, page, written, replaced, moves)
  }
}

// The snapshot either had a copy, which stays, or read the live page, which is copied if it's
// written.
proof fn write_keeps_page(
  before: Catalog,
  after: Catalog,
  snapshot: Snapshot,
  page: Size,
  written: Map<Size, u32>,
  replaced: [PageCopy],
  moves: [Move],
) {
  require before.snapshots.has(snapshot), after.snapshots.has(snapshot), page < snapshot.page_count
  require is_marked(before.live, after.live, written, before.next_id)
  require side_area.preserves(before.slots, after.slots, replaced, after.snapshots, moves)
  require if written.has(page) { replaced.has(before.copy_of(page)) }
  require every held in replaced {
    if held.page == page { written.has(page) and held == before.copy_of(page) }
  }

  claim page_survives(before, after, snapshot.id, page, written, moves)
}

proof fn shrink_keeps_pages(before: Catalog, after: Catalog, origins: Map<Size, Size>) {
  require every snapshot in after.snapshots { before.snapshots.has(snapshot) }
  require after.live == before.live, side_area.come_from(before.slots, after.slots, origins)
  claim pages_follow(before, after, origins)

  prove every snapshot in after.snapshots {
    every page in 0..snapshot.page_count { page_follows(before, after, snapshot.id, page, origins) }
  }
}

proof fn shrink_keeps_twins(before: Catalog, after: Catalog, origins: Map<Size, Size>) {
  require every snapshot in after.snapshots { before.snapshots.has(snapshot) }
  require side_area.come_from(before.slots, after.slots, origins)
  claim keeps_twins(before, after)

  prove every readers in stored_versions(after.slots) { stored_versions(before.slots).has(readers) }
  prove every one in after.snapshots {
    every other in after.snapshots {
      if before.have_same_pages(one, other) { after.have_same_pages(one, other) }
    }
  } by {
    twins_have_same_pages(before, stored_versions(before.slots), one, other)
    twins_have_same_pages(after, stored_versions(after.slots), one, other)
  }
}

proof fn fewer_snapshots_keep_counts(before: Catalog, after: Catalog) {
  require every snapshot in after.snapshots { before.snapshots.has(snapshot) }
  claim keeps_page_counts(before, after)

  snapshots.ids_rise(before.snapshots)
}

proof fn fewer_snapshots_grow(all: [Snapshot], kept: [Snapshot], live_size: Int) {
  require in_order(all), in_order(kept), pages_only_grow(all, live_size)
  require every snapshot in kept { all.has(snapshot) }
  claim pages_only_grow(kept, live_size)

  snapshots.ids_rise(all)

  prove every j in 0..all.size {
    every i in 0..j { all[i].page_count <= all[j].page_count }
  }
}

// A write offers one copy of each of its pages, to the snapshots that read the live one.
proof fn each_is_copied_once(before: Catalog, written: Map<Size, u32>, replaced: [PageCopy]) {
  require replaced.size == written.size
  require every at, page in written.keys() {
    page < before.live.size and replaced[at] == before.copy_of(page)
  }

  claim every held in replaced { written.has(held.page) and held == before.copy_of(held.page) }
  claim every snapshot in before.snapshots {
    every page in 0..before.live.size {
      replaced.count(held => is_copy_for(held, snapshot.id, page))
        == Int(written.has(page) and before.live[page].first_reader <= snapshot.id)
    }
  } by {
    copied_once(before, written, replaced, snapshot.id, page)
  }
}

proof fn copied_once(
  before: Catalog,
  written: Map<Size, u32>,
  replaced: [PageCopy],
  id: Id,
  page: Size,
) {
  require id < before.next_id, page < before.live.size, replaced.size == written.size
  require every at, key in written.keys() {
    key < before.live.size
      and replaced[at].page == key
      and replaced[at].readers
        == Readers { first: before.live[key].first_reader, end: before.next_id }
  }

  claim replaced.count(held => is_copy_for(held, id, page))
    == Int(written.has(page) and before.live[page].first_reader <= id)
}

proof fn copies_are_shared_or_own(slots: [PageCopy?], snapshots: [Snapshot], at: Int) {
  require 0 <= at < snapshots.size
  claim stored_versions(slots).count(readers => readers.has(snapshots[at].id))
    == slots.count(slot => is_shared(slot, snapshots, at))
      + stored_versions(slots).count(readers => is_read_only_by(readers, snapshots, at))
}

// Each copy that a snapshot reads is of a different one of its pages.
proof fn copies_are_pages(catalog: Catalog, snapshot: Snapshot) {
  require catalog.snapshots.has(snapshot)
  claim stored_versions(catalog.slots).count(readers => readers.has(snapshot.id))
    == catalog.pages_in_side_area(snapshot)

  copies_below(catalog, snapshot, snapshot.page_count)
  read_by_one(catalog.slots, snapshot)
  prove every slot in catalog.slots {
    if slot is some(held) and reads(snapshot, slot) { held.page < snapshot.page_count }
  } by {
    if slot is some(held) {
      count_range(catalog.slots, other => serves(other, snapshot.id, held.page))
    }
  }
}

spec fn reads_below(snapshot: Snapshot, slot: PageCopy?, end: Int) -> Bool {
  reads(snapshot, slot) and slot is some(held) and held.page < end
}

proof fn copies_below(catalog: Catalog, snapshot: Snapshot, end: Int) {
  require catalog.snapshots.has(snapshot), 0 <= end <= snapshot.page_count
  decreases end
  claim catalog.slots.count(slot => reads_below(snapshot, slot, end))
    == range_list(0, end).count(page => catalog.is_in_side_area(snapshot.id, page))

  if end > 0 {
    copies_below(catalog, snapshot, end - 1)
    prove catalog.slots.count(slot => reads_below(snapshot, slot, end))
      == catalog.slots.count(slot => reads_below(snapshot, slot, end - 1))
        + copies_for(catalog.slots, snapshot.id, end - 1)
  }
}

proof fn read_by_one(slots: [PageCopy?], snapshot: Snapshot) {
  claim stored_versions(slots).count(readers => readers.has(snapshot.id))
    == slots.count(slot => reads(snapshot, slot))
}

proof fn read_by_any(slots: [PageCopy?], some_snapshots: [Snapshot]) {
  claim snapshots.space(stored_versions(slots), some_snapshots)
    == slots.count(slot => slot is some(held) and is_read(held.readers, some_snapshots))
}
