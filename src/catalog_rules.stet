// The terms that the catalog's claims use, and the proof that a write keeps a snapshot's pages.
part of catalog

spec fn serves(slot: PageCopy?, id: Id, page: Int) -> Bool {
  slot is some(held) and held.page == page and held.readers.has(id)
}

// Where the snapshot with this id finds a page.
spec fn Catalog.location_of(self, id: Id, page: Size) -> Location? {
  current = try @live.get(page)
  if current.first_reader <= id {
    return Location { place: :live(page), checksum: current.checksum }
  }

  slot = try @slots.find_last_where(slot => serves(slot, id, page))
  Location { place: :side(slot), checksum: (try @slots[slot]).checksum }
}

spec fn pages_stay_put(before: Catalog, after: Catalog) -> Bool {
  every snapshot in after.snapshots {
    every page in 0..before.live.size {
      after.location_of(snapshot.id, page) == before.location_of(snapshot.id, page)
    }
  }
}

spec fn keeps_every_snapshot(before: Catalog, after: Catalog) -> Bool {
  before.snapshots.size <= after.snapshots.size and every at, was in before.snapshots {
    now = after.snapshots[at]
    now.id == was.id and now.name == was.name and now.page_count == was.page_count
  }
}

spec fn keeps_protected(before: Catalog, after: Catalog) -> Bool {
  every was in before.snapshots {
    if was.is_protected {
      any now in after.snapshots { now.id == was.id and now.is_protected }
    }
  }
}

// Whether a snapshot can still read a page after a write, and gets the same bytes.
spec fn page_survives(
  before: Catalog,
  after: Catalog,
  id: Id,
  page: Size,
  written: Map<Size, u32>,
  moves: [Move],
) -> Bool {
  was = before.location_of(id, page) else return true
  after.location_of(id, page) is some(now) and same_bytes(was, now, written, moves)
}

// Whether `now` has, after a write and its moves, the bytes that `was` had before.
spec fn same_bytes(was: Location, now: Location, written: Map<Size, u32>, moves: [Move]) -> Bool {
  now.checksum == was.checksum and match was.place {
    :side(slot) => now.place == was.place and every move in moves { move.slot != slot }
    :live(page) => if written.has(page) {
      now.place is :side(slot)
        and moves.has(Move { page, slot })
        and every move in moves { move.slot != slot or move.page == page }
    } else {
      now.place == was.place
    }
  }
}

spec fn is_marked(
  before: [LivePage],
  after: [LivePage],
  checksums: Map<Size, u32>,
  next_id: Id,
) -> Bool {
  after.size == before.size and every page in 0..after.size {
    match checksums.get(page) {
      some(checksum) => after[page] == LivePage { first_reader: next_id, checksum }
      none => after[page] == before[page]
    }
  }
}

// The snapshot either had a copy, which stays, or read the live page, which is copied if it's
// written.
proof fn write_keeps_page(
  before: Catalog,
  after: Catalog,
  snapshot: Snapshot,
  page: Size,
  written: Map<Size, u32>,
  replaced: [PageCopy],
  moves: [Move],
) {
  require after.snapshots.has(snapshot), snapshot.id < before.next_id, page < before.live.size
  require is_marked(before.live, after.live, written, before.next_id)
  require side_area.preserves(before.slots, after.slots, replaced, after.snapshots, moves)
  require if written.has(page) { replaced.has(before.copy_of(page)) }
  require every held in replaced {
    if held.page == page { written.has(page) and held == before.copy_of(page) }
  }

  claim page_survives(before, after, snapshot.id, page, written, moves)
}
