// The terms that the catalog's claims use.
part of catalog

// A snapshot has at least the pages of the one before it, and at most those of the live file.
spec fn pages_only_grow(snapshots: [Snapshot], live_size: Int) -> Bool {
  (every snapshot in snapshots { snapshot.page_count <= live_size })
    and every i in 1..snapshots.size { snapshots[i - 1].page_count <= snapshots[i].page_count }
}

spec fn finds_each_page_once(snapshots: [Snapshot], live: [LivePage], slots: [PageCopy?]) -> Bool {
  every snapshot in snapshots {
    every page, current in live {
      Int(current.first_reader <= snapshot.id) + copies_for(slots, snapshot.id, page)
        == Int(page < snapshot.page_count)
    }
  }
}

// Where the snapshot with this id finds a page.
pub spec fn Catalog.location_of(self, id: Id, page: Size) -> Location? {
  current = try @live.get(page)
  if current.first_reader <= id {
    return Location { place: :live(page), checksum: current.checksum }
  }

  slot = try @slots.find_last_where(slot => serves(slot, id, page))
  Location { place: :side(slot), checksum: (try @slots[slot]).checksum }
}

// Whether two snapshots have the same pages, and find each of them in the same place.
spec fn Catalog.have_same_pages(self, one: Snapshot, other: Snapshot) -> Bool {
  one.page_count == other.page_count and every page in 0..one.page_count {
    @location_of(one.id, page) == @location_of(other.id, page)
  }
}

spec fn reads(snapshot: Snapshot, slot: PageCopy?) -> Bool {
  slot is some(held) and held.readers.first <= snapshot.id < held.readers.end
}

// Whether the snapshot at this position reads the slot, and another does too.
spec fn is_shared(slot: PageCopy?, snapshots: [Snapshot], at: Int) -> Bool {
  (any i, own in snapshots { i == at and reads(own, slot) })
    and any i, other in snapshots { i != at and reads(other, slot) }
}

// How many of a snapshot's pages it reads from the side area.
spec fn Catalog.pages_in_side_area(self, snapshot: Snapshot) -> Int {
  range_list(0, snapshot.page_count).count(page => @is_in_side_area(snapshot.id, page))
}

spec fn Catalog.is_in_side_area(self, id: Id, page: Int) -> Bool {
  0 <= page < @live.size and @location_of(id, page) is some(location) and location.place is :side(_)
}

pub spec fn pages_stay_put(before: Catalog, after: Catalog) -> Bool {
  every snapshot in after.snapshots {
    every page in 0..before.live.size {
      after.location_of(snapshot.id, page) == before.location_of(snapshot.id, page)
    }
  }
}

pub spec fn keeps_page_counts(before: Catalog, after: Catalog) -> Bool {
  every was in before.snapshots {
    every now in after.snapshots { now.id != was.id or now.page_count == was.page_count }
  }
}

spec fn keeps_every_snapshot(before: Catalog, after: Catalog) -> Bool {
  before.snapshots.size <= after.snapshots.size and every at, was in before.snapshots {
    now = after.snapshots[at]
    now.id == was.id and now.name == was.name and now.page_count == was.page_count
  }
}

spec fn protected_stay_protected(before: Catalog, after: Catalog) -> Bool {
  every was in before.snapshots {
    if was.is_protected {
      any now in after.snapshots { now.id == was.id and now.is_protected }
    }
  }
}

// Whether `given_up` has just the snapshots that `after` has lost, whose names it remembers. None
// of them would have fitted, even at the cost of every lower priority. And none has a twin that's
// kept, whatever their priorities and protection.
spec fn gives_up_for_cause(
  before: Catalog,
  after: Catalog,
  given_up: [Snapshot],
  versions: [Readers],
  capacity: Int,
) -> Bool {
  given_up == before.snapshots.filter(snapshot => not after.snapshots.has(snapshot))
    and every lost in given_up {
      after.given_up.has(lost.name)
        and eviction.space_to_spare(versions, after.snapshots, lost) > capacity
        and every kept in after.snapshots { not before.have_same_pages(lost, kept) }
    }
}

spec fn keeps_twins(before: Catalog, after: Catalog) -> Bool {
  every one in after.snapshots {
    every other in after.snapshots {
      if before.have_same_pages(one, other) { after.have_same_pages(one, other) }
    }
  }
}

// Whether each move fills a slot that's for its page, and every new slot is filled by one.
pub spec fn moves_fill_slots(before: Catalog, after: Catalog, moves: [Move]) -> Bool {
  (every move in moves {
    after.slots.get(move.slot) is some(some(held)) and held.page == move.page
  })
    and every slot, entry in after.slots {
      slot < before.slots.size or entry is none or any move in moves { move.slot == slot }
    }
}

// Whether the moves copy only pages that are written, and none of them twice.
spec fn copies_each_once(moves: [Move], written: Map<Size, u32>) -> Bool {
  moves.all_distinct(move => move.page) and every move in moves { written.has(move.page) }
}

// Whether each snapshot that's left after a write still reads its pages, and gets the same bytes.
pub spec fn pages_survive(
  before: Catalog,
  after: Catalog,
  written: Map<Size, u32>,
  moves: [Move],
) -> Bool {
  every snapshot in after.snapshots {
    every page in 0..snapshot.page_count {
      page_survives(before, after, snapshot.id, page, written, moves)
    }
  }
}

// Whether a snapshot can still read a page after a write, and gets the same bytes.
spec fn page_survives(
  before: Catalog,
  after: Catalog,
  id: Id,
  page: Size,
  written: Map<Size, u32>,
  moves: [Move],
) -> Bool {
  before.location_of(id, page) is some(was)
    and after.location_of(id, page) is some(now)
    and same_bytes(was, now, written, moves)
}

// Whether `now` has, after a write and its moves, the bytes that `was` had before.
spec fn same_bytes(was: Location, now: Location, written: Map<Size, u32>, moves: [Move]) -> Bool {
  now.checksum == was.checksum and match was.place {
    :side(slot) => now.place == was.place and every move in moves { move.slot != slot }
    :live(page) => if written.has(page) {
      now.place is :side(slot)
        and moves.has(Move { page, slot })
        and every move in moves { move.slot != slot or move.page == page }
    } else {
      now.place == was.place
    }
  }
}

// Whether each snapshot that's left after a shrink still reads its pages, and gets the same bytes.
pub spec fn pages_follow(before: Catalog, after: Catalog, origins: Map<Size, Size>) -> Bool {
  every snapshot in after.snapshots {
    every page in 0..snapshot.page_count { page_follows(before, after, snapshot.id, page, origins) }
  }
}

// A page is either where its copy is moved to, or where it was, with nothing moved onto it.
spec fn page_follows(
  before: Catalog,
  after: Catalog,
  id: Id,
  page: Size,
  origins: Map<Size, Size>,
) -> Bool {
  before.location_of(id, page) is some(was)
    and after.location_of(id, page) is some(now)
    and now.checksum == was.checksum
    and match now.place {
      :side(slot) => was.place == :side(origins.get(slot) else slot)
      :live(_) => was.place == now.place
    }
}

pub spec fn is_marked(
  before: [LivePage],
  after: [LivePage],
  checksums: Map<Size, u32>,
  next_id: Id,
) -> Bool {
  after.size == before.size and every page in 0..after.size {
    match checksums.get(page) {
      some(checksum) => after[page] == LivePage { first_reader: next_id, checksum }
      none => after[page] == before[page]
    }
  }
}
