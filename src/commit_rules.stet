// What every commit has to keep, as a rule about the record before it and the record after.
//
// A read takes a page from the record if it's pending there, and otherwise from its file. Only
// pending pages are ever written to the files, so a kill partway through those writes changes
// nothing that's read.
part of commit_record

pub spec fn is_safe_commit(before: CommitRecord, after: CommitRecord) -> Bool {
  loses_no_protected(before.catalog, after.catalog)
    and keeps_snapshot_pages(before, after)
    and holds_live_pages(before, after)
    and (holds_new_space(after) or not holds_new_space(before))
}

pub spec fn CommitRecord.pending_at(self, place: Place) -> Page? {
  match place {
    :live(page) => @live.pages.get(page)
    :side(slot) => @side.pages.get(slot)
  }
}

// Whether the record itself has the page that belongs at this location.
pub spec fn CommitRecord.holds(self, location: Location) -> Bool {
  @pending_at(location.place) is some(contents) and checksum(contents) == location.checksum
}

// Whether a read at this location gets the same page from the same source with either record.
pub spec fn is_untouched(before: CommitRecord, after: CommitRecord, location: Location) -> Bool {
  after.pending_at(location.place) == before.pending_at(location.place)
}

// A protected snapshot stays, though the commit may be the one that unprotects it.
spec fn loses_no_protected(before: Catalog, after: Catalog) -> Bool {
  every was in before.snapshots {
    if was.is_protected {
      any now in after.snapshots { now.id == was.id }
    }
  }
}

// Each page of a retained snapshot is either untouched, or in the record with its old checksum.
pub spec fn keeps_snapshot_pages(before: CommitRecord, after: CommitRecord) -> Bool {
  every was in before.catalog.snapshots {
    every now in after.catalog.snapshots {
      if now.id == was.id {
        now.page_count == was.page_count
          and every page in 0..was.page_count { keeps_page(before, after, was.id, page) }
      }
    }
  }
}

pub spec fn keeps_page(before: CommitRecord, after: CommitRecord, id: Id, page: Size) -> Bool {
  before.catalog.location_of(id, page) is some(was)
    and after.catalog.location_of(id, page) is some(now)
    and now.checksum == was.checksum
    and ((now == was and is_untouched(before, after, was)) or after.holds(now))
}

// No live page is lost, and the record holds each one that's new or changed.
pub spec fn holds_live_pages(before: CommitRecord, after: CommitRecord) -> Bool {
  before.catalog.live.size <= after.catalog.live.size and every page, now in after.catalog.live {
    location = Location { place: :live(page), checksum: now.checksum }
    after.holds(location)
      or (before.catalog.live.get(page) == now and is_untouched(before, after, location))
  }
}

// A file with pending pages is first cut to its old size, so whatever lies past that is pending.
pub spec fn holds_new_space(record: CommitRecord) -> Bool {
  live_is_held = record.live.pages.is_empty()
    or every page in record.live.old_count..record.catalog.live.size { record.live.pages.has(page) }
  side_is_held = record.side.pages.is_empty() or every slot, entry in record.catalog.slots {
    slot < record.side.old_count or entry is none or record.side.pages.has(slot)
  }

  live_is_held and side_is_held
}

// Whether the record's pending live pages are precisely those of an edit.
pub spec fn has_edit(
  before: Catalog,
  after: CommitRecord,
  overwritten: Map<Size, Page>,
  appended: [Page],
) -> Bool {
  first = before.live.size
  after.catalog.live.size == first + appended.size and every page: Size {
    after.live.pages.get(page)
      == if first <= page < first + appended.size {
        appended.get(page - first)
      } else {
        overwritten.get(page)
      }
  }
}

pub spec fn are_checksums(checksums: Map<Size, u32>, pages: Map<Size, Page>) -> Bool {
  every page: Size {
    match pages.get(page) {
      some(contents) => checksums.get(page) == checksum(contents)
      none => not checksums.has(page)
    }
  }
}

// Whether `copies` has the slots of these moves and no other, each with the page that's moved
// there.
pub spec fn has_originals(copies: Map<Size, Page>, catalog: Catalog, moves: [Move]) -> Bool {
  (every move in moves { copies.has(move.slot) }) and every slot, contents in copies {
    any move in moves {
      move.slot == slot
        and catalog.live.get(move.page) is some(original)
        and original.checksum == checksum(contents)
    }
  }
}

// Whether `copies` has the slots of `origins` and no other, each with the copy that's moved there.
pub spec fn has_moved_copies(
  copies: Map<Size, Page>,
  catalog: Catalog,
  origins: Map<Size, Size>,
) -> Bool {
  (every slot, _ in origins { copies.has(slot) })
    and every slot, contents in copies { is_moved_copy(contents, catalog, origins.get(slot)) }
}

pub spec fn is_moved_copy(contents: Page, catalog: Catalog, origin: Size?) -> Bool {
  origin is some(slot)
    and catalog.slots.get(slot) is some(some(held))
    and held.checksum == checksum(contents)
}

// Whether `after` has these pages at the end of the live file, and is otherwise the same.
pub spec fn is_appended(before: CommitRecord, after: CommitRecord, pages: [Page]) -> Bool {
  first = before.catalog.live.size
  rest_is_same = identical(after.side, before.side)
    and after.live.old_count == before.live.old_count
    and after.catalog.snapshots == before.catalog.snapshots
    and after.catalog.slots == before.catalog.slots

  rest_is_same
    and after.catalog.live.size == first + pages.size
    and (every page in 0..first { after.catalog.live[page] == before.catalog.live[page] })
    and every page: Size {
      if first <= page < first + pages.size {
        after.live.pages.get(page) == pages[page - first]
          and after.catalog.live[page].checksum == checksum(pages[page - first])
      } else {
        after.live.pages.get(page) == before.live.pages.get(page)
      }
    }
}

pub proof fn overwriting_is_safe(
  before: CommitRecord,
  after: CommitRecord,
  checksums: Map<Size, u32>,
  moves: [Move],
) {
  require not before.has_pending(), loses_no_protected(before.catalog, after.catalog)
  require after.live.old_count == before.catalog.live.size,
    after.side.old_count == before.catalog.slots.size
  require are_checksums(checksums, after.live.pages),
    has_originals(after.side.pages, before.catalog, moves)
  require catalog.is_marked(
    before.catalog.live, after.catalog.live, checksums, after.catalog.next_id,
  )
  require catalog.moves_fill_slots(before.catalog, after.catalog, moves)
  require every snapshot in after.catalog.snapshots { before.catalog.snapshots.has(snapshot) }
  require catalog.pages_survive(before.catalog, after.catalog, checksums, moves)
  claim is_safe_commit(before, after) and holds_new_space(after)

  prove every j in 0..before.catalog.snapshots.size {
    every i in 0..j {
      before.catalog.snapshots[i].id < before.catalog.snapshots[j].id
    }
  }

  prove every snapshot in after.catalog.snapshots {
    every page in 0..snapshot.page_count { keeps_page(before, after, snapshot.id, page) }
  }

  prove keeps_snapshot_pages(before, after)
  prove holds_live_pages(before, after)
  prove holds_new_space(after)
}

pub proof fn appending_is_safe(
  before: CommitRecord,
  overwritten: CommitRecord,
  after: CommitRecord,
  pages: [Page],
) {
  require is_safe_commit(before, overwritten), holds_new_space(overwritten)
  require overwritten.live.old_count == overwritten.catalog.live.size
  require is_appended(overwritten, after, pages)
  claim is_safe_commit(before, after)

  prove every snapshot in after.catalog.snapshots {
    every page in 0..snapshot.page_count {
      after.catalog.location_of(snapshot.id, page)
        == overwritten.catalog.location_of(snapshot.id, page)
    }
  }

  prove keeps_snapshot_pages(before, after)
}

pub proof fn shrinking_is_safe(
  before: CommitRecord,
  after: CommitRecord,
  origins: Map<Size, Size>,
) {
  require not before.has_pending(), loses_no_protected(before.catalog, after.catalog)
  require after.catalog.live == before.catalog.live, after.live.pages.is_empty()
  require after.catalog.slots.size <= after.side.old_count
  require every snapshot in after.catalog.snapshots { before.catalog.snapshots.has(snapshot) }
  require catalog.pages_follow(before.catalog, after.catalog, origins)
  require has_moved_copies(after.side.pages, before.catalog, origins)
  claim is_safe_commit(before, after)

  prove every snapshot in after.catalog.snapshots {
    every page in 0..snapshot.page_count { keeps_page(before, after, snapshot.id, page) }
  }
}

pub proof fn changing_catalog_is_safe(before: CommitRecord, after: CommitRecord) {
  require identical(after.side, before.side), identical(after.live, before.live)
  require after.catalog.live == before.catalog.live
  require catalog.pages_stay_put(before.catalog, after.catalog),
    catalog.keeps_page_counts(before.catalog, after.catalog)
  claim keeps_snapshot_pages(before, after) and holds_live_pages(before, after)
}
