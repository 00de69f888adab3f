// Checks a catalog that's read from its file. Testing `finds_each_page_once` as it's written would
// go through all the copies for every page of every snapshot, so this goes through them just once.
part of catalog

// A catalog's fields, with those of its claims that are quick to test as they're written.
type SavedCatalog {
  capacity: Size,
  next_id: Id = 0,
  snapshots: List<Snapshot> = [],
  live: List<LivePage> = [],
  slots: List<PageCopy?> = [],
  given_up: Set<Text> = Set(),
}
  claim in_order(@snapshots) and every snapshot in @snapshots { snapshot.id < @next_id }
  claim @slots.size <= @capacity and pages_only_grow(@snapshots, @live.size)
  claim every page in @live { page.first_reader <= @next_id }
  claim every slot in @slots {
    if slot is some(held) {
      is_needed(held.readers, @snapshots)
        and held.page < @live.size
        and held.readers.end <= @live[held.page].first_reader
    }
  }

pub SavedCatalog is Bytes

pub Catalog is StandIn {
  fn stand_in(self) -> SavedCatalog {
    SavedCatalog {
      capacity: @capacity,
      next_id: @next_id,
      snapshots: @snapshots,
      live: @live,
      slots: @slots,
      given_up: @given_up,
    }
  }

  fn from_stand_in(take saved: SavedCatalog) -> Catalog? {
    if not versions_leave_no_gap(saved.snapshots, saved.live, saved.slots) { return none }
    SavedCatalog { capacity, next_id, snapshots, live, slots, given_up } = take saved
    Catalog { capacity, next_id, snapshots, live, slots, given_up }
  }
}

// The check never turns away a catalog that the program could have saved.
pub proof fn catalog_reads_back(catalog: Catalog) {
  claim Catalog.from_stand_in(catalog.stand_in()) == catalog
}

// A page's versions, oldest first, have to take turns to serve the snapshots that have that page.
fn versions_leave_no_gap(snapshots: [Snapshot], live: [LivePage], slots: [PageCopy?]) -> Bool {
  proved require in_order(snapshots) and pages_only_grow(snapshots, live.size)
  proved require every slot in slots {
    if slot is some(held) { is_old_version(held, snapshots, live) }
  }

  claim result == finds_each_page_once(snapshots, live, slots)

  var copies = slots.filter_map(slot => slot)
  copies.sort_by_int(held => held.readers.first)
  prove every held in copies { is_old_version(held, snapshots, live) }
  prove every id: Id {
    every page: Size {
      copies_for(slots, id, page) == copies.count(held => is_copy_for(held, id, page))
    }
  }

  // For each page, the position of the oldest snapshot that has it and hasn't found it yet.
  var waiting = List.filled_by(live.size, page => first_with_page(snapshots, page))
  for done, held in copies {
    // The copies so far have served each snapshot before the waiting one just once.
    invariant serve_up_to(copies[..done], waiting, snapshots) and waiting.size == live.size

    if waiting[held.page] != first_from(snapshots, held.readers.first) {
      proof gap_is_a_fault(copies, done, waiting, snapshots, live)
      return false
    }

    waiting[held.page] = first_from(snapshots, held.readers.end)
  }

  for page, current in live {
    start = first_from(snapshots, current.first_reader)
    if waiting[page] != start {
      spec missed = snapshots[min(waiting[page], start)]
      prove Int(current.first_reader <= missed.id) + copies_for(slots, missed.id, page)
        != Int(page < missed.page_count)
      return false
    }
  }

  true
}

// Returns the position of the oldest snapshot that has this page.
fn first_with_page(snapshots: [Snapshot], page: Int) -> Int {
  proved require every i in 1..snapshots.size {
    snapshots[i - 1].page_count <= snapshots[i].page_count
  }

  claim 0 <= result <= snapshots.size
  claim every i, snapshot in snapshots { (page < snapshot.page_count) == (i >= result) }

  snapshots.partition_point(snapshot => snapshot.page_count <= page)
}

spec fn is_old_version(held: PageCopy, snapshots: [Snapshot], live: [LivePage]) -> Bool {
  is_read(held.readers, snapshots)
    and held.page < live.size
    and held.readers.end <= live[held.page].first_reader
}

// Whether the copies give each page just once to the snapshots that have it and aren't waiting.
spec fn serve_up_to(copies: [PageCopy], waiting: [Int], snapshots: [Snapshot]) -> Bool {
  every page, end in waiting {
    0 <= end <= snapshots.size and every at, snapshot in snapshots {
      (at < end or page < snapshot.page_count)
        and copies.count(held => is_copy_for(held, snapshot.id, page))
          == Int(page < snapshot.page_count and at < end)
    }
  }
}

// If the next copy starts too soon, its first reader has the page twice, or shouldn't have it. If
// it starts too late, so does every other version, and the waiting snapshot never finds the page.
proof fn gap_is_a_fault(
  copies: [PageCopy],
  done: Int,
  waiting: [Int],
  snapshots: [Snapshot],
  live: [LivePage],
) {
  require 0 <= done < copies.size, waiting.size == live.size, in_order(snapshots)
  require every held in copies { is_old_version(held, snapshots, live) }
  require every i in done..copies.size { copies[done].readers.first <= copies[i].readers.first }
  require serve_up_to(copies[..done], waiting, snapshots)
  require waiting[copies[done].page] != first_from(snapshots, copies[done].readers.first)
  claim any snapshot in snapshots {
    page = copies[done].page
    Int(live[page].first_reader <= snapshot.id)
        + copies.count(held => is_copy_for(held, snapshot.id, page))
      != Int(page < snapshot.page_count)
  }

  next = copies[done]
  at = min(waiting[next.page], first_from(snapshots, next.readers.first))
  id = snapshots[at].id
  prove copies == copies[..done] + copies[done..]
  count_join(copies[..done], copies[done..], held => is_copy_for(held, id, next.page))
}
