// The side area's slots, each of which is free or holds one copy of a page.
import ./snapshots { Id, Readers, Snapshot, in_order, is_needed, is_read, space }

pub data PageCopy { page: Size, readers: Readers, checksum: u32 }

// An order to copy a page of the live file into a slot.
pub data Move { page: Size, slot: Size }

pub spec fn occupied(slots: [PageCopy?]) -> Int { slots.count(slot => slot is not none) }

pub spec fn is_copy_for(held: PageCopy, id: Id, page: Int) -> Bool {
  held.page == page and held.readers.has(id)
}

pub spec fn serves(slot: PageCopy?, id: Id, page: Int) -> Bool {
  slot is some(held) and is_copy_for(held, id, page)
}

// How many slots hold this page for the snapshot with this id.
pub spec fn copies_for(slots: [PageCopy?], id: Id, page: Int) -> Int {
  slots.count(slot => serves(slot, id, page))
}

// Whether `after` has lost precisely the copies that none of the snapshots reads.
pub spec fn frees_precisely(
  before: [PageCopy?],
  after: [PageCopy?],
  snapshots: [Snapshot],
) -> Bool {
  after.size == before.size and every at, slot in before {
    if slot is some(held) and is_read(held.readers, snapshots) {
      after[at] == slot
    } else {
      after[at] is none
    }
  }
}

// Returns who reads each of the copies.
pub fn stored_versions(slots: [PageCopy?]) -> List<Readers> {
  slots.filter_map(slot => slot?.readers)
}

// Frees the copies that none of the snapshots reads.
pub fn free_unneeded(edit slots: List<PageCopy?>, snapshots: [Snapshot]) {
  proved require in_order(snapshots)
  claim frees_precisely(old slots, slots, snapshots)
  claim occupied(slots) == space(stored_versions(old slots), snapshots)
  claim every snapshot in snapshots {
    every page: Size {
      copies_for(slots, snapshot.id, page) == copies_for(old slots, snapshot.id, page)
    }
  }

  for edit slot in slots {
    if slot is some(held) and not is_needed(held.readers, snapshots) { slot = none }
  }
}

// Makes the slots hold what the snapshots need, among the old copies and those of the pages that
// are being `replaced`.
pub fn preserve(
  edit slots: List<PageCopy?>,
  replaced: [PageCopy],
  snapshots: [Snapshot],
) -> List<Move> {
  proved require in_order(snapshots)
  claim preserves(old slots, slots, replaced, snapshots, result)
  claim every move in result {
    any held in replaced { held.page == move.page }
  }

  claim if replaced.all_distinct(held => held.page) { result.all_distinct(move => move.page) }
  claim slots.size <= max(
    (old slots).size,
    space(stored_versions(old slots) + replaced.map(held => held.readers), snapshots),
  )

  claim every snapshot in snapshots {
    every page: Size {
      copies_for(slots, snapshot.id, page)
        == copies_for(old slots, snapshot.id, page)
          + replaced.count(held => is_copy_for(held, snapshot.id, page))
    }
  }

  free_unneeded(edit slots, snapshots)
  copies = replaced.filter(held => is_needed(held.readers, snapshots))
  proof fewer_copies_stay_distinct(replaced, snapshots)
  prove copies.size == space(replaced.map(held => held.readers), snapshots)
  prove every held in replaced {
    if is_read(held.readers, snapshots) { copies.has(held) }
  }

  prove every held in copies { replaced.has(held) and is_read(held.readers, snapshots) }

  // The copies that are left out served none of the snapshots.
  prove every snapshot in snapshots {
    every page: Size {
      copies.count(held => is_copy_for(held, snapshot.id, page))
        == replaced.count(held => is_copy_for(held, snapshot.id, page))
    }
  }

  moves = store(edit slots, copies)

  // Each copy is now in the slot that its move names.
  prove every i, held in copies {
    slots[moves[i].slot] == held and moves.has(Move { page: held.page, slot: moves[i].slot })
  }

  moves
}

proof fn fewer_copies_stay_distinct(all: [PageCopy], snapshots: [Snapshot]) {
  claim if all.all_distinct(held => held.page) {
    all.filter(held => is_read(held.readers, snapshots)).all_distinct(held => held.page)
  }
}

pub spec fn preserves(
  before: [PageCopy?],
  after: [PageCopy?],
  replaced: [PageCopy],
  snapshots: [Snapshot],
  moves: [Move],
) -> Bool {
  keeps_needed = every at, slot in before {
    if slot is some(held) and is_read(held.readers, snapshots) {
      at < after.size and after[at] == slot and every move in moves { move.slot != at }
    }
  }

  adds_needed = every held in replaced {
    if is_read(held.readers, snapshots) { after.has(held) }
  }

  has_no_other = every at, slot in after {
    if slot is some(held) {
      is_old = at < before.size and before[at] == slot
      is_new = replaced.has(held) and moves.has(Move { page: held.page, slot: at })
      (is_old or is_new) and is_read(held.readers, snapshots)
    }
  }

  moves_match = every move in moves {
    move.slot < after.size and after[move.slot] is some(held) and held.page == move.page
  }

  keeps_needed and adds_needed and has_no_other and moves_match
}

// Puts the copies in the lowest free slots, and adds slots only when none is free.
fn store(edit slots: List<PageCopy?>, copies: [PageCopy]) -> List<Move> {
  claim (old slots).size <= slots.size <= max((old slots).size, occupied(old slots) + copies.size)
  claim result.size == copies.size
  claim every i, move in result {
    move.page == copies[i].page and move.slot < slots.size and slots[move.slot] == copies[i]
  }

  claim every move in result {
    move.slot >= (old slots).size or (old slots)[move.slot] is none
  }

  claim every at, slot in slots {
    (at < (old slots).size and slot == (old slots)[at]) or any move in result { move.slot == at }
  }

  claim every id: Id {
    every page: Size {
      copies_for(slots, id, page)
        == copies_for(old slots, id, page) + copies.count(held => is_copy_for(held, id, page))
    }
  }

  var moves = List<Move>(), slot = 0
  for done, held in copies {
    invariant every id: Id {
      every page: Size {
        copies_for(slots, id, page)
          == copies_for(old slots, id, page)
            + copies[..done].count(stored => is_copy_for(stored, id, page))
      }
    }

    invariant 0 <= slot <= slots.size and every at in 0..slot { slots[at] is not none }
    invariant occupied(slots) == occupied(old slots) + done and moves.size == done

    invariant every at, entry in slots {
      (at < (old slots).size and entry == (old slots)[at]) or any move in moves { move.slot == at }
    }

    while slot < slots.size and slots[slot] is not none { slot += 1 }
    if slot == slots.size { slots.push(held) } else { slots[slot] = held }
    moves.push(Move { page: held.page, slot })
  }

  moves
}

// Whether each copy in `after` was in the slot that `origins` gives for it, or else in the same
// one.
pub spec fn come_from(before: [PageCopy?], after: [PageCopy?], origins: Map<Size, Size>) -> Bool {
  every at: Size {
    if at < after.size and after[at] is not none {
      origin = origins.get(at) else at
      origin < before.size and before[origin] == after[at]
    }
  }
}

// Removes the slots from `limit` on, and moves their copies to the lowest free ones. Returns, for
// each slot that's filled, the one that its copy came from.
pub fn pack(edit slots: List<PageCopy?>, limit: Size) -> Map<Size, Size> {
  proved require occupied(slots) <= limit
  claim slots.size == min((old slots).size, limit) and come_from(old slots, slots, result)
  claim every id: Id {
    every page: Size {
      copies_for(slots, id, page) == copies_for(old slots, id, page)
    }
  }

  var origins = Map<Size, Size>(), free = 0
  for from in limit..slots.size {
    invariant come_from(old slots, slots, origins) and occupied(slots) == occupied(old slots)
    invariant every slot, _ in origins { slot < limit }
    invariant every at in limit..from { slots[at] is none }
    invariant every id: Id {
      every page: Size {
        copies_for(slots, id, page) == copies_for(old slots, id, page)
      }
    }

    if slots[from] is none { continue }
    while slots[free] is not none { free += 1 }
    proof full_slots_are_counted(slots, min(free, limit), from)
    slots.swap(free, from)
    origins[free] = from
  }

  slots.truncate(limit)
  origins
}

proof fn full_slots_are_counted(slots: [PageCopy?], end: Int, later: Int) {
  require 0 <= end <= later < slots.size, slots[later] is not none
  require every at in 0..end { slots[at] is not none }
  claim end < occupied(slots)
}
