// The side area's slots, each of which is free or holds one copy of a page.
import ./snapshots { Readers, Snapshot, in_order, is_needed }

pub data PageCopy { page: Size, readers: Readers, checksum: u32 }

// An order to copy a page of the live file into a slot.
pub data Move { page: Size, slot: Size }

// Returns who reads each of the copies.
pub fn stored_versions(slots: [PageCopy?]) -> List<Readers> {
  slots.filter_map(slot => slot?.readers)
}

// Frees the copies that none of the snapshots reads.
pub fn free_unneeded(edit slots: List<PageCopy?>, snapshots: [Snapshot]) {
  proved require in_order(snapshots)

  for edit slot in slots {
    if slot is some(held) and not is_needed(held.readers, snapshots) { slot = none }
  }
}

// Puts the copies in the lowest free slots, and adds slots only when none is free.
pub fn store(edit slots: List<PageCopy?>, copies: [PageCopy]) -> List<Move> {
  var moves = List<Move>(), slot = 0
  for held in copies {
    while slot < slots.size and slots[slot] is not none { slot += 1 }
    if slot == slots.size { slots.push(held) } else { slots[slot] = held }
    moves.push(Move { page: held.page, slot })
  }

  moves
}
