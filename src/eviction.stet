// Decides which snapshots to give up when the side area is too small for them all.
import ./snapshots { Readers, Snapshot, protected_among, space_freed_by_each, space_needed }

// Returns the snapshots to keep, or none if even the protected ones don't fit. `versions` are all
// that the side area would have to hold, including those that the write is about to add.
// `snapshots` must be in order of id, and so is the result.
pub fn choose_survivors(
  snapshots: [Snapshot],
  versions: [Readers],
  capacity: Size,
) -> List<Snapshot>? {
  if space_needed(versions, protected_among(snapshots)) > capacity { return none }

  var kept = copy snapshots, victims = List<Snapshot>()
  while space_needed(versions, kept) > capacity {
    victims.push(kept.remove(next_victim(kept, versions)))
  }

  // A later victim may have freed enough without an earlier one, so each gets another chance, the
  // most valued first.
  for victim in reverse victims {
    spared = with_snapshot(kept, victim)
    if space_needed(versions, spared) <= capacity { kept = spared }
  }

  kept
}

// Returns the position of the unprotected snapshot with the lowest priority. Among equals it's the
// one that frees the most, and then the oldest. One that frees nothing can be chosen, since
// snapshots that share all their copies only free them together.
fn next_victim(kept: [Snapshot], versions: [Readers]) -> Int {
  freed = space_freed_by_each(versions, kept)
  var victim: Int? = none
  for at, snapshot in kept {
    if snapshot.is_protected { continue }
    if victim is some(best) {
      if (snapshot.priority, -freed[at]) >= (kept[best].priority, -freed[best]) { continue }
    }

    victim = at
  }

  victim else panic("the protected snapshots fit by themselves")
}

fn with_snapshot(kept: [Snapshot], snapshot: Snapshot) -> List<Snapshot> {
  var more = copy kept
  more.insert(kept.partition_point(other => other.id < snapshot.id), snapshot)
  more
}
