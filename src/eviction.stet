// Decides which snapshots to give up when the side area is too small for them all.
part eviction_lemmas, eviction_rules

import ./snapshots {
  Readers, Snapshot, in_order, is_read, protected_among, space, space_freed_by_each, space_needed,
}
import ./twins { are_twins, eldest, go_together, goes_with_any, whole_groups }

// How many slots it would take to keep `victim` too, if all that ranks below it were given up.
pub spec fn space_to_spare(versions: [Readers], kept: [Snapshot], victim: Snapshot) -> Int {
  versions.count(
    readers => readers.has(victim.id) or any other in kept {
      (other.is_protected or other.priority >= victim.priority) and readers.has(other.id)
    }
  )
}

// Returns the snapshots to keep, or none if even the protected ones don't fit. `versions` are all
// that the side area would have to hold, including those that the write is about to add.
pub fn choose_survivors(
  snapshots: [Snapshot],
  versions: [Readers],
  capacity: Size,
) -> List<Snapshot>? {
  proved require in_order(snapshots)
  claim (result is none) == (space(versions, protected_among(snapshots)) > capacity)
  claim if result is some(kept) { kept == planned_survivors(versions, snapshots, capacity) }
  claim if result is some(kept) { in_order(kept) and space(versions, kept) <= capacity }
  claim if result is some(kept) {
    every snapshot in kept { snapshots.has(snapshot) }
  }

  // A snapshot goes only if it's unprotected, and giving up every lower priority wouldn't save it.
  claim if result is some(kept) {
    every snapshot in snapshots {
      kept.has(snapshot)
        or (not snapshot.is_protected and space_to_spare(versions, kept, snapshot) > capacity)
    }
  }

  claim if result is some(kept) {
    every snapshot in snapshots {
      every other in kept {
        kept.has(snapshot) or not are_twins(versions, snapshot, other)
      }
    }
  }

  // Twins read the same versions, so the oldest of a group frees what the whole group would.
  firsts = twins.find_eldest(versions, snapshots)
  proof twins.each_has_one_eldest(versions, snapshots)
  proof twins.same_groups_same_space(versions, protected_among(snapshots), protected_among(firsts))
  chosen = try choose_lone_survivors(firsts, versions, capacity)
  proof twins.groups_need_no_more(versions, snapshots, chosen)
  proof groups_go_for_cause(versions, snapshots, chosen, capacity)
  proof twins_cost_nothing(versions, whole_groups(versions, snapshots, chosen))
  twins.find_whole_groups(versions, snapshots, chosen)
}

// Why a restore can't keep its source.
pub type RestoreConflict = too_large(needed: Int) | outranked(rival: Text)

// Chooses as if `source` were protected. If it isn't, that may not cost a higher priority.
pub fn choose_restore_survivors(
  snapshots: [Snapshot],
  versions: [Readers],
  capacity: Size,
  source: Snapshot,
) -> List<Snapshot> {
  proved require in_order(snapshots) and snapshots.has(source)
  claim fails == refuses_restore(versions, snapshots, source, capacity)
  claim if succeeds {
    result == kept_by_restore(versions, snapshots, source, capacity)
  }

  claim if succeeds { in_order(result) and space(versions, result) <= capacity }

  claim if succeeds {
    result.has(source) and every one in result { snapshots.has(one) }
  }

  claim if succeeds {
    every one in snapshots {
      result.has(one)
        or (not one.is_protected
          and not outranks(one, source)
          and space_to_spare(versions, result, one) > capacity
          and every other in result { not are_twins(versions, one, other) })
    }
  }

  weighed = snapshots.map(one => as_weighed(one, source))
  proof source_is_weighed_as_protected(versions, snapshots, source, protected_among(weighed))
  chosen = choose_survivors(weighed, versions, capacity)
    else fail RestoreConflict.too_large(space_needed(versions, protected_among(weighed)))

  kept = snapshots.filter(one => chosen.has(as_weighed(one, source)))
  proof restore_keeps_the_chosen(versions, snapshots, source, chosen)
  prove kept == kept_by_restore(versions, snapshots, source, capacity)
  prove every one in snapshots {
    kept.has(one)
      or (not one.is_protected
        and one.id != source.id
        and space_to_spare(versions, chosen, one) > capacity)
  }

  if snapshots.first_where(one => outranks(one, source) and not kept.has(one)) is some(rival) {
    fail RestoreConflict.outranked(rival.name)
  }

  kept
}

// Returns a snapshot as it's weighed by a restore from `source`.
fn as_weighed(snapshot: Snapshot, source: Snapshot) -> Snapshot {
  Snapshot { ..snapshot, is_protected: snapshot.is_protected or snapshot.id == source.id }
}

// Whether a snapshot may not be given up to keep `source`, because of its priority.
fn outranks(snapshot: Snapshot, source: Snapshot) -> Bool {
  not source.is_protected and snapshot.priority > source.priority
}

// Does what `choose_survivors` does, but weighs each snapshot alone.
fn choose_lone_survivors(
  snapshots: [Snapshot],
  versions: [Readers],
  capacity: Size,
) -> List<Snapshot>? {
  proved require in_order(snapshots)
  claim (result is none) == (space(versions, protected_among(snapshots)) > capacity)
  claim if result is some(kept) { kept == lone_survivors(versions, snapshots, capacity) }
  claim if result is some(kept) { in_order(kept) and space(versions, kept) <= capacity }
  claim if result is some(kept) {
    every snapshot in kept { snapshots.has(snapshot) }
  }

  // A snapshot goes only if it's unprotected, and giving up every lower priority wouldn't save it.
  claim if result is some(kept) {
    every snapshot in snapshots {
      kept.has(snapshot)
        or (not snapshot.is_protected and space_to_spare(versions, kept, snapshot) > capacity)
    }
  }

  if space_needed(versions, protected_among(snapshots)) > capacity { return none }

  var kept = copy snapshots, victims = List<Snapshot>()
  while space_needed(versions, kept) > capacity {
    invariant every snapshot in kept { snapshots.has(snapshot) }
    invariant every victim in victims { snapshots.has(victim) and not victim.is_protected }
    invariant every snapshot in snapshots { kept.has(snapshot) or victims.has(snapshot) }
    invariant every victim in victims {
      every other in kept { can_follow(victim, other) }
    }

    // The victims are in order of priority, which is what `spare_victims` relies on.
    invariant every i in 0..victims.size {
      every j in 0..i { can_follow(victims[j], victims[i]) }
    }

    invariant lone_survivors(versions, snapshots, capacity)
      == second_chances(versions, lone_survivors(versions, kept, capacity), victims, capacity)

    at = next_victim(kept, versions)
    proof survivors_after(versions, kept, at, capacity)
    victims.push(kept.remove(at))
  }

  spare_victims(edit kept, victims, versions, capacity)
  kept
}

// Whether `other` may still be there after `victim` has gone.
spec fn can_follow(victim: Snapshot, other: Snapshot) -> Bool {
  other.id != victim.id and (other.is_protected or other.priority >= victim.priority)
}

// Returns the position of the unprotected snapshot with the lowest priority. Among equals it's the
// one that frees the most, and then the oldest. One that frees nothing can be chosen, since
// snapshots that share all their copies only free them together.
fn next_victim(kept: [Snapshot], versions: [Readers]) -> Int {
  proved require in_order(kept)
  claim 0 <= result < kept.size and not kept[result].is_protected
  claim every other in kept {
    other.is_protected or other.priority >= kept[result].priority
  }

  claim goes_next(versions, kept, result)

  freed = space_freed_by_each(versions, kept)
  prove every at in 0..kept.size { freed[at] == really_frees(versions, kept, at) }

  var victim: Int? = none
  for at, snapshot in kept {
    invariant if victim is some(best) { 0 <= best < at and not kept[best].is_protected }
    invariant every i in 0..at {
      kept[i].is_protected
        or (victim is some(best)
          and (i == best or goes_before(kept[best], freed[best], kept[i], freed[i])))
    }

    if snapshot.is_protected { continue }
    if victim is some(best) {
      if (snapshot.priority, -freed[at]) >= (kept[best].priority, -freed[best]) { continue }
    }

    victim = at
  }

  victim else panic("the protected snapshots fit by themselves")
}

// A later victim may have freed enough without an earlier one, so each gets another chance, the
// most valued first.
fn spare_victims(
  edit kept: List<Snapshot>,
  victims: [Snapshot],
  versions: [Readers],
  capacity: Size,
) {
  proved require in_order(kept) and space(versions, kept) <= capacity
  proved require every victim in victims {
    every other in kept { can_follow(victim, other) }
  }

  proved require every i in 0..victims.size {
    every j in 0..i { can_follow(victims[j], victims[i]) }
  }

  claim in_order(kept) and space(versions, kept) <= capacity
  claim kept == second_chances(versions, old kept, victims, capacity)
  claim every snapshot in old kept { kept.has(snapshot) }
  claim every snapshot in kept { (old kept).has(snapshot) or victims.has(snapshot) }
  claim every victim in victims {
    kept.has(victim) or space_to_spare(versions, kept, victim) > capacity
  }

  for at, victim in reverse victims {
    invariant every i in 0..at {
      every other in kept { can_follow(victims[i], other) }
    }

    invariant second_chances(versions, old kept, victims, capacity)
      == second_chances(versions, kept, victims[..at], capacity)

    spared = with_snapshot(kept, victim)
    prove space_to_spare(versions, kept, victim) == space(versions, spared)
    prove every other in victims {
      space_to_spare(versions, kept, other) <= space_to_spare(versions, spared, other)
    } by {
      more_snapshots_need_more(versions, kept, spared, other)
    }

    if space_needed(versions, spared) <= capacity { kept = spared }
  }
}

proof fn more_snapshots_need_more(
  versions: [Readers],
  few: [Snapshot],
  more: [Snapshot],
  victim: Snapshot,
) {
  require every snapshot in few { more.has(snapshot) }
  claim space_to_spare(versions, few, victim) <= space_to_spare(versions, more, victim)
}

fn with_snapshot(kept: [Snapshot], snapshot: Snapshot) -> List<Snapshot> {
  proved require in_order(kept) and every other in kept { other.id != snapshot.id }
  claim result == put_back(kept, snapshot)
  claim in_order(result) and result.has(snapshot)
  claim every other in kept { result.has(other) }
  claim every other in result { other == snapshot or kept.has(other) }

  var more = copy kept
  more.insert(snapshots.first_from(kept, snapshot.id), snapshot)
  more
}
