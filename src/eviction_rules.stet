// The order in which snapshots are given up, written plainly for the claims to use.
part of eviction

// The snapshots that stay. Each group of twins is weighed as its oldest, and shares that one's
// fate.
pub spec fn planned_survivors(versions: [Readers], all: [Snapshot], capacity: Int) -> [Snapshot] {
  whole_groups(versions, all, lone_survivors(versions, eldest(versions, all), capacity))
}

// The snapshots that would stay if `source` were protected.
pub spec fn kept_by_restore(
  versions: [Readers],
  all: [Snapshot],
  source: Snapshot,
  capacity: Int,
) -> [Snapshot] {
  chosen = planned_survivors(versions, all.map(one => as_weighed(one, source)), capacity)
  all.filter(one => chosen.has(as_weighed(one, source)))
}

// How many slots the source and the protected snapshots need together.
spec fn space_with_source(versions: [Readers], all: [Snapshot], source: Snapshot) -> Int {
  versions.count(
    readers => readers.has(source.id) or any one in all { one.is_protected and readers.has(one.id) }
  )
}

pub spec fn refuses_restore(
  versions: [Readers],
  all: [Snapshot],
  source: Snapshot,
  capacity: Int,
) -> Bool {
  kept = kept_by_restore(versions, all, source, capacity)
  space_with_source(versions, all, source) > capacity
    or (not source.is_protected
      and any one in all { one.priority > source.priority and not kept.has(one) })
}

spec fn without_group(versions: [Readers], all: [Snapshot], victim: Snapshot) -> [Snapshot] {
  all.filter(one => not go_together(versions, one, victim))
}

// How many slots would really be saved without the snapshot at this position.
spec fn really_frees(versions: [Readers], kept: [Snapshot], at: Int) -> Int {
  if 0 <= at < kept.size { space(versions, kept) - space(versions, kept.without(at)) } else { 0 }
}

// Whether the snapshot at this position is the next to go. It's the unprotected one with the lowest
// priority. Among equals it's the one that really frees the most, and then the oldest.
spec fn goes_next(versions: [Readers], kept: [Snapshot], at: Int) -> Bool {
  0 <= at < kept.size and not kept[at].is_protected and every i, other in kept {
    other.is_protected
      or i == at
      or goes_before(
        kept[at],
        really_frees(versions, kept, at),
        other,
        really_frees(versions, kept, i),
      )
  }
}

spec fn goes_before(one: Snapshot, one_frees: Int, other: Snapshot, other_frees: Int) -> Bool {
  if one.priority != other.priority { return one.priority < other.priority }
  if one_frees != other_frees { return one_frees > other_frees }
  one.id < other.id
}

// The snapshots that stay if each is weighed alone. They go one by one until the rest fit, and then
// each victim gets a second chance, the last first.
spec fn lone_survivors(versions: [Readers], all: [Snapshot], capacity: Int) -> [Snapshot] {
  decreases all.size

  if space(versions, all) <= capacity { return all }
  at = range_list(0, all.size).find_where(at => goes_next(versions, all, at)) else return all
  second_chance(versions, lone_survivors(versions, all.without(at), capacity), all[at], capacity)
}

spec fn second_chance(
  versions: [Readers],
  kept: [Snapshot],
  victim: Snapshot,
  capacity: Int,
) -> [Snapshot] {
  if space(versions, put_back(kept, victim)) <= capacity { put_back(kept, victim) } else { kept }
}

spec fn put_back(kept: [Snapshot], victim: Snapshot) -> [Snapshot] {
  at = kept.find_where(other => other.id >= victim.id) else kept.size
  kept[..at] + [victim] + kept[at..]
}

spec fn second_chances(
  versions: [Readers],
  kept: [Snapshot],
  victims: [Snapshot],
  capacity: Int,
) -> [Snapshot] {
  decreases victims.size

  last = victims.last() else return kept
  second_chances(
    versions,
    second_chance(versions, kept, last, capacity),
    victims[..victims.size - 1],
    capacity,
  )
}

// Only one snapshot can be next, so `lone_survivors` takes that one.
proof fn survivors_after(versions: [Readers], all: [Snapshot], at: Int, capacity: Int) {
  require space(versions, all) > capacity, goes_next(versions, all, at)
  claim lone_survivors(versions, all, capacity) == second_chance(
    versions,
    lone_survivors(versions, all.without(at), capacity),
    all[at],
    capacity,
  )

  prove every other in 0..all.size { other == at or not goes_next(versions, all, other) }
  prove range_list(0, all.size).find_where(i => goes_next(versions, all, i)) == at
}

pub proof fn all_stay_if_they_fit(versions: [Readers], all: [Snapshot], capacity: Int) {
  require in_order(all)
  claim if versions.size <= capacity {
    every one in all { planned_survivors(versions, all, capacity).has(one) }
  }

  twins.each_has_one_eldest(versions, all)
}

// If giving up one group of the lowest priority would make room, no snapshot of a second is lost.
pub proof fn one_is_enough(versions: [Readers], all: [Snapshot], victim: Snapshot, capacity: Int) {
  require in_order(all), all.has(victim), not victim.is_protected
  require every other in all { other.is_protected or other.priority >= victim.priority }
  require space(versions, without_group(versions, all, victim)) <= capacity

  spec kept = planned_survivors(versions, all, capacity)
  claim every one in all {
    every other in all {
      kept.has(one) or kept.has(other) or go_together(versions, one, other)
    }
  }

  firsts = eldest(versions, all)
  twins.each_has_one_eldest(versions, all)
  if firsts.find_where(first => go_together(versions, victim, first)) is some(at) {
    rest_need_same_space(versions, all, firsts, at)
    prove without_group(versions, all, victim) == without_group(versions, all, firsts[at])
    one_alone_is_enough(versions, firsts, at, capacity)
    one_group_is_lost(versions, all, firsts, lone_survivors(versions, firsts, capacity))
  }
}

// Whichever groups are left, the oldest of one is credited with what losing it whole would free.
pub proof fn eldest_frees_what_its_group_would(
  versions: [Readers],
  all: [Snapshot],
  left: [Snapshot],
  at: Int,
) {
  require in_order(all), in_order(left), 0 <= at < left.size
  require every one in left { eldest(versions, all).has(one) }

  spec kept = whole_groups(versions, all, left)
  claim really_frees(versions, left, at)
    == space(versions, kept) - space(versions, without_group(versions, kept, left[at]))

  twins.each_has_one_eldest(versions, all)
  twins.groups_need_no_more(versions, all, left)
  rest_need_same_space(versions, kept, left, at)
}

// The same snapshots stay whether or not a review was taken again.
pub proof fn taking_twice_changes_nothing(
  versions: [Readers],
  all: [Snapshot],
  again: Int,
  capacity: Int,
) {
  require in_order(all), 0 <= again < all.size
  require any first in 0..again { go_together(versions, all[first], all[again]) }
  claim every one in all.without(again) {
    planned_survivors(versions, all, capacity).has(one)
      == planned_survivors(versions, all.without(again), capacity).has(one)
  }

  twins.eldest_without_repeat(versions, all, again)
}

// If no snapshots go together, each is weighed alone.
pub proof fn without_twins_each_is_alone(versions: [Readers], all: [Snapshot], capacity: Int) {
  require every one in all {
    every other in all { one == other or not go_together(versions, one, other) }
  }

  claim every one in all {
    planned_survivors(versions, all, capacity).has(one)
      == lone_survivors(versions, all, capacity).has(one)
  }

  filter_all(all, one => twins.is_eldest(versions, all, one))
  survivors_were_there(versions, all, capacity)
}
