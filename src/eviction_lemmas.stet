// The steps that carry a proof from snapshots that are weighed alone over to their twins,
// and from an edit over to a restore.
part of eviction

proof fn groups_go_for_cause(
  versions: [Readers],
  all: [Snapshot],
  chosen: [Snapshot],
  capacity: Int,
) {
  require in_order(all), every one in chosen { all.has(one) }
  require every one in eldest(versions, all) {
    chosen.has(one) or (not one.is_protected and space_to_spare(versions, chosen, one) > capacity)
  }

  spec kept = whole_groups(versions, all, chosen)
  claim every one in all {
    kept.has(one) or (not one.is_protected and space_to_spare(versions, kept, one) > capacity)
  } by {
    if eldest(versions, all).first_where(first => go_together(versions, one, first))
        is some(first) {
      prove space_to_spare(versions, kept, one) == space_to_spare(versions, kept, first)
      more_snapshots_need_more(versions, chosen, kept, first)
    }
  }

  twins.each_has_one_eldest(versions, all)
  twins.groups_need_no_more(versions, all, chosen)
}

proof fn one_alone_is_enough(versions: [Readers], all: [Snapshot], at: Int, capacity: Int) {
  require 0 <= at < all.size, not all[at].is_protected
  require every other in all { other.is_protected or other.priority >= all[at].priority }
  require space(versions, all.without(at)) <= capacity
  claim lone_survivors(versions, all, capacity).size >= all.size - 1
  claim every one in all {
    every other in all {
      one == other
        or lone_survivors(versions, all, capacity).has(one)
        or lone_survivors(versions, all, capacity).has(other)
    }
  }
}

// Losing one of `firsts` leaves as much to be stored as losing its whole group.
proof fn rest_need_same_space(versions: [Readers], all: [Snapshot], firsts: [Snapshot], at: Int) {
  require 0 <= at < firsts.size, in_order(firsts)
  require every one in firsts { all.has(one) }
  require every one in all { goes_with_any(versions, firsts, one) }
  require every one in firsts {
    one == firsts[at] or not go_together(versions, one, firsts[at])
  }

  claim space(versions, firsts.without(at))
    == space(versions, without_group(versions, all, firsts[at]))

  snapshots.ids_rise(firsts)
  prove every one in firsts.without(at) { without_group(versions, all, firsts[at]).has(one) }
  twins.same_groups_same_space(
    versions,
    firsts.without(at),
    without_group(versions, all, firsts[at]),
  )
}

proof fn one_group_is_lost(
  versions: [Readers],
  all: [Snapshot],
  firsts: [Snapshot],
  chosen: [Snapshot],
) {
  require every one in all { goes_with_any(versions, firsts, one) }
  require every one in firsts {
    every other in firsts { one == other or chosen.has(one) or chosen.has(other) }
  }

  spec kept = whole_groups(versions, all, chosen)
  claim every one in all {
    every other in all {
      kept.has(one) or kept.has(other) or go_together(versions, one, other)
    }
  }
}

proof fn survivors_were_there(versions: [Readers], all: [Snapshot], capacity: Int) {
  decreases all.size
  claim every one in lone_survivors(versions, all, capacity) { all.has(one) }

  if range_list(0, all.size).find_where(at => goes_next(versions, all, at)) is some(at) {
    survivors_were_there(versions, all.without(at), capacity)
  }
}

proof fn twins_cost_nothing(versions: [Readers], kept: [Snapshot]) {
  claim every one: Snapshot {
    every other in kept {
      if are_twins(versions, one, other) {
        space_to_spare(versions, kept, one) <= space(versions, kept)
      }
    }
  }
}

proof fn source_is_weighed_as_protected(
  versions: [Readers],
  all: [Snapshot],
  source: Snapshot,
  protected: [Snapshot],
) {
  require in_order(all), all.has(source)
  require protected == all.map(one => as_weighed(one, source)).filter(one => one.is_protected)

  spec weighed = all.map(one => as_weighed(one, source))
  claim in_order(weighed) and every one in all { weighed.has(as_weighed(one, source)) }
  claim space(versions, protected) == space_with_source(versions, all, source)

  prove every readers in versions {
    is_read(readers, protected)
      == (readers.has(source.id) or any one in all { one.is_protected and readers.has(one.id) })
  }
}

// What's known of the snapshots that were chosen with the source protected holds without that too.
proof fn restore_keeps_the_chosen(
  versions: [Readers],
  all: [Snapshot],
  source: Snapshot,
  chosen: [Snapshot],
) {
  require in_order(all), all.has(source)
  require every one in chosen { all.map(other => as_weighed(other, source)).has(one) }
  require every one in all.map(other => as_weighed(other, source)) {
    every other in chosen { chosen.has(one) or not are_twins(versions, one, other) }
  }

  spec kept = all.filter(one => chosen.has(as_weighed(one, source)))
  claim in_order(kept) and space(versions, kept) <= space(versions, chosen)
  claim every one in all {
    outranks(one, source)
      or space_to_spare(versions, chosen, one) <= space_to_spare(versions, kept, one)
  } by {
    // The source ranks at least as high as such a snapshot, even without being protected.
    prove every rival in chosen {
      if not outranks(one, source) and (rival.is_protected or rival.priority >= one.priority) {
        any other in kept {
          other.id == rival.id and (other.is_protected or other.priority >= one.priority)
        }
      }
    }
  }

  claim every one in all {
    every other in kept { kept.has(one) or not are_twins(versions, one, other) }
  } by {
    prove all.map(each_one => as_weighed(each_one, source)).has(as_weighed(one, source))
    prove chosen.has(as_weighed(other, source))
    prove kept.has(one)
      or not are_twins(versions, as_weighed(one, source), as_weighed(other, source))
  }

  snapshots.ids_rise(all)
  prove every one in all { one.id != source.id or one == source }
  prove every one in chosen {
    any other in kept { one == as_weighed(other, source) }
  }
}
