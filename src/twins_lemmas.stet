// The longer steps in the proofs about twins.
part of twins

spec fn bounds_passed(versions: [Readers], id: Id) -> Int {
  versions.count(readers => readers.first <= id) + versions.count(readers => readers.end <= id)
}

proof fn groups_match(versions: [Readers]) {
  claim every one: Snapshot {
    every other: Snapshot {
      are_twins(versions, one, other)
        == (one.page_count == other.page_count
          and bounds_passed(versions, one.id) == bounds_passed(versions, other.id))
    }
  }
}

// Each snapshot's group has an oldest, and only one.
pub proof fn each_has_one_eldest(versions: [Readers], all: [Snapshot]) {
  require in_order(all)

  spec firsts = eldest(versions, all)
  claim in_order(firsts)
  claim every one in all { goes_with_any(versions, firsts, one) } by {
    has_eldest(versions, all, one)
  }

  claim every one in firsts {
    every other in firsts { one == other or not go_together(versions, one, other) }
  }

  snapshots.ids_rise(all)
}

proof fn has_eldest(versions: [Readers], all: [Snapshot], one: Snapshot) {
  require all.has(one)
  decreases one.id
  claim goes_with_any(versions, eldest(versions, all), one)

  if all.first_where(other => other.id < one.id and go_together(versions, one, other))
      is some(older) {
    has_eldest(versions, all, older)
  }
}

// Snapshots need the same room as any others from just the same groups.
pub proof fn same_groups_same_space(versions: [Readers], these: [Snapshot], those: [Snapshot]) {
  require every one in these { goes_with_any(versions, those, one) }
  require every one in those { goes_with_any(versions, these, one) }
  claim space(versions, these) == space(versions, those)
}

pub proof fn groups_need_no_more(versions: [Readers], all: [Snapshot], chosen: [Snapshot]) {
  require in_order(all), every one in chosen { all.has(one) }

  spec whole = whole_groups(versions, all, chosen)
  claim in_order(whole) and every one in chosen { whole.has(one) }
  claim space(versions, whole) == space(versions, chosen)

  snapshots.ids_rise(all)
  same_groups_same_space(versions, whole, chosen)
}

pub proof fn eldest_without_repeat(versions: [Readers], all: [Snapshot], again: Int) {
  require in_order(all), 0 <= again < all.size
  require any first in 0..again { go_together(versions, all[first], all[again]) }
  claim eldest(versions, all.without(again)) == eldest(versions, all)

  snapshots.ids_rise(all)
  rest = all.without(again)
  prove not is_eldest(versions, all, all[again])
  prove every one in all { one == all[again] or rest.has(one) }

  filter_same(rest, one => is_eldest(versions, rest, one), one => is_eldest(versions, all, one))
  prove rest.filter(one => is_eldest(versions, all, one)) == eldest(versions, all)
}
