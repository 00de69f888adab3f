// Finds and undoes the differences between two shot lists. The page that a shot is on doesn't
// count.
import ./shot { Name, Shot }
import ./shot_list { ListError, ShotList }

// A shot that isn't the same in both lists. It's none in a list that doesn't have it.
pub data Difference { name: Text, before: Shot?, after: Shot? }

spec fn covers(names: [Name], name: Str) -> Bool {
  names.is_empty() or any named in names { named == name }
}

spec fn is_difference(one: Difference, before: ShotList, after: ShotList) -> Bool {
  one.before == before.get(one.name)
    and one.after == after.get(one.name)
    and one.before != one.after
}

// Whether `found` has every difference among the shots that `names` covers, and nothing else.
spec fn are_differences(
  found: [Difference],
  before: ShotList,
  after: ShotList,
  names: [Name],
) -> Bool {
  has_all = every name: Text {
    if covers(names, name) and before.get(name) != after.get(name) {
      any one in found { one.name == name }
    }
  }

  has_no_other = every one in found {
    covers(names, one.name) and is_difference(one, before, after)
  }

  has_all and has_no_other
}

// Compares the shots with these names, or all of them if there are no names. The result is in order
// of name.
pub fn between(before: ShotList, after: ShotList, names: [Name]) -> List<Difference> {
  claim fails == any name in names { before.get(name) is none and after.get(name) is none }
  claim if succeeds { are_differences(result, before, after, names) }
  claim if succeeds {
    result.all_distinct(one => one.name)
      and every i in 1..result.size { result[i - 1].name <= result[i].name }
  }

  for name in names {
    if before.get(name) is none and after.get(name) is none { fail ListError.no_such_shot(name) }
  }

  covered = covered_names(before, after, names)
  var found = List<Difference>()
  for name in covered {
    invariant found.all_distinct(one => one.name)
    invariant every one in found {
      not _rest.has(one.name) and covers(names, one.name) and is_difference(one, before, after)
    }

    invariant every done in covered {
      _rest.has(done)
        or before.get(done) == after.get(done)
        or any one in found { one.name == done }
    }

    was = before.get(name)
    now = after.get(name)
    if was != now { found.push(Difference { name, before: was, after: now }) }
  }

  in_name_order(found)
}

fn in_name_order(take found: List<Difference>) -> List<Difference> {
  proved require found.all_distinct(one => one.name)
  claim every one: Difference { result.has(one) == (old found).has(one) }
  claim result.all_distinct(one => one.name)
  claim every i in 1..result.size { result[i - 1].name <= result[i].name }

  found.sort_by(one => one.name[..])
  found
}

// Makes the shots with these names, or all of them, as they are in `source`. Returns what changed.
pub fn restore(edit shots: ShotList, source: ShotList, names: [Name]) -> List<Difference> {
  claim if succeeds {
    every name: Text {
      shots.get(name) == if covers(names, name) { source.get(name) } else { (old shots).get(name) }
    }
  }

  // It reports precisely what it changed, and if that's nothing, it touches no page.
  claim if succeeds { are_differences(result, old shots, shots, []) }
  claim if succeeds and result.is_empty() { identical(shots, old shots) }

  found = between(shots, source, names)

  // Removals come first, so that the other shots can use their room.
  for done, one in found {
    invariant is_on_the_way(old shots, shots, source, names)
    invariant every i in 0..done {
      found[i].after is not none or shots.get(found[i].name) is none
    }

    invariant done > 0 or identical(shots, old shots)

    if one.after is none { shots.remove(one.name) }
  }

  for done, one in found {
    invariant is_on_the_way(old shots, shots, source, names)
    invariant every i, other in found {
      if i < done or other.after is none { shots.get(other.name) == other.after }
    }

    invariant not found.is_empty() or identical(shots, old shots)

    if one.after is some(shot) { shots.put(shot) }
  }

  found
}

// Whether each shot is still as it was `before`, or has been restored.
spec fn is_on_the_way(before: ShotList, now: ShotList, source: ShotList, names: [Name]) -> Bool {
  every name: Text {
    now.get(name) == before.get(name) or (covers(names, name) and now.get(name) == source.get(name))
  }
}

fn covered_names(before: ShotList, after: ShotList, names: [Name]) -> Set<Text> {
  claim every name in result { covers(names, name) }
  claim every name: Text {
    if covers(names, name) and before.get(name) != after.get(name) { result.has(name) }
  }

  Set.of(
    if names.is_empty() { before.names() + after.names() } else { names.map(name => copy name) }
  )
}
