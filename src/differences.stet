// Finds and undoes the differences between two shot lists. The page that a shot is on doesn't
// count.
import ./shot { Name, Shot }
import ./shot_list { ListError, ShotList }

// A shot that isn't the same in both lists. It's none in a list that doesn't have it.
pub data Difference { name: Text, before: Shot?, after: Shot? }

// Compares the shots with these names, or all of them if there are no names. The result is in order
// of name.
pub fn between(before: ShotList, after: ShotList, names: [Name]) -> List<Difference> {
  for name in names {
    if before.get(name) is none and after.get(name) is none { fail ListError.no_such_shot(name) }
  }

  var found = List<Difference>()
  for name in covered_names(before, after, names) {
    was = before.get(name)
    now = after.get(name)
    if was != now { found.push(Difference { name, before: was, after: now }) }
  }

  found.sort_by(one => one.name[..])
  found
}

// Makes the shots with these names, or all of them, as they are in `source`. Returns what changed.
pub fn restore(edit shots: ShotList, source: ShotList, names: [Name]) -> List<Difference> {
  found = between(shots, source, names)

  // Removals come first, so that the other shots can use their room.
  for one in found {
    if one.after is none { shots.remove(one.name) }
  }

  for one in found {
    if one.after is some(shot) { shots.put(shot) }
  }

  found
}

fn covered_names(before: ShotList, after: ShotList, names: [Name]) -> Set<Text> {
  Set.of(
    if names.is_empty() { before.names() + after.names() } else { names.map(name => copy name) }
  )
}
