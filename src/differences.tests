import ./fixtures { Length }
import ./shot { Edit, Fields }

type Key = a | b | c | d

// A length of none removes the shot.
data Step { key: Key, length: Length? }

// Returns a list, and a plain map of the same shots.
fn build(steps: [Step]) -> (ShotList, Map<Text, Shot>) {
  var list = ShotList(), model = Map<Text, Shot>()
  for step in steps {
    name = step.key.name
    if step.length is some(length) {
      note = "x".repeat(length.bytes)
      list.set(Edit { name, fields: Fields { note } })
      model[name] = Shot { name, note }
    } else if model.swap_remove(name) is not none {
      list.remove(name)
    }
  }

  (list, model)
}

fn names_of(keys: [Key]) -> List<Name> {
  keys.map(key => Name.of(copy key.name) else panic("a letter is a name"))
}

test "the differences are those of two plain maps" (
  first: List<Step>,
  second: List<Step>,
  keys: List<Key>,
) {
  (before, was) = build(first)
  (after, now) = build(second)
  for named in [keys, []] {
    if named.any(key => not was.has(key.name) and not now.has(key.name)) {
      expect between(before, after, names_of(named)) fails ListError.no_such_shot(_)
      continue
    }

    expected = Key.all
      .filter(key => named.is_empty() or named.has(key))
      .map(key => Difference {
        name: key.name,
        before: was.get(key.name),
        after: now.get(key.name),
      })
      .filter(one => one.before != one.after)
    expect between(before, after, names_of(named)) == expected
  }
}
