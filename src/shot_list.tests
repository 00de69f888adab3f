import ./shot { Fields }

fn noting(name: Str, note_size: Size) -> Edit {
  Edit { name, fields: Fields { note: "x".repeat(note_size) } }
}

fn load(file: [Page]) -> ShotList {
  var list = ShotList()
  for contents in file { list = list.with_page(contents) }
  list
}

fn write_changes(list: ShotList, edit file: List<Page>) {
  changes = list.changes()
  for number, contents in changes.overwritten { file[number] = contents }
  file.extend(changes.appended)
}

// Returns three pages, which hold a and b, c and d, and e and f.
fn three_pages() -> List<Page> {
  var list = ShotList()
  for name in ["a", "b", "c", "d", "e", "f"] { list.set(noting(name, 1400)) }
  list.changes().appended
}

test "an edit keeps the fields that it doesn't name" {
  var list = ShotList()
  list.set(Edit { name: "a", fields: Fields { artist: "Chloé", frames: 48, note: "flou" } })
  list.set(Edit { name: "a", fields: Fields { status: "anim", note: "" } })
  expect list.shots() == [Shot { name: "a", status: "anim", artist: "Chloé", frames: 48 }]
}

test "each field can be set, and is kept by an edit that names none" {
  var list = ShotList()
  list.set(Edit {
    name: "a",
    fields: Fields { status: "anim", artist: "Chloé", frames: 48, note: "flou" },
  })

  list.set(Edit { name: "a", fields: Fields {} })
  expect list.shots()
    == [Shot { name: "a", status: "anim", artist: "Chloé", frames: 48, note: "flou" }]
}

test "a shot that grows a little overwrites only its own page" {
  var list = load(three_pages())
  list.set(noting("c", 2000))
  expect list.changes().overwritten.keys() == [1] and list.changes().appended.is_empty()
}

test "a shot that outgrows its page moves" {
  var list = load(three_pages())
  list.set(noting("c", 3000))
  expect list.changes().overwritten.keys() == [1] and list.changes().appended.size == 1
}

test "an edit that changes nothing writes nothing" {
  var list = load(three_pages())
  list.set(noting("c", 1400))
  expect list.changes() == Changes {}
}

test "a removed shot's room is used again" {
  var list = load(three_pages())
  list.remove("d")
  list.set(noting("g", 1400))
  expect list.changes().overwritten.keys() == [1] and list.changes().appended.is_empty()
  expect list.remove("d") fails ListError.no_such_shot("d")
}

test "a shot may fill a page, and no more" {
  largest = max_shot_size - (size_of(Shot { name: "a", note: "x".repeat(1000) }) - 1000)
  var list = ShotList()
  list.set(noting("a", largest))
  expect list.set(noting("a", largest + 1)) fails ListError.too_large("a")
  expect load(list.changes().appended).shots() == [Shot { name: "a", note: "x".repeat(largest) }]
}

test "a page is refused if it can't be read, or repeats a shot" {
  pages = three_pages()
  expect load([pages[0], List.filled(page_size, u8(255))]) fails ListError.unreadable_page(1)
  expect load([pages[0], pages[1], pages[0]]) fails ListError.unreadable_page(2)
}

type Key = a | b | c | d | e
type NoteSize = Size where it <= 4000
type Step = set(Key, NoteSize) | remove(Key) | reload

test "the pages agree with a plain map" (steps: List<Step>) {
  var file = List<Page>(), list = ShotList(), model = Map<Text, Size>()
  for step in steps + [Step.reload] {
    match step {
      :set(key, size) => {
        list.set(noting(key.name, size))
        model[key.name] = size
      }
      :remove(key) => if model.swap_remove(key.name) is not none { list.remove(key.name) }
      :reload => {
        write_changes(list, edit file)
        list = load(file)
      }
    }

    expect list.shots()
      == model.keys().sorted().map(name => Shot { name, note: "x".repeat(model[name]) })
  }
}

// A plain model of where shots go: each page has its shots' sizes, by name.
fn model_put(edit pages: List<Map<Text, Int>>, name: Str, size: Int) {
  for edit page in pages {
    if page.swap_remove(name) is not none and 2 + page.values().sum() + size <= 4096 {
      page[name] = size
      return
    }
  }

  match pages.find_where(page => page.is_empty() or 2 + page.values().sum() + size <= 3072) {
    some(number) => pages[number][name] = size
    none => pages.push(Map.of_pairs([(copy name, size)]))
  }
}

test "a shot goes on the first page with room, however the changes are grouped into edits" (
  steps: List<Step>,
) {
  var file = List<Page>(), list = ShotList(), model = List<Map<Text, Int>>()
  for step in steps {
    match step {
      :set(key, size) => {
        list.set(noting(key.name, size))
        model_put(edit model, key.name, size_of(Shot { name: key.name, note: "x".repeat(size) }))
      }
      :remove(key) => for edit page in model {
        if page.swap_remove(key.name) is not none { list.remove(key.name) }
      }
      :reload => {
        write_changes(list, edit file)
        list = load(file)
      }
    }

    expect list.pages.map(page => page.shots.map(shot => copy shot.name).sorted())
      == model.map(page => page.keys().sorted())
  }
}

test "a page has room up to exactly three quarters full" {
  overhead = size_of(Shot { name: "a", note: "x".repeat(1000) }) - 1000
  (extra, page_count) = each((0, 1), (1, 2))
  var list = ShotList()
  list.set(noting("a", 2000 - overhead))
  list.set(noting("b", 3072 - 2 - 2000 - overhead + extra))
  expect list.pages.size == page_count
}
