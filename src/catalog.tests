// A catalog with files that do as it says. Each page holds one number, which is also its checksum.
type Rig { catalog: Catalog, live: List<u32> = [], side: Map<Size, u32> = Map() }

// The pages start out holding 0, 1, 2 and so on.
fn Rig.new(capacity: Size, page_count: u32) -> Rig {
  var rig = Rig { catalog: Catalog.new(capacity) }
  for contents in 0..page_count { rig.append(contents) }
  rig
}

fn Rig.append(edit self, contents: u32) {
  @catalog.append(contents)
  @live.push(contents)
}

fn Rig.snap(edit self, name: Str, priority: Int = 0, is_protected: Bool = false) {
  @catalog.take_snapshot(name, Moment.epoch(), priority, is_protected)
}

// Returns the names of the snapshots that were given up.
fn Rig.write(edit self, pages: [Size], contents: u32) -> List<Text> {
  plan = @catalog.overwrite(Map.of(pages, page => (page, contents)))
  for move in plan.moves { @side[move.slot] = @live[move.page] }
  for page in pages { @live[page] = contents }
  plan.given_up.map(snapshot => copy snapshot.name)
}

fn Rig.pages_of(self, name: Str) -> List<u32> {
  snapshot = @catalog.snapshots.first_where(one => one.name == name) else panic("it's retained")
  @catalog.locate(snapshot).map(location => {
    contents = match location.place {
      :live(page) => @live[page]
      :side(slot) => @side[slot]
    }

    expect contents == location.checksum
    contents
  })
}

fn Rig.used(self) -> Int { @catalog.slots.count(slot => slot is not none) }

test "with no snapshot, a write copies nothing" {
  var rig = Rig(0, 2)
  expect rig.write([0, 1], 7).is_empty() and rig.used() == 0
}

test "a page is copied only before it's first overwritten" {
  var rig = Rig(9, 2)
  rig.snap("a")
  _ = rig.write([1], 7)
  _ = rig.write([1], 8)
  expect rig.used() == 1 and rig.pages_of("a") == [0, 1]
}

test "one copy serves several snapshots" {
  var rig = Rig(9, 2)
  rig.snap("a")
  _ = rig.write([0], 7)
  rig.snap("b")
  _ = rig.write([1], 8)
  expect rig.used() == 2 and rig.pages_of("a") == [0, 1] and rig.pages_of("b") == [7, 1]
}

test "a page that was added after a snapshot isn't part of it" {
  var rig = Rig(0, 1)
  rig.snap("a", is_protected: true)
  rig.append(5)
  _ = rig.write([1], 6)
  expect rig.pages_of("a") == [0]
}

test "a victim's slot is used again" {
  var rig = Rig(1, 1)
  rig.snap("a")
  _ = rig.write([0], 7)
  rig.snap("b")
  expect rig.write([0], 8) == ["a"]
  expect rig.pages_of("b") == [7] and rig.catalog.slots.size == 1
}

test "a copy that the write would have made counts toward what a victim frees" {
  var rig = Rig(2, 1)
  rig.snap("a")
  _ = rig.write([0], 7)
  rig.append(1)
  rig.snap("b")
  expect rig.write([0, 1], 8) == ["b"]
  expect rig.used() == 1 and rig.pages_of("a") == [0]
}

test "a write that a protected snapshot rules out costs no other snapshot" {
  var rig = Rig(1, 2)
  rig.snap("a", is_protected: true)
  rig.snap("b")
  before = copy rig.catalog
  expect rig.write([0, 1], 7) fails Refusal.side_area_full(2, 1)
  expect rig.catalog == before
}

test "two snapshots can't have the same name" {
  var rig = Rig(1, 1)
  rig.snap("a")
  expect rig.snap("a") fails Refusal.name_taken("a")
}
