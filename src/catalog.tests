import ./fixtures { snapshot }

// A catalog with files that do as it says. Each page holds one number, which is also its checksum.
type Rig { catalog: Catalog, live: List<u32> = [], side: Map<Size, u32> = Map() }

// The pages start out holding 0, 1, 2 and so on.
fn Rig.new(capacity: Size, page_count: u32) -> Rig {
  var rig = Rig { catalog: Catalog.new(capacity) }
  for contents in 0..page_count { rig.append(contents) }
  rig
}

fn Rig.append(edit self, contents: u32) {
  @catalog.append(contents)
  @live.push(contents)
}

fn Rig.snap(edit self, name: Str, priority: Int = 0, is_protected: Bool = false) {
  @catalog.take_snapshot(name, Moment.epoch(), priority, is_protected)
}

// Returns the names of the snapshots that were given up.
fn Rig.write(edit self, pages: [Size], contents: u32, source: Str? = none) -> List<Text> {
  plan = @catalog.overwrite(Map.of(pages, page => (page, contents)), source)
  for move in plan.moves { @side[move.slot] = @live[move.page] }
  for page in pages { @live[page] = contents }
  plan.given_up.map(snapshot => copy snapshot.name)
}

// Returns the names of the snapshots that were given up.
fn Rig.shrink(edit self, capacity: Size) -> List<Text> {
  plan = @catalog.shrink(capacity)
  for slot, origin in plan.origins { @side[slot] = @side[origin] }
  @side.retain((slot, _) => slot < capacity)
  plan.given_up.map(snapshot => copy snapshot.name)
}

fn Rig.pages_of(self, name: Str) -> List<u32> {
  snapshot = @catalog.snapshots[@catalog.find(name)]
  @catalog.locate(snapshot).map(location => {
    contents = match location.place {
      :live(page) => @live[page]
      :side(slot) => @side[slot]
    }

    expect contents == location.checksum
    contents
  })
}

test "with no snapshot, a write copies nothing" {
  var rig = Rig(0, 2)
  expect rig.write([0, 1], 7).is_empty() and rig.catalog.used() == 0
}

test "a page is copied only before it's first overwritten" {
  var rig = Rig(9, 2)
  rig.snap("a")
  _ = rig.write([1], 7)
  _ = rig.write([1], 8)
  expect rig.catalog.used() == 1 and rig.pages_of("a") == [0, 1]
}

test "one copy serves several snapshots" {
  var rig = Rig(9, 2)
  rig.snap("a")
  _ = rig.write([0], 7)
  rig.snap("b")
  _ = rig.write([1], 8)
  expect rig.catalog.used() == 2 and rig.pages_of("a") == [0, 1] and rig.pages_of("b") == [7, 1]
}

test "a page that was added after a snapshot isn't part of it" {
  var rig = Rig(0, 1)
  rig.snap("a", is_protected: true)
  rig.append(5)
  _ = rig.write([1], 6)
  expect rig.pages_of("a") == [0]
}

test "a victim's slot is used again" {
  var rig = Rig(1, 1)
  rig.snap("a")
  _ = rig.write([0], 7)
  rig.snap("b")
  expect rig.write([0], 8) == ["a"]
  expect rig.pages_of("b") == [7] and rig.catalog.slots.size == 1
}

test "a copy that the write would have made counts toward what a victim frees" {
  var rig = Rig(2, 1)
  rig.snap("a")
  _ = rig.write([0], 7)
  rig.append(1)
  rig.snap("b")
  expect rig.write([0, 1], 8) == ["b"]
  expect rig.catalog.used() == 1 and rig.pages_of("a") == [0]
}

test "a write that a protected snapshot rules out costs no other snapshot" {
  var rig = Rig(1, 2)
  rig.snap("a", is_protected: true)
  rig.snap("b")
  before = copy rig.catalog
  expect rig.write([0, 1], 7) fails Refusal.side_area_full(2, 1)
  expect rig.catalog == before
}

test "a restore keeps its source and the source's twins, for that write only" {
  var rig = Rig(1, 1)
  rig.snap("twin", priority: -1)
  rig.snap("source")
  _ = rig.write([0], 7)
  rig.snap("newer")
  expect rig.write([0], 8, "source") == ["newer"]
  rig.snap("newest")
  expect rig.write([0], 9) == ["twin", "source"]
}

test "only a protected source is kept at the cost of a higher priority" {
  var rig = Rig(1, 1)
  rig.snap("source")
  _ = rig.write([0], 7)
  rig.snap("valued", priority: 1)
  before = copy rig.catalog
  expect rig.write([0], 8, "source") fails Refusal.source_outranked("source", "valued")
  expect rig.catalog == before
  rig.catalog.set_protection("source", true)
  expect rig.write([0], 8, "source") == ["valued"]
}

test "two snapshots can't have the same name" {
  var rig = Rig(1, 1)
  rig.snap("a")
  expect rig.snap("a") fails Refusal.name_taken("a")
}

test "a shared copy is freed with the last snapshot that reads it" {
  var rig = Rig(9, 2)
  rig.snap("a")
  _ = rig.write([0], 7)
  rig.snap("b")
  _ = rig.write([1], 8)
  expect rig.catalog.costs()
    == [Cost { copies: 2, shared: 1, freed: 1 }, Cost { copies: 1, shared: 1, freed: 0 }]
  expect rig.catalog.drop("a") == 1 and rig.pages_of("b") == [7, 1]
  expect rig.catalog.costs() == [Cost { copies: 1, shared: 0, freed: 1 }]
  expect rig.catalog.drop("b") == 1 and rig.catalog.used() == 0
}

test "a protected snapshot can't be dropped until it's unprotected" {
  var rig = Rig(1, 1)
  rig.snap("a", is_protected: true)
  expect rig.catalog.drop("a") fails Refusal.protected("a")
  rig.catalog.set_protection("a", false)
  expect rig.catalog.drop("a") == 0
  expect rig.catalog.drop("a") fails Refusal.no_such_snapshot("a")
}

test "a snapshot that was given up is remembered until it's dropped or its name is used again" {
  var rig = Rig(0, 1)
  rig.snap("a")
  rig.snap("b")
  expect rig.write([0], 7) == ["a", "b"]
  expect rig.catalog.find("a") fails Refusal.given_up("a")
  expect rig.catalog.drop("a") == 0
  rig.snap("b")
  expect rig.catalog.given_up.is_empty() and rig.pages_of("b") == [7]
}

test "a shrink moves just the copies that lie past the new limit" {
  var rig = Rig(9, 1)
  for number, name in ["a", "b", "c", "d", "e"] {
    rig.snap(name)
    _ = rig.write([0], u32(number + 1))
  }

  for name in ["b", "d"] { _ = rig.catalog.drop(name) }
  plan = rig.catalog.shrink(3)
  expect plan.given_up.is_empty() and plan.origins == Map.of_pairs([(Size(1), Size(4))])
}

type Few = Size where it <= 3

type Step =
  | snap(priority: Few, is_protected: Bool)
  | write(Few, Few)
  | restore(source: Few, Few, Few)
  | append
  | drop(Few)
  | protect(Few, Bool)
  | prioritize(Few, Few)
  | shrink(Few)
  | grow(by: Few)

// The model keeps every snapshot whole. No two writes put the same number in a page, so the side
// area needs one slot for each page and number that some snapshot has and the live file doesn't.
// For the same reason, two snapshots have the same pages only if nothing was written between them.
data WholeSnapshot { name: Text, pages: List<u32>, priority: Int, is_protected: Bool }

fn model_space(kept: [WholeSnapshot], live: [u32]) -> Int {
  var old_pages = Set<(Int, u32)>()
  for snapshot in kept {
    for page, contents in snapshot.pages {
      if live[page] != contents { old_pages.add((page, contents)) }
    }
  }

  old_pages.size
}

fn are_weighed_as_one(one: WholeSnapshot, other: WholeSnapshot) -> Bool {
  one.pages == other.pages
    and one.priority == other.priority
    and not (one.is_protected or other.is_protected)
}

// The README's rule for which snapshots stay, worked out from their whole contents.
fn model_survivors(all: [WholeSnapshot], live: [u32], capacity: Size) -> List<WholeSnapshot> {
  var kept = copy all, victims = List<WholeSnapshot>()
  while model_space(kept, live) > capacity {
    // In a tie, `min_by` takes the first, which is the oldest.
    victim = copy kept
        .filter(one => not one.is_protected)
        .min_by(
          one => (
            one.priority,
            model_space(kept.filter(other => not are_weighed_as_one(one, other)), live),
          )
        )
      else panic("the protected snapshots fit")
    kept.retain(one => not are_weighed_as_one(one, victim))
    victims.push(victim)
  }

  for victim in victims.reversed() {
    spared = all.filter(one => are_weighed_as_one(one, victim) or kept.has(one))
    if model_space(spared, live) <= capacity { kept = spared }
  }

  kept
}

fn snap_both(
  edit rig: Rig,
  edit model: List<WholeSnapshot>,
  name: Str,
  priority: Int,
  is_protected: Bool,
) {
  rig.snap(name, priority, is_protected)
  model.push(WholeSnapshot { name, pages: rig.live, priority, is_protected })
}

fn check_write(edit rig: Rig, edit model: List<WholeSnapshot>, pages: [Size], contents: u32) {
  var after = copy rig.live
  for page in pages { after[page] = contents }
  capacity = rig.catalog.capacity
  if model_space(model.filter(one => one.is_protected), after) > capacity {
    expect rig.write(pages, contents) fails Refusal.side_area_full(_, _)
    return
  }

  names = rig.write(pages, contents)
  victims = model.filter(one => names.has(one.name))
  expected = model_survivors(model, after, capacity)
  model.retain(one => not names.has(one.name))
  expect model == expected
  for victim in victims {
    rivals = model.filter(one => one.is_protected or one.priority >= victim.priority)
    expect not victim.is_protected and model_space(rivals + [victim], after) > capacity
    expect not model.any(one => one.pages == victim.pages)
  }
}

// `at` is the position of the source.
fn check_restore(
  edit rig: Rig,
  edit model: List<WholeSnapshot>,
  at: Int,
  pages: [Size],
  contents: u32,
) {
  var after = copy rig.live, as_if = copy model
  for page in pages { after[page] = contents }
  as_if[at].is_protected = true
  (source, capacity) = (model[at], rig.catalog.capacity)
  needed = model_space(as_if.filter(one => one.is_protected), after)
  if needed > capacity {
    expect rig.write(pages, contents, source.name) fails Refusal.no_room_for_source(_, _, _)
    return
  }

  kept = model_survivors(as_if, after, capacity)
  victims = as_if.filter(one => not kept.has(one))
  if not source.is_protected and victims.any(one => one.priority > source.priority) {
    expect rig.write(pages, contents, source.name) fails Refusal.source_outranked(_, _)
    return
  }

  expect rig.write(pages, contents, source.name) == victims.map(one => copy one.name)
  expect not victims.any(one => one.pages == source.pages)
  model.retain(one => not victims.has(one))
  expect rig.catalog.snapshots.map(one => one.is_protected) == model.map(one => one.is_protected)
}

fn check_shrink(edit rig: Rig, edit model: List<WholeSnapshot>, capacity: Size) {
  before = copy rig.catalog
  if capacity > before.capacity {
    expect rig.shrink(capacity) fails Refusal.would_grow(_)
    expect rig.catalog == before
  } else if model_space(model.filter(one => one.is_protected), rig.live) > capacity {
    expect rig.shrink(capacity) fails Refusal.limit_too_low(_, _)
    expect rig.catalog == before
  } else {
    kept = model_survivors(model, rig.live, capacity)
    victims = model.filter(one => not kept.has(one))
    expect rig.shrink(capacity) == victims.map(one => copy one.name)
    expect rig.catalog.capacity == capacity
    for one in kept { expect rig.pages_of(one.name) == one.pages }
    for victim in victims {
      expect rig.catalog.find(victim.name) fails Refusal.given_up(_)
      expect not victim.is_protected and not kept.any(one => one.pages == victim.pages)
    }

    model = kept
  }
}

test "the catalog agrees with keeping every snapshot whole" (capacity: Few, steps: List<Step>) {
  var rig = Rig(capacity, 2), model = List<WholeSnapshot>(), limit: Size = capacity
  for number, step in steps {
    contents = u32(number + 100)
    match step {
      :snap(priority, is_protected) =>
        snap_both(edit rig, edit model, "s{number}", priority, is_protected)
      :write(a, b) =>
        check_write(edit rig, edit model, [a % rig.live.size, b % rig.live.size], contents)
      :restore(at, a, b) => if at < model.size {
        check_restore(edit rig, edit model, at, [a % rig.live.size, b % rig.live.size], contents)
      }
      :append => rig.append(contents)
      :drop(at) => if at < model.size and not model[at].is_protected {
        before = model_space(model, rig.live)
        shown = rig.catalog.costs()[at].freed
        freed = rig.catalog.drop(model.remove(at).name)
        expect freed == before - model_space(model, rig.live) and freed == shown
      }
      :protect(at, is_protected) => if at < model.size {
        rig.catalog.set_protection(model[at].name, is_protected)
        model[at].is_protected = is_protected
      }
      :prioritize(at, priority) => if at < model.size {
        rig.catalog.set_priority(model[at].name, priority)
        model[at].priority = priority
      }
      :shrink(pages) => {
        check_shrink(edit rig, edit model, pages)
        limit = rig.catalog.capacity
      }
      :grow(pages) => {
        limit += pages
        rig.catalog.grow(limit)
      }
    }

    expect rig.catalog.snapshots.size == model.size
    expect rig.catalog.used() == model_space(model, rig.live) and rig.side.size <= limit
    expect rig.catalog.used_by_protected()
      == model_space(model.filter(one => one.is_protected), rig.live)
    for at, snapshot in model {
      expect rig.pages_of(snapshot.name) == snapshot.pages
      copies = model_space([snapshot], rig.live)
      freed = model_space(model, rig.live)
        - model_space(model.filter(other => other != snapshot), rig.live)
      expect rig.catalog.costs()[at] == Cost { copies, shared: copies - freed, freed }
    }
  }
}

// The pages that are written after each review, in a store of three pages.
type History = List<List<Size>>

const every_page: List<Size> = [0, 1, 2]

// Returns every history of three reviews. Drawn steps seldom fill the side area with rivals, so the
// tests below try all of these.
fn small_histories() -> List<History> {
  choices: List<List<Size>> = [[], [0], [1], [0, 1], [2], [0, 2], [1, 2], every_page]
  var histories = List<History>()
  for first in choices {
    for second in choices {
      for third in choices { histories.push([first, second, third]) }
    }
  }

  histories
}

test "among equal priorities, the victims are those that whole snapshots would give" {
  capacity = each(Size(2), Size(3), Size(4))
  for history in small_histories() {
    var rig = Rig(capacity, 3), model = List<WholeSnapshot>()
    for review, pages in history + [every_page] {
      snap_both(edit rig, edit model, "s{review}", 0, false)
      check_write(edit rig, edit model, pages, u32(review + 100))
    }
  }
}

test "after any small history, a restore costs what whole snapshots say that it should" {
  capacity = each(Size(2), Size(3), Size(4))
  priorities = each([0, 0, 0], [1, 0, 1], [0, 2, 1])
  protected = each(0..=3)
  source = each(0..3)
  for history in small_histories() {
    var rig = Rig(capacity, 3), model = List<WholeSnapshot>()
    for review, pages in history {
      snap_both(edit rig, edit model, "s{review}", priorities[review], review == protected)
      if review < 2 {
        check_write(edit rig, edit model, pages, u32(review + 100))
      } else {
        check_restore(edit rig, edit model, source % model.size, pages, u32(review + 100))
      }
    }
  }
}

test "after any small history, a shrink costs what whole snapshots say that it should" {
  capacity = Size(each(0..=6))
  priorities = each([0, 0, 0], [1, 0, 1], [0, 2, 1])
  protected = each(0..=3)
  for history in small_histories() {
    var rig = Rig(9, 3), model = List<WholeSnapshot>()
    for review, pages in history {
      snap_both(edit rig, edit model, "s{review}", priorities[review], review == protected)
      _ = rig.write(pages, u32(review + 100))
    }

    check_shrink(edit rig, edit model, capacity)
    check_write(edit rig, edit model, [0, 1], 200)
  }
}

// Follows a history, and then takes a fourth review and writes every page. The review numbered
// `repeated` is taken twice. Returns the names that each write gave up.
fn losses(capacity: Size, history: History, priorities: [Int], repeated: Int?) -> List<List<Text>> {
  var rig = Rig(capacity, 3), lost = List<List<Text>>()
  for review, pages in history + [every_page] {
    rig.snap("s{review}", priorities[review])
    if repeated == review { rig.snap("again", priorities[review]) }
    lost.push(rig.write(pages, u32(review + 100)))
  }

  lost
}

test "a review that's taken twice changes no other's fate, and shares its own with its twin" {
  capacity = each(Size(2), Size(3), Size(4))
  priorities = each([0, 0, 0, 0], [1, 0, 1, 0], [0, 1, 1, 2])
  for history in small_histories() {
    once = losses(capacity, history, priorities, none)
    for review in 0..4 {
      expected = once.map(names => names.flat_map(name => {
        if name == "s{review}" { [copy name, "again"] } else { [copy name] }
      }))

      expect losses(capacity, history, priorities, review) == expected
    }
  }
}

// Like `losses`, but the last write restores from s2, which may have been taken twice. Returns the
// names that it gave up, or none if it was refused.
fn restore_losses(
  capacity: Size,
  history: History,
  priorities: [Int],
  has_twin: Bool,
) -> List<Text>? {
  var rig = Rig(capacity, 3)
  for review, pages in history {
    rig.snap("s{review}", priorities[review])
    if has_twin and review == 2 { rig.snap("again", priorities[review]) }
    _ = rig.write(pages, u32(review + 100))
  }

  rig.snap("s3", priorities[3])
  rig.write(every_page, 103, "s2") catch Refusal(_) { return none }
}

test "a twin of its source changes nothing that a restore costs" {
  capacity = each(Size(2), Size(3), Size(4), Size(5))
  priorities = each([0, 0, 0, 0], [1, 0, 1, 0], [0, 1, 1, 2])
  for history in small_histories() {
    expect restore_losses(capacity, history, priorities, true)
      == restore_losses(capacity, history, priorities, false)
  }
}

// Two snapshots of one page, which has been overwritten since.
fn saved_with(slots: [PageCopy?], first_page_count: Size = 1) -> List<u8> {
  bytes.encode(SavedCatalog {
    capacity: 9,
    next_id: 2,
    snapshots: [
      Snapshot { ..snapshot(0), page_count: first_page_count },
      Snapshot { ..snapshot(1), page_count: 1 },
    ],
    live: [LivePage { first_reader: 2, checksum: 7 }],
    slots,
  })
}

fn copy_for(first: Id, last: Id) -> PageCopy? {
  PageCopy { page: 0, readers: Readers { first, end: last + 1 }, checksum: 5 }
}

fn is_accepted(saved: [u8]) -> Bool { bytes.try_decode<Catalog>(saved) is not none }

test "a saved catalog is turned away unless each snapshot finds just its pages, once" {
  expect is_accepted(saved_with([copy_for(0, 1)]))
  expect is_accepted(saved_with([copy_for(1, 1), none, copy_for(0, 0)]))
  expect is_accepted(saved_with([copy_for(1, 1)], first_page_count: 0))

  expect not is_accepted(saved_with([]))
  expect not is_accepted(saved_with([copy_for(0, 0)]))
  expect not is_accepted(saved_with([copy_for(1, 1)]))
  expect not is_accepted(saved_with([copy_for(0, 1), copy_for(1, 1)]))
  expect not is_accepted(saved_with([copy_for(0, 1)], first_page_count: 0))
  expect not is_accepted(saved_with([copy_for(0, 1)], first_page_count: 2))
}
