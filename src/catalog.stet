// The catalog says where each snapshot's pages are, and decides what a write has to copy first.
// It touches no file: the pager carries out what it decides.
part catalog_lemmas, catalog_rules, catalog_saved

import bytes { Bytes }
import ./eviction { kept_by_restore, refuses_restore }
import ./side_area {
  Move, PageCopy, copies_for, frees_precisely, is_copy_for, occupied, serves, stored_versions,
}
import ./snapshots {
  Id, Readers, Snapshot, first_from, in_order, is_needed, is_read, is_read_only_by, protected_among,
}
import ./twins { are_twins }

// `first_reader` is the id of the first snapshot that is taken after the page was written.
pub data LivePage { first_reader: Id, checksum: u32 }

pub type Catalog {
  pub readonly capacity: Size,
  pub readonly next_id: Id = 0,
  pub readonly snapshots: List<Snapshot> = [],
  pub readonly live: List<LivePage> = [],
  pub readonly slots: List<PageCopy?> = [],
  // The names of the snapshots that were given up, so that whoever asks for one can be told.
  pub readonly given_up: Set<Text> = Set(),
}
  claim in_order(@snapshots) and every snapshot in @snapshots { snapshot.id < @next_id }

  // The side area never outgrows its limit.
  claim @slots.size <= @capacity

  // It holds no copy that isn't needed.
  claim every slot in @slots {
    if slot is some(held) { is_needed(held.readers, @snapshots) }
  }

  // A page's copies are all older than its live version.
  claim every page in @live { page.first_reader <= @next_id }
  claim every slot in @slots {
    if slot is some(held) {
      held.page < @live.size and held.readers.end <= @live[held.page].first_reader
    }
  }

  // A snapshot finds each of its pages in exactly one place, and finds no other page.
  claim pages_only_grow(@snapshots, @live.size)
  claim finds_each_page_once(@snapshots, @live, @slots)

  // No other method moves a page of a snapshot that's retained, or loses a snapshot.
  claim every method except [overwrite, shrink] { pages_stay_put(old self, self) }
  claim every method except [overwrite, shrink, drop] { keeps_every_snapshot(old self, self) }

  // No method changes how many pages a snapshot has.
  claim every method { keeps_page_counts(old self, self) }

  // Nothing but `grow` and `shrink` changes the limit.
  claim every method except [grow, shrink] { @capacity == old @capacity }

  // A protected snapshot stays until it's unprotected.
  claim every method except [set_protection] { protected_stay_protected(old self, self) }

pub Catalog is Bytes

pub type Refusal =
  | name_taken(Text)
  | no_such_snapshot(Text)
  | given_up(Text)
  | protected(Text)
  | would_shrink(capacity: Size)
  | would_grow(capacity: Size)
  | limit_too_low(needed: Int, capacity: Size)
  | side_area_full(needed: Int, capacity: Size)
  | no_room_for_source(source: Text, needed: Int, capacity: Size)
  | source_outranked(source: Text, rival: Text)

// Where a page is, and the checksum that it must have.
pub data Location { place: Place, checksum: u32 }
pub type Place = live(page: Size) | side(slot: Size)

// What goes with a write: the copies to make before it, and the snapshots that it cost.
pub data WritePlan { moves: List<Move>, given_up: List<Snapshot> }

// What goes with a shrink: for each slot that it fills, the slot whose copy moves there, and the
// snapshots that it cost.
pub data ShrinkPlan { origins: Map<Size, Size>, given_up: List<Snapshot> }

// How many copies a snapshot reads, how many of them another reads too, and how many would be freed
// if it were dropped.
pub data Cost { copies: Int, shared: Int, freed: Int }

// `capacity` is how many pages the side area may hold.
pub fn Catalog.new(capacity: Size) -> Catalog { Catalog { capacity } }

pub fn Catalog.take_snapshot(
  edit self,
  name: Str,
  taken: Moment,
  priority: Int,
  is_protected: Bool,
) {
  // A name is only refused if it's taken, and then stands for the new snapshot alone.
  claim fails == (old @snapshots).any(snapshot => snapshot.name == name)
  claim if succeeds {
    not @given_up.has(name) and @snapshots[..@snapshots.size - 1] == old @snapshots
  }

  // The new snapshot reads the live file as it stands.
  claim if succeeds {
    @snapshots.last() is some(new)
      and new.name == name
      and new.is_protected == is_protected
      and new.priority == priority
      and new.page_count == @live.size
      and every page in 0..@live.size {
        @location_of(new.id, page) == (old self).locate_live()[page]
      }
  }

  if @snapshots.any(snapshot => snapshot.name == name) { fail Refusal.name_taken(name) }

  page_count = @live.size
  @snapshots.push(Snapshot { id: @next_id, name, taken, page_count, priority, is_protected })
  @next_id += 1
  _ = @given_up.swap_remove(name)
}

// Returns the snapshot's position in `snapshots`.
pub fn Catalog.find(self, name: Str) -> Int {
  claim succeeds == @snapshots.any(snapshot => snapshot.name == name)
  claim if succeeds {
    0 <= result < @snapshots.size and @snapshots[result].name == name
  }

  if @snapshots.find_where(snapshot => snapshot.name == name) is some(at) { return at }
  if @given_up.has(name) { fail Refusal.given_up(name) }
  fail Refusal.no_such_snapshot(name)
}

pub fn Catalog.set_protection(edit self, name: Str, is_protected: Bool) {
  claim succeeds == (old @snapshots).any(snapshot => snapshot.name == name)
  claim if succeeds { @snapshots[@find(name)].is_protected == is_protected }
  claim every at, was in old @snapshots { was.name == name or @snapshots[at] == was }
  claim every at, was in old @snapshots {
    @snapshots[at] == Snapshot { ..was, is_protected: @snapshots[at].is_protected }
  }

  at = @find(name)
  proof snapshots.ids_rise(@snapshots)
  @snapshots[at].is_protected = is_protected
}

pub fn Catalog.set_priority(edit self, name: Str, priority: Int) {
  claim succeeds == (old @snapshots).any(snapshot => snapshot.name == name)
  claim if succeeds {
    at = (old self).find(name)
    @snapshots == (old @snapshots).with_item_at(at, Snapshot { ..(old @snapshots)[at], priority })
  }

  at = @find(name)
  proof snapshots.ids_rise(@snapshots)
  @snapshots[at].priority = priority
}

// Returns how many copies were freed. For a snapshot that was given up, it only forgets the name.
pub fn Catalog.drop(edit self, name: Str) -> Int {
  claim if fails { identical(self, old self) }
  claim if succeeds and not (old @given_up).has(name) {
    at = (old self).find(name)
    not (old @snapshots)[at].is_protected and @snapshots == (old @snapshots).without(at)
  }

  // An unprotected snapshot can always be dropped, and forgetting a name costs no snapshot.
  claim if (old self).find(name) returns at { (old @snapshots)[at].is_protected or succeeds }
  claim if (old @given_up).has(name) { succeeds and @snapshots == old @snapshots }

  // It frees precisely the copies that no other snapshot reads, which is the cost that was shown.
  claim frees_precisely(old @slots, @slots, @snapshots)
  claim if succeeds { result == occupied(old @slots) - occupied(@slots) }
  claim if succeeds and not (old @given_up).has(name) {
    result == (old self).costs()[(old self).find(name)].freed
  }

  if @given_up.swap_remove(name) { return 0 }
  at = @find(name)
  if @snapshots[at].is_protected { fail Refusal.protected(name) }

  used_before = @used()
  prove every readers in stored_versions(@slots) { is_read(readers, @snapshots) }
  prove used_before
    == stored_versions(@slots).size
    == snapshots.space(stored_versions(@slots), @snapshots)
  _ = @snapshots.remove(at)
  proof snapshots.space_without(stored_versions(@slots), old @snapshots, at)
  side_area.free_unneeded(edit @slots, @snapshots)
  proof fewer_snapshots_keep_counts(old self, self)
  used_before - @used()
}

// Raises the side area's limit.
pub fn Catalog.grow(edit self, capacity: Size) {
  claim fails == (capacity < old @capacity)
  claim identical(self, if succeeds { Catalog { ..old self, capacity } } else { old self })

  if capacity < @capacity { fail Refusal.would_shrink(@capacity) }
  @capacity = capacity
}

// Lowers the side area's limit. If the copies don't fit, it gives up snapshots as a write would, or
// else fails and changes nothing.
pub fn Catalog.shrink(edit self, capacity: Size) -> ShrinkPlan {
  claim if fails { identical(self, old self) }
  claim @live == old @live and @next_id == old @next_id
  claim if succeeds { @capacity == capacity and @slots.size <= old @slots.size }
  claim every snapshot in @snapshots { (old @snapshots).has(snapshot) }

  // It's refused exactly when the limit would rise, or the protected snapshots don't fit.
  spec stored = stored_versions(old @slots)
  claim fails
    == (capacity > old @capacity
      or snapshots.space(stored, protected_among(old @snapshots)) > capacity)

  // Snapshots go as they do for a write, and none goes for nothing.
  claim if succeeds {
    @snapshots == eviction.planned_survivors(stored, old @snapshots, capacity)
  }

  claim if succeeds and occupied(old @slots) <= capacity { result.given_up.is_empty() }
  claim if succeeds {
    gives_up_for_cause(old self, self, result.given_up, stored, capacity)
  }

  // Every snapshot that's retained reads what it read before.
  claim if succeeds { pages_follow(old self, self, result.origins) }
  claim keeps_twins(old self, self)

  if capacity > @capacity { fail Refusal.would_grow(@capacity) }
  versions = stored_versions(@slots)
  prove versions.size == occupied(@slots)
  kept = eviction.choose_survivors(@snapshots, versions, capacity)
    else fail Refusal.limit_too_low(@used_by_protected(), capacity)

  given_up = keep_only(edit @snapshots, kept, edit @given_up)
  prove every lost in given_up {
    every snapshot in kept { not (old self).have_same_pages(lost, snapshot) }
  } by {
    twins_have_same_pages(old self, versions, lost, snapshot)
  }

  proof eviction.all_stay_if_they_fit(versions, old @snapshots, capacity)
  prove every lost in given_up { not kept.has(lost) and versions.size > capacity }
  side_area.free_unneeded(edit @slots, kept)
  origins = side_area.pack(edit @slots, capacity)
  @capacity = capacity

  proof fewer_snapshots_grow(old @snapshots, @snapshots, @live.size)
  prove finds_each_page_once(@snapshots, @live, @slots)
  proof fewer_snapshots_keep_counts(old self, self)
  proof shrink_keeps_pages(old self, self, origins)
  proof shrink_keeps_twins(old self, self, origins)
  ShrinkPlan { origins, given_up }
}

// Returns how many copies the side area holds.
pub fn Catalog.used(self) -> Int {
  claim result == occupied(@slots) and result <= @capacity

  @slots.count(slot => slot is not none)
}

// Returns how many copies would be left if every unprotected snapshot were given up.
pub fn Catalog.used_by_protected(self) -> Int {
  claim result == @slots.count(slot => any snapshot in @snapshots {
    snapshot.is_protected and reads(snapshot, slot)
  })

  protected = protected_among(@snapshots)
  proof read_by_any(@slots, protected)
  prove every slot in @slots {
    (slot is some(held) and is_read(held.readers, protected))
      == any snapshot in @snapshots { snapshot.is_protected and reads(snapshot, slot) }
  }

  snapshots.space_needed(stored_versions(@slots), protected)
}

// Returns the cost of each of `snapshots`.
pub fn Catalog.costs(self) -> List<Cost> {
  claim result.size == @snapshots.size
  claim every at, cost in result {
    cost.freed == stored_versions(@slots).count(readers => is_read_only_by(readers, @snapshots, at))
  }

  claim every at, cost in result { cost.copies == @pages_in_side_area(@snapshots[at]) }
  claim every at, cost in result {
    cost.shared == @slots.count(slot => is_shared(slot, @snapshots, at))
  }

  claim every cost in result { cost.copies == cost.shared + cost.freed }

  versions = stored_versions(@slots)
  freed = snapshots.space_freed_by_each(versions, @snapshots)
  prove every at, snapshot in @snapshots {
    copies = versions.count(readers => readers.has(snapshot.id))
    copies == @pages_in_side_area(snapshot)
      and copies - freed[at] == @slots.count(slot => is_shared(slot, @snapshots, at))
  } by {
    copies_are_pages(self, snapshot)
    copies_are_shared_or_own(@slots, @snapshots, at)
  }

  List.filled_by(@snapshots.size, at => {
    copies = versions.count(readers => readers.has(@snapshots[at].id))
    Cost { copies, shared: copies - freed[at], freed: freed[at] }
  })
}

pub fn Catalog.locate_live(self) -> List<Location> {
  List.filled_by(@live.size, page => Location {
    place: :live(page),
    checksum: @live[page].checksum,
  })
}

// Returns where each page of one of this catalog's snapshots is.
pub fn Catalog.locate(self, snapshot: Snapshot) -> List<Location> {
  proved require @snapshots.has(snapshot)
  claim result.size == snapshot.page_count
  claim every page, location in result { @location_of(snapshot.id, page) == location }

  var locations = @locate_live()
  for slot, entry in @slots {
    invariant every page, location in locations {
      match @slots[..slot].find_last_where(entry => serves(entry, snapshot.id, page)) {
        some(at) => @slots[at] is some(held)
          and location == Location { place: :side(at), checksum: held.checksum }
        none => location == Location { place: :live(page), checksum: @live[page].checksum }
      }
    }

    if entry is some(held) and held.readers.has(snapshot.id) {
      locations[held.page] = Location { place: :side(slot), checksum: held.checksum }
    }
  }

  locations.truncate(snapshot.page_count)
  locations
}

// Adds a page at the end of the live file. No snapshot has that page, so nothing is copied.
pub fn Catalog.append(edit self, checksum: u32) {
  claim identical(self, Catalog { ..old self, live: @live })
  claim @live == old @live + [LivePage { first_reader: @next_id, checksum }]

  @live.push(LivePage { first_reader: @next_id, checksum })
}

// Records that these pages are overwritten, given each one's new checksum. If their copies don't
// fit, it gives up snapshots, or else fails and changes nothing. A restore names its `source`,
// which has to stay.
pub fn Catalog.overwrite(edit self, checksums: Map<Size, u32>, source: Str? = none) -> WritePlan {
  claim if fails { identical(self, old self) }
  claim if succeeds { is_marked(old @live, @live, checksums, @next_id) }
  claim if succeeds { moves_fill_slots(old self, self, result.moves) }
  claim if succeeds { copies_each_once(result.moves, checksums) }
  claim every snapshot in @snapshots { (old @snapshots).has(snapshot) }

  // It's refused exactly when the protected snapshots don't fit, and gives up no other for nothing.
  spec wanted = (old self).versions_after(checksums)
  claim if source is none {
    fails == (snapshots.space(wanted, protected_among(old @snapshots)) > @capacity)
  }

  claim if succeeds {
    gives_up_for_cause(old self, self, result.given_up, wanted, @capacity)
  }

  // Those that go are chosen by priority, then by the space that they'd really free, then by age.
  claim if succeeds and source is none {
    @snapshots == eviction.planned_survivors(wanted, old @snapshots, @capacity)
  }

  // A restore chooses as if its source were protected, and has its own grounds for a refusal.
  claim if source is some(name) and (old self).find(name) returns at {
    restored = (old @snapshots)[at]
    fails == refuses_restore(wanted, old @snapshots, restored, @capacity)
      and (fails or @snapshots == kept_by_restore(wanted, old @snapshots, restored, @capacity))
  }

  // The source stays as it was, and unless it's protected, so does every higher priority.
  claim if succeeds and source is some(name) {
    restored = (old @snapshots)[(old self).find(name)]
    @snapshots.has(restored) and every lost in result.given_up {
      restored.is_protected or lost.priority <= restored.priority
    }
  }

  // Every snapshot that's retained reads what it read before.
  claim if succeeds { pages_survive(old self, self, checksums, result.moves) }

  replaced = checksums.keys().map(page => @copy_of(page))
  versions = @versions_after(checksums)
  kept = @survivors_or_refusal(versions, source)
  given_up = keep_only(edit @snapshots, kept, edit @given_up)
  moves = side_area.preserve(edit @slots, replaced, kept)
  mark_written(edit @live, checksums, @next_id)

  proof fewer_snapshots_grow(old @snapshots, @snapshots, @live.size)
  proof each_is_copied_once(old self, checksums, replaced)
  prove finds_each_page_once(@snapshots, @live, @slots)
  proof fewer_snapshots_keep_counts(old self, self)
  proof write_keeps_pages(old self, self, checksums, replaced, moves)
  WritePlan { moves, given_up }
}

// Returns the snapshots that a write keeps, as eviction chooses them, or fails with its refusal.
fn Catalog.survivors_or_refusal(self, versions: [Readers], source: Str?) -> List<Snapshot> {
  if source is some(name) {
    restored = @snapshots[@find(name)]
    return eviction.choose_restore_survivors(@snapshots, versions, @capacity, restored) catch e {
      fail match e {
        :too_large(needed) => Refusal.no_room_for_source(name, needed, @capacity)
        :outranked(rival) => Refusal.source_outranked(name, rival)
      }
    }
  }

  eviction.choose_survivors(@snapshots, versions, @capacity) else {
    needed = snapshots.space_needed(versions, protected_among(@snapshots))
    fail Refusal.side_area_full(needed, @capacity)
  }
}

// Gives up every snapshot but those that are `kept`, and remembers their names. Returns them.
fn keep_only(edit all: List<Snapshot>, kept: [Snapshot], edit names: Set<Text>) -> List<Snapshot> {
  claim all == kept and result == (old all).filter(snapshot => not kept.has(snapshot))
  claim every lost in result { names.has(lost.name) }

  given_up = all.filter(snapshot => not kept.has(snapshot))
  for snapshot in given_up { names.add(snapshot.name) }
  all = kept
  given_up
}

fn mark_written(edit live: List<LivePage>, checksums: Map<Size, u32>, next_id: Id) {
  claim is_marked(old live, live, checksums, next_id)

  for page, checksum in checksums { live[page] = LivePage { first_reader: next_id, checksum } }
}

// Returns every old version that a snapshot might need once these pages are overwritten.
fn Catalog.versions_after(self, checksums: Map<Size, u32>) -> List<Readers> {
  // Each stored copy and each overwritten page is counted once, with just its own readers.
  claim result.size == occupied(@slots) + checksums.size
  claim result[..occupied(@slots)] == stored_versions(@slots)
  claim every at, page in checksums.keys() {
    result[occupied(@slots) + at] == Readers { first: @live[page].first_reader, end: @next_id }
  }

  // Whatever is overwritten, they show as twins precisely the snapshots that share every page.
  claim every one in @snapshots {
    every other in @snapshots {
      are_twins(result, one, other) == @have_same_pages(one, other)
    }
  } by {
    twins_have_same_pages(self, result, one, other)
  }

  stored_versions(@slots) + checksums.keys().map(page => @copy_of(page)).map(held => held.readers)
}

// Returns the copy that would stand for this live page if it were overwritten now.
fn Catalog.copy_of(self, page: Size) -> PageCopy {
  readers = Readers { first: @live[page].first_reader, end: @next_id }
  PageCopy { page, readers, checksum: @live[page].checksum }
}
