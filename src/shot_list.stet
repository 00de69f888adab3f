// Lays the shot list out in pages.
//
// Each overwritten page may cost a slot in the side area, so a shot stays on its page for as long
// as it fits there, and an edit that changes nothing writes nothing.
part shot_list_rules

import bytes
import ./commit_record { Page, page_size }
import ./pager { Changes }
import ./rooms { Rooms, room_of_missing_page }
import ./shot { Edit, Shot }
import ./shot_page { ShotPage, header_size, lays_out }

pub const max_shot_size = page_size - header_size

// New shots fill a page only this far, so that those on it have room to grow.
const fill_size = page_size * 3 / 4

pub type ListError = no_such_shot(Text) | too_large(Text) | unreadable_page(Size)

// Returns the size of the largest incoming shot that may go on this page.
fn room_on(page: ShotPage) -> Int {
  if page.shots.is_empty() { max_shot_size } else { fill_size - page.size }
}

pub type ShotList {
  pages: List<ShotPage> = [],
  page_of: Map<Text, Size> = Map(),
  stored_pages: Size = 0,
  // The shots that each stored page had when it was loaded.
  loaded: ProofOnly<List<List<Shot>>> = proof_only([]),
  rooms: Rooms = Rooms(),
}
  // `rooms` is never out of date.
  claim every number: Int {
    @rooms.of(number)
      == if @pages.get(number) is some(page) { room_on(page) } else { room_of_missing_page }
  }

  // Each shot is on just one page, and `page_of` knows which.
  claim is_index(@page_of, @pages)

  // A page that isn't marked as changed is as it was loaded.
  claim @loaded.size == @stored_pages <= @pages.size
  claim every number, shots in @loaded {
    @pages[number].is_changed or @pages[number].shots == shots
  }
  claim every method { @loaded == old @loaded }

pub fn ShotList.new() -> ShotList { ShotList {} }

// Adds the next of the stored pages.
pub fn ShotList.with_page(take self, contents: Page) -> ShotList {
  proved require @is_unedited()
  claim if succeeds {
    result.is_unedited() and result.loaded.size == old @loaded.size + 1
  }

  claim if succeeds { (old @loaded).is_prefix_of(result.loaded) }
  claim every shots: List<Shot> {
    if succeeds and lays_out(contents, shots) { result.loaded.last() == shots }
  }

  number = @pages.size
  page = shot_page.decode(contents) else fail ListError.unreadable_page(number)
  for done, shot in page.shots {
    invariant is_index(@page_of, @pages + [ShotPage { ..page, shots: page.shots[..done] }])

    if @page_of.put(shot.name, number) is not none { fail ListError.unreadable_page(number) }
  }

  @loaded = proof_only(@loaded + [page.shots])
  @rooms.set(number, room_on(page))
  @pages.push(page)
  @stored_pages = @pages.size
  self
}

fn size_of(shot: Shot) -> Int { bytes.encode(shot).size }

// Returns all the shots, in order of name.
pub fn ShotList.shots(self) -> List<Shot> {
  claim every shot: Shot { result.has(shot) == @has(shot) }
  claim result.size == @pages.sum(page => page.shots.size)
  claim every i in 1..result.size { result[i - 1].name <= result[i].name }

  var all = @pages.flat_map(page => copy page.shots)
  all.sort_by(shot => shot.name[..])
  all
}

// Returns the name of each shot, in no set order.
pub fn ShotList.names(self) -> List<Text> {
  claim every name: Text { result.has(name) == (@get(name) is not none) }

  @page_of.keys()
}

pub fn ShotList.get(self, name: Str) -> read Shot? {
  claim every shot: Shot { (result == shot) == (@has(shot) and shot.name == name) }

  @pages[try @page_of.get(name)].shots.first_where(shot => shot.name == name)
}

// Edits a shot, or adds it if it's new.
pub fn ShotList.set(edit self, change: Edit) {
  claim same_except(old self, self, change.name)
  spec wanted = ((old self).get(change.name) else Shot { name: change.name }).edited(change.fields)
  claim if succeeds { @has(wanted) }

  // Only a shot that's too large for a page is refused. That, or an edit that's already so, changes
  // nothing.
  claim if fails { size_of(wanted) > max_shot_size }
  claim if fails or (old self).has(wanted) { identical(self, old self) }

  @put((@get(change.name) else Shot { name: change.name }).edited(change.fields))
}

// Adds a shot, in place of any that has its name.
pub fn ShotList.put(edit self, take shot: Shot) {
  claim same_except(old self, self, old shot.name)
  claim if succeeds { @has(old shot) and @get(old shot.name) == old shot }
  claim every other: Text {
    other == old shot.name or @get(other) == (old self).get(other)
  }

  claim if fails { size_of(old shot) > max_shot_size }
  claim if fails or (old self).has(old shot) { identical(self, old self) }

  // A shot that's new, or leaves its page, goes on the first page with room.
  claim if @page_of.get(old shot.name) is some(now) and (old @page_of).get(old shot.name) != now {
    (now == old @pages.size or has_room((old @pages)[now], size_of(old shot)))
      and every page in (old @pages)[..now] { not has_room(page, size_of(old shot)) }
  }

  if @get(shot.name) == shot { return }
  size = size_of(shot)
  if size > max_shot_size { fail ListError.too_large(shot.name) }

  home = @page_of.get(shot.name)
  if home is not none { @remove(shot.name) }
  number = if home is some(own) and @pages[own].size + size <= page_size {
    own
  } else {
    @find_room(size)
  }

  @page_of[shot.name] = number
  edit page = @pages[number]
  page.shots.push(shot)
  page.size += size
  page.is_changed = true
  @rooms.set(number, room_on(page))
}

pub fn ShotList.remove(edit self, name: Str) {
  claim same_except(old self, self, name)
  claim every other: Text { other == name or @get(other) == (old self).get(other) }
  claim not @page_of.has(name) and @pages.size == old @pages.size
  claim fails == ((old self).get(name) is none)
  claim if fails { identical(self, old self) }

  number = @page_of.swap_remove(name) else fail ListError.no_such_shot(name)
  edit page = @pages[number]
  at = page.shots.find_where(shot => shot.name == name) else panic("page_of knows each shot's page")
  page.size -= size_of(page.shots.remove(at))
  page.is_changed = true
  @rooms.set(number, room_on(page))
}

// Returns the number of the first page with room for an incoming shot, and adds one if it has to.
fn ShotList.find_room(edit self, size: Size) -> Size {
  proved require size <= max_shot_size
  claim result < @pages.size and identical(@page_of, old @page_of)
  claim @pages == old @pages or @pages == old @pages + [ShotPage {}]

  // It depends on the pages alone, and not on what this edit has done before.
  claim has_room(@pages[result], size)
  claim every page in (old @pages)[..result] { not has_room(page, size) }

  if @rooms.first_with(size) is some(number) { return number }
  number = @pages.size
  @pages.push(ShotPage {})
  @rooms.set(number, room_on(@pages[number]))
  number
}

// Returns the pages that the edits have changed or added.
pub fn ShotList.changes(self) -> Changes {
  // Every page is either written with the shots that it has now, or still has those it was loaded
  // with.
  claim result.appended.size == @pages.size - @stored_pages
  claim every at, contents in result.appended {
    lays_out(contents, @pages[@stored_pages + at].shots)
  }

  claim every number, shots in @loaded {
    match result.overwritten.get(number) {
      some(contents) => lays_out(contents, @pages[number].shots)
      none => @pages[number].shots == shots
    }
  }

  // No other page is written, since that could cost a snapshot.
  claim every number, _ in result.overwritten {
    number < @stored_pages and @pages[number].is_changed
  }

  var changes = Changes {}
  for number, page in @pages {
    invariant changes.appended.size == max(number - @stored_pages, 0)
    invariant every at in 0..min(number, @stored_pages) {
      changes.overwritten.has(at) or not @pages[at].is_changed
    }

    invariant every at, contents in changes.overwritten {
      at < @stored_pages and @pages[at].is_changed and lays_out(contents, @pages[at].shots)
    }

    if number >= @stored_pages {
      changes.appended.push(page.encode())
    } else if page.is_changed {
      changes.overwritten[number] = page.encode()
    }
  }

  changes
}
