// Lays the shot list out in pages.
//
// Each overwritten page may cost a slot in the side area, so a shot stays on its page for as long
// as it fits there, and an edit that changes nothing writes nothing. A page has a two-byte count,
// that many shots, and then zeros.
import bytes
import ./commit_record { Page, page_size }
import ./pager { Changes }
import ./shot { Edit, Shot }

const header_size = 2
pub const max_shot_size = page_size - header_size

// New shots fill a page only this far, so that those on it have room to grow.
const fill_size = page_size * 3 / 4

pub type ListError = no_such_shot(Text) | too_large(Text) | unreadable_page(Size)

type ShotPage { shots: List<Shot> = [], size: Int = header_size, is_changed: Bool = false }

pub type ShotList {
  pages: List<ShotPage> = [],
  page_of: Map<Text, Size> = Map(),
  stored_pages: Size = 0,
  // The search for room resumes here, so that a long import doesn't go over full pages again.
  search_from: Size = 0,
}
  claim @search_from <= @pages.size

  // Each shot is on just one page, and `page_of` knows which.
  claim is_index(@page_of, @pages)

spec fn is_index(page_of: Map<Text, Size>, pages: [ShotPage]) -> Bool {
  finds_all = every number, page in pages {
    page.shots.all_distinct(shot => shot.name)
      and every shot in page.shots { page_of.get(shot.name) == number }
  }

  has_no_other = every name, number in page_of {
    number < pages.size and any shot in pages[number].shots { shot.name == name }
  }

  finds_all and has_no_other
}

// Whether any page has this shot.
spec fn ShotList.has(self, shot: Shot) -> Bool {
  any page in @pages { page.shots.has(shot) }
}

// Whether the lists have the same shots, apart from any with this name.
spec fn same_except(before: ShotList, after: ShotList, name: Str) -> Bool {
  every shot: Shot { shot.name == name or after.has(shot) == before.has(shot) }
}

pub fn ShotList.new() -> ShotList { ShotList {} }

// Adds the next of the stored pages. They must all be loaded before the first edit.
pub fn ShotList.with_page(take self, contents: Page) -> ShotList {
  number = @pages.size
  page = decode_page(contents) else fail ListError.unreadable_page(number)
  for done, shot in page.shots {
    invariant is_index(@page_of, @pages + [ShotPage { ..page, shots: page.shots[..done] }])

    if @page_of.put(shot.name, number) is not none { fail ListError.unreadable_page(number) }
  }

  @pages.push(page)
  @stored_pages = @pages.size
  self
}

fn decode_page(contents: Page) -> ShotPage? {
  var shots = List<Shot>(), at = header_size
  for _ in 0..try contents.be16(0) { shots.push(try bytes.try_decode_at<Shot>(contents, edit at)) }
  ShotPage { shots, size: at }
}

fn ShotPage.encode(self) -> Page {
  var contents = List<u8>()
  contents.put_be16(u16(@shots.size))
  for shot in @shots { bytes.encode_to(shot, edit contents) }
  contents.grow_to(page_size, 0)
  contents
}

fn size_of(shot: Shot) -> Int { bytes.encode(shot).size }

// Returns all the shots, in order of name.
pub fn ShotList.shots(self) -> List<Shot> {
  claim every shot: Shot { result.has(shot) == @has(shot) }
  claim result.size == @pages.sum(page => page.shots.size)
  claim every i in 1..result.size { result[i - 1].name <= result[i].name }

  var all = @pages.flat_map(page => copy page.shots)
  all.sort_by(shot => shot.name[..])
  all
}

pub fn ShotList.get(self, name: Str) -> read Shot? {
  claim every shot: Shot { (result == shot) == (@has(shot) and shot.name == name) }

  @pages[try @page_of.get(name)].shots.first_where(shot => shot.name == name)
}

// Edits a shot, or adds it if it's new.
pub fn ShotList.set(edit self, change: Edit) {
  claim same_except(old self, self, change.name)
  spec wanted = ((old self).get(change.name) else Shot { name: change.name }).edited(change.fields)
  claim if succeeds { @has(wanted) }

  // Only a shot that's too large for a page is refused. That, or an edit that's already so, changes
  // nothing.
  claim if fails { size_of(wanted) > max_shot_size }
  claim if fails or (old self).has(wanted) { identical(self, old self) }

  before = copy @get(change.name)
  shot = (before else Shot { name: change.name }).edited(change.fields)
  if before == shot { return }
  size = size_of(shot)
  if size > max_shot_size { fail ListError.too_large(shot.name) }

  home = @page_of.get(shot.name)
  if home is not none { @remove(shot.name) }
  number = if home is some(own) and @pages[own].size + size <= page_size {
    own
  } else {
    @find_room(size)
  }

  @page_of[shot.name] = number
  edit page = @pages[number]
  page.shots.push(shot)
  page.size += size
  page.is_changed = true
}

pub fn ShotList.remove(edit self, name: Str) {
  claim same_except(old self, self, name)
  claim not @page_of.has(name) and @pages.size == old @pages.size
  claim fails == ((old self).get(name) is none)
  claim if fails { identical(self, old self) }

  number = @page_of.swap_remove(name) else fail ListError.no_such_shot(name)
  edit page = @pages[number]
  at = page.shots.find_where(shot => shot.name == name) else panic("page_of knows each shot's page")
  page.size -= size_of(page.shots.remove(at))
  page.is_changed = true
}

// Returns the number of a page with room for a new shot, and adds a page if it has to.
fn ShotList.find_room(edit self, size: Int) -> Size {
  claim result < @pages.size and identical(@page_of, old @page_of)
  claim @pages == old @pages or @pages == old @pages + [ShotPage {}]

  while @search_from < @pages.size {
    page = @pages[@search_from]
    if page.shots.is_empty() or page.size + size <= fill_size { return @search_from }
    @search_from += 1
  }

  @pages.push(ShotPage {})
  @search_from
}

// Returns the pages that the edits have changed or added.
pub fn ShotList.changes(self) -> Changes {
  var changes = Changes {}
  for number, page in @pages {
    if number >= @stored_pages {
      changes.appended.push(page.encode())
    } else if page.is_changed {
      changes.overwritten[number] = page.encode()
    }
  }

  changes
}
