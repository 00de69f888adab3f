// The terms that the shot list's claims use.
part of shot_list

spec fn is_index(page_of: Map<Text, Size>, pages: [ShotPage]) -> Bool {
  finds_all = every number, page in pages {
    page.shots.all_distinct(shot => shot.name)
      and every shot in page.shots { page_of.get(shot.name) == number }
  }

  has_no_other = every name, number in page_of {
    number < pages.size and any shot in pages[number].shots { shot.name == name }
  }

  finds_all and has_no_other
}

// Whether any page has this shot.
spec fn ShotList.has(self, shot: Shot) -> Bool {
  any page in @pages { page.shots.has(shot) }
}

// Whether the lists have the same shots, apart from any with this name.
spec fn same_except(before: ShotList, after: ShotList, name: Str) -> Bool {
  every shot: Shot { shot.name == name or after.has(shot) == before.has(shot) }
}

// Whether an incoming shot of this size may go on the page.
spec fn has_room(page: ShotPage, size: Int) -> Bool {
  page.shots.is_empty() or 4 * (page.size + size) <= 3 * page_size
}

// How a page with these shots begins.
spec fn layout(shots: [Shot]) -> [u8] {
  big_endian_bytes(shots.size, header_size) + shots.flat_map(shot => bytes.written(shot))
}

spec fn lays_out(contents: [u8], shots: [Shot]) -> Bool {
  shots.size < 1 << 16
    and layout(shots).is_prefix_of(contents)
    and every shot in shots { bytes.spells(bytes.written(shot), shot) }
}

pub spec fn ShotList.is_unedited(self) -> Bool {
  @pages.size == @stored_pages and every page in @pages { not page.is_changed }
}

proof fn shot_is_in_place(contents: [u8], shots: [Shot], at: Int) {
  require lays_out(contents, shots), 0 <= at < shots.size
  claim appears_at(contents, bytes.written(shots[at]), layout(shots[..at]).size)
}
