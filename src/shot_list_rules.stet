// The terms that the shot list's claims use.
part of shot_list

spec fn is_index(page_of: Map<Text, Size>, pages: [ShotPage]) -> Bool {
  finds_all = every number, page in pages {
    page.shots.all_distinct(shot => shot.name)
      and every shot in page.shots { page_of.get(shot.name) == number }
  }

  has_no_other = every name, number in page_of {
    number < pages.size and any shot in pages[number].shots { shot.name == name }
  }

  finds_all and has_no_other
}

// Whether any page has this shot.
spec fn ShotList.has(self, shot: Shot) -> Bool {
  any page in @pages { page.shots.has(shot) }
}

// Whether the lists have the same shots, apart from any with this name.
spec fn same_except(before: ShotList, after: ShotList, name: Str) -> Bool {
  every shot: Shot { shot.name == name or after.has(shot) == before.has(shot) }
}

// Whether an incoming shot of this size may go on the page.
spec fn has_room(page: ShotPage, size: Int) -> Bool {
  page.shots.is_empty() or 4 * (page.size + size) <= 3 * page_size
}

pub spec fn ShotList.is_unedited(self) -> Bool {
  @pages.size == @stored_pages and every page in @pages { not page.is_changed }
}
