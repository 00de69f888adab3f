// Whether the live file matches the catalog. If it doesn't, one of them is damaged or was put back
// from another day, and a command that went on could hide or erase newer shots and copies.
//
// The rule has two halves:
//
//     check_no_newer_pages  covers the parts of the file that no read looks at, and that a
//                           checkpoint would erase. Every change and dry run applies it once, in
//                           `open_to_write`. A listing or a diff applies it only if it shows
//                           today's shots, in `commands.locate`, so snapshots can still be read.
//     check_live_checksums  covers the pages that reads use. A shrink applies it. An edit, a listing
//                           or a diff needn't, since `Pager.read` checks each page that it loads.
part of pager

pub fn Pager.check_no_newer_pages(self) {
  // A page is committed before it's written, so today's catalog knows them all.
  if @live.size() > @catalog().live.size * page_size { fail StoreError.unknown_live_pages }

  // A page that's missing or garbled has no shots to lose, and a power cut can leave one.
  for page, contents in @saved.record.live.pages {
    found = read_stored_page(@live, page) else continue
    if is_whole_page(found) and not could_be_half_written(@saved, page, found) {
      fail StoreError.damaged_page(Location { place: :live(page), checksum: checksum(contents) })
    }
  }
}

// Whether writing this pending page, or any part of it, could have left `found` in its place. It
// could if each block is the old one or the new, or if the old ones aren't known.
fn could_be_half_written(saved: CatalogFile, page: Size, found: Page) -> Bool {
  pending = saved.record.live
  before = if page >= pending.old_count {
    block_checksums(List.filled(page_size, 0))
  } else {
    copy saved.old_blocks.by_page.get(page) else return true
  }

  after = block_checksums(pending.pages[page])
  every at, block in block_checksums(found) { before.get(at) == block or after[at] == block }
}

fn Pager.check_live_checksums(self) {
  claim if succeeds {
    every location in @catalog().locate_live() { Pager.read(_, location) returned _ }
  }

  for location in @catalog().locate_live() { _ = @read(location) }
}
