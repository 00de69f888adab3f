// What a commit records: the new catalog, and the pages that have yet to be written.
part commit_rules

import bytes { Bytes }
import crc
import ./catalog { Catalog, Location, Place }
import ./side_area { Move }
import ./snapshots { Id }

pub const page_size = 4096

pub type Page = List<u8> where it.size == page_size

// Pages that are committed, but may be missing or half written in their own file. `old_count` is
// how many pages that file had before, and every page past those is pending.
pub data Pending { old_count: Size = 0, pages: Map<Size, Page> = Map() }

pub data CommitRecord { catalog: Catalog, side: Pending = Pending {}, live: Pending = Pending {} }

pub CommitRecord is Bytes { is_saved = true }

pub fn checksum(contents: [u8]) -> u32 { crc.crc32c(0, contents) }

pub fn CommitRecord.has_pending(self) -> Bool {
  not (@side.pages.is_empty() and @live.pages.is_empty())
}

// Adds pages at the end of the live file.
pub fn CommitRecord.append_pages(edit self, take pages: List<Page>) {
  claim is_appended(old self, self, old pages)

  for done, contents in take pages {
    invariant is_appended(old self, self, (old pages)[..done])

    page = @catalog.live.size
    @catalog.append(checksum(contents))
    @live.pages[page] = contents
  }
}
