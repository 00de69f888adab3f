// What a commit remembers of the live pages that it overwrites. That's how live_checks.stet tells a
// page that's half written from one that a later edit wrote.
import bytes { Bytes }
import ./commit_record { Page, checksum }

// A power cut may keep some of a page's blocks, and lose the others.
const block_size = 512

// For each page that a pending edit overwrites, the checksums of the blocks that it had before.
// Earlier releases kept none.
pub data OldBlocks { by_page: Map<Size, List<u32>> = Map() }

pub OldBlocks is Bytes { is_saved = true }

pub fn block_checksums(contents: Page) -> List<u32> {
  contents.chunks(block_size).map(block => checksum(block))
}

pub fn OldBlocks.add(edit self, page: Size, contents: Page) {
  @by_page[page] = block_checksums(contents)
}
