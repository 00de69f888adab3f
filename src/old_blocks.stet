// Tells a live page that's half written from one that a later edit wrote.
import bytes { Bytes }
import ./commit_record { Page, Pending, checksum, page_size }

// A power cut may keep some of a page's blocks, and lose the others.
const block_size = 512

// For each page that a pending edit overwrites, the checksums of the blocks that it had before.
// Earlier releases kept none.
pub data OldBlocks { by_page: Map<Size, List<u32>> = Map() }

pub OldBlocks is Bytes { is_saved = true }

fn block_checksums(contents: Page) -> List<u32> {
  contents.chunks(block_size).map(block => checksum(block))
}

pub fn OldBlocks.add(edit self, page: Size, contents: Page) {
  @by_page[page] = block_checksums(contents)
}

// Whether writing this pending page, or any part of it, could have left `found` in its place. It
// could if each block is the old one or the new, or if the old ones aren't known.
pub fn OldBlocks.could_leave(self, pending: Pending, page: Size, found: Page) -> Bool {
  before = if page >= pending.old_count {
    block_checksums(List.filled(page_size, 0))
  } else {
    copy @by_page.get(page) else return true
  }

  after = block_checksums(pending.pages[page])
  every at, block in block_checksums(found) { before.get(at) == block or after[at] == block }
}
