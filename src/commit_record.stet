// The contents of the catalog file. Replacing that file is what commits a change.
part commit_rules

import bytes { Bytes }
import crc
import ./catalog { Catalog, Location, Place }
import ./old_blocks { OldBlocks }
import ./side_area { Move }
import ./snapshots { Id }

pub const page_size = 4096

pub type Page = List<u8> where it.size == page_size

// Pages that are committed, but may be missing or half written in their own file. `old_count` is
// how many pages that file had before, and every page past those is pending.
pub data Pending { old_count: Size = 0, pages: Map<Size, Page> = Map() }

pub data CommitRecord { catalog: Catalog, side: Pending = Pending {}, live: Pending = Pending {} }

CommitRecord is Bytes { is_saved = true }

pub fn checksum(contents: [u8]) -> u32 { crc.crc32c(0, contents) }

pub fn CommitRecord.has_pending(self) -> Bool {
  not (@side.pages.is_empty() and @live.pages.is_empty())
}

// Adds pages at the end of the live file.
pub fn CommitRecord.append_pages(edit self, take pages: List<Page>) {
  claim is_appended(old self, self, old pages)

  for done, contents in take pages {
    invariant is_appended(old self, self, (old pages)[..done])

    page = @catalog.live.size
    @catalog.append(checksum(contents))
    @live.pages[page] = contents
  }
}

// The file has the record, any old blocks, and then a checksum. The blocks aren't a field of the
// record, so that earlier releases can read the file whenever no edit is pending.
pub fn CommitRecord.encode(self, blocks: OldBlocks = OldBlocks {}) -> List<u8> {
  var encoded = bytes.encode(self)
  if not blocks.by_page.is_empty() { bytes.encode_to(blocks, edit encoded) }
  encoded.put_be32(checksum(encoded))
  encoded
}

// Returns none if the file is damaged.
pub fn decode(file: [u8]) -> (CommitRecord, OldBlocks)? {
  claim if result is not none {
    file.size >= 4 and file.be32(file.size - 4) == checksum(file[..file.size - 4])
  }

  end = file.size - 4
  expected = try file.be32(end)
  if checksum(file[..end]) != expected { return none }

  var at = 0
  record = try bytes.try_decode_at<CommitRecord>(file[..end], edit at)
  (record, if at == end { OldBlocks {} } else { try bytes.try_decode<OldBlocks>(file[at..end]) })
}

// Whatever is committed can be loaded again.
pub proof fn record_reads_back(record: CommitRecord, blocks: OldBlocks) {
  claim decode(record.encode(blocks)) == (record, blocks)
}
