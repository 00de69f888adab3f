// All that the catalog file holds. Replacing that file is what commits a change.
import bytes
import ./catalog { Catalog }
import ./commit_record { CommitRecord, checksum }
import ./old_blocks { OldBlocks }

// `old_blocks` describes the live pages that the record's pending ones overwrite. It's saved after
// the record and not in it, so that earlier releases can read the file whenever it's empty.
pub data CatalogFile { record: CommitRecord, old_blocks: OldBlocks }

// Returns a file that has no pending pages.
pub fn CatalogFile.settled(take catalog: Catalog) -> CatalogFile {
  CatalogFile { record: CommitRecord { catalog }, old_blocks: OldBlocks {} }
}

// The file has the record, any old blocks, and then a checksum.
pub fn CatalogFile.encode(self) -> List<u8> {
  var encoded = bytes.encode(@record)
  if not @old_blocks.by_page.is_empty() { bytes.encode_to(@old_blocks, edit encoded) }
  encoded.put_be32(checksum(encoded))
  encoded
}

// Returns none if the file is damaged.
pub fn decode(file: [u8]) -> CatalogFile? {
  claim if result is not none {
    file.size >= 4 and file.be32(file.size - 4) == checksum(file[..file.size - 4])
  }

  end = file.size - 4
  expected = try file.be32(end)
  if checksum(file[..end]) != expected { return none }

  var at = 0
  record = try bytes.try_decode_at<CommitRecord>(file[..end], edit at)
  if at == end { return CatalogFile { record, old_blocks: OldBlocks {} } }
  CatalogFile { record, old_blocks: try bytes.try_decode<OldBlocks>(file[at..end]) }
}

// Whatever is committed can be loaded again.
pub proof fn file_reads_back(file: CatalogFile) { claim decode(file.encode()) == file }
