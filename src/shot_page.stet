// The bytes of one page of shots: a two-byte count, that many shots, and then zeros.
import bytes
import ./commit_record { Page, page_size }
import ./shot { Shot }

pub const header_size = 2

// `size` is how many of its bytes are in use, and `is_changed` whether it has to be written.
pub data ShotPage { shots: List<Shot> = [], size: Int = header_size, is_changed: Bool = false }

// How a page with these shots begins.
spec fn layout(shots: [Shot]) -> [u8] {
  big_endian_bytes(shots.size, header_size) + shots.flat_map(shot => bytes.written(shot))
}

pub spec fn lays_out(contents: [u8], shots: [Shot]) -> Bool {
  shots.size < 1 << 16
    and layout(shots).is_prefix_of(contents)
    and every shot in shots { bytes.spells(bytes.written(shot), shot) }
}

pub fn ShotPage.encode(self) -> Page {
  claim lays_out(result, @shots)

  var contents = List<u8>()
  contents.put_be16(u16(@shots.size))
  for shot in @shots { bytes.encode_to(shot, edit contents) }
  contents.grow_to(page_size, 0)
  contents
}

pub fn decode(contents: Page) -> ShotPage? {
  claim if result is some(page) { not page.is_changed }
  claim every all: List<Shot> {
    if lays_out(contents, all) { result is some(page) and page.shots == all }
  }

  var shots = List<Shot>(), at = header_size
  for done in 0..try contents.be16(0) {
    invariant every all: List<Shot> {
      if lays_out(contents, all) { shots == all[..done] and at == layout(all[..done]).size }
    }

    prove every all: List<Shot> {
      if lays_out(contents, all) { appears_at(contents, bytes.written(all[done]), at) }
    } by {
      shot_is_in_place(contents, all, done)
    }

    shots.push(try bytes.try_decode_at<Shot>(contents, edit at))
  }

  ShotPage { shots, size: at }
}

// Whether this is laid out as a page of shots, to its last byte.
pub fn is_whole_page(contents: Page) -> Bool {
  decode(contents) is some(page) and contents[page.size..].all(byte => byte == 0)
}

proof fn shot_is_in_place(contents: [u8], shots: [Shot], at: Int) {
  require lays_out(contents, shots), 0 <= at < shots.size
  claim appears_at(contents, bytes.written(shots[at]), layout(shots[..at]).size)
}
