// Finds the first page with room for a shot, without going through the pages before it.

// The room of a page that doesn't exist.
pub const room_of_missing_page = -1

// The first level has each page's room. Each later one has the larger of each pair in the level
// before, and the last has just the largest of all.
pub type Rooms { levels: List<List<Int>> = [[room_of_missing_page]] }
  claim halves(@levels)
  claim every depth in 1..@levels.size {
    every at, most in @levels[depth] { most == larger_of_pair(@levels[depth - 1], at) }
  }

spec fn halves(levels: [List<Int>]) -> Bool {
  levels.last()?.size == 1
    and every depth in 1..levels.size { levels[depth - 1].size == 2 * levels[depth].size }
}

fn larger_of_pair(level: [Int], pair: Int) -> Int { max(level[2 * pair], level[2 * pair + 1]) }

pub fn Rooms.new() -> Rooms { Rooms {} }

pub spec fn Rooms.of(self, page: Int) -> Int { @levels[0].get(page) else room_of_missing_page }

pub fn Rooms.set(edit self, page: Size, room: Int) {
  claim every other: Int {
    @of(other) == if other == page { room } else { (old self).of(other) }
  }

  while page >= @levels[0].size { @double() }

  @levels[0][page] = room
  var changed = page
  for depth in 1..@levels.size {
    invariant every above in 1..@levels.size {
      every at, most in @levels[above] {
        most == larger_of_pair(@levels[above - 1], at) or (above == depth and at == changed / 2)
      }
    }

    changed /= 2
    @levels[depth][changed] = larger_of_pair(@levels[depth - 1], changed)
  }
}

fn Rooms.double(edit self) {
  claim every page: Int { @of(page) == (old self).of(page) }

  for edit level in @levels { level.grow_by(level.size, room_of_missing_page) }
  @levels.push([larger_of_pair(@levels[@levels.size - 1], 0)])
}

// Returns the first page whose room is at least `size`.
pub fn Rooms.first_with(self, size: Size) -> Size? {
  claim if result is some(page) { @of(page) >= size }
  claim every other: Int {
    if @of(other) >= size { result is some(page) and page <= other }
  }

  var depth = @levels.size - 1
  var at = if @levels[depth][0] >= size { 0 } else { 1 }
  while depth > 0 {
    invariant every earlier in 0..at { @levels[depth][earlier] < size }
    invariant at == @levels[depth].size or @levels[depth][at] >= size

    depth -= 1
    at *= 2
    if @levels[depth].get(at) is some(left) and left < size { at += 1 }
  }

  if at < @levels[0].size { at } else { none }
}
