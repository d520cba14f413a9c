import random
import /src/kernel/ways { WayCount, run_of_ways }

// The plain version notes when each slot was last used, and searches the slots one at a time.
type Slot { line: Line?, used_at: Int }
type PlainCache { sets: List<List<Slot>>, now: Int = 0 }

const empty_slot = Slot { line: none, used_at: 0 }

fn PlainCache.access(edit self, line: Line, first: Int, count: Int) -> Bool {
  @now += 1
  edit slots = @sets[Int(line % u64(@sets.size))]
  allowed = slots[first..first + count]
  found = allowed.find_where(slot => slot.line == line)
  chosen = found else allowed.find_min_by(slot => slot.used_at) else panic("no ways")
  slots[first + chosen] = Slot { line, used_at: @now }
  found is not none
}

fn hits(edit cache: Cache, lines: [Line], mask: Mask) -> List<Bool> {
  lines.map(line => cache.access(line, Window.new(mask)))
}

test "a miss replaces the line that was used longest ago" {
  var cache = Cache.new(Geometry { sets: 1, ways: 2 })
  expect hits(edit cache, [1, 2, 1, 3, 1, 2], 0b11) == [false, false, true, false, true, false]
}

test "a stream can't push out lines beyond its mask" {
  var cache = Cache.new(Geometry { sets: 1, ways: 4 })
  _ = hits(edit cache, [1, 2, 3], 0b0111)
  _ = hits(edit cache, [10, 11, 12, 13, 14], 0b1000)
  expect hits(edit cache, [1, 2, 3], 0b0111) == [true, true, true]
}

test "a flushed way loses its line, and is filled before any other" {
  var cache = Cache.new(Geometry { sets: 1, ways: 2 })
  _ = hits(edit cache, [1], 0b01)
  _ = hits(edit cache, [2], 0b10)
  cache.flush(0b10)
  expect hits(edit cache, [2, 1], 0b11) == [false, true]
}

test "lines with the same hash are told apart" {
  twins = List.filled_by(2000, line => u64(line)).filter(line => hash_of(line) == hash_of(0))
  var cache = Cache.new(Geometry { sets: 1, ways: 4 })
  expect hits(edit cache, twins[..4], 0b1111) == [false, false, false, false]
  expect hits(edit cache, twins[..4], 0b1111) == [true, true, true, true]
}

// Two tasks read their own lines on each side of a boundary, which moves now and then.
test "it hits and misses as the plain version does" (ways: WayCount, seed: u16) {
  var cache = Cache.new(Geometry { sets: 2, ways })
  var plain = PlainCache { sets: List.filled(2, List.filled(ways, empty_slot)) }
  var rng = random.new(seed), boundary = 0
  for _ in 0..4 {
    for _ in 0..150 {
      is_low = boundary > 0 and rng.below(2) == 0
      (first, count) = if is_low { (0, boundary) } else { (boundary, ways - boundary) }
      line = u64(rng.below(3 * count) + if is_low { 1000 } else { 0 })
      window = Window.new(run_of_ways(first, count))
      expect cache.access(line, window) == plain.access(line, first, count)
    }

    // The two versions may keep a line in different ways, so a whole side is flushed.
    next = rng.below(ways)
    kept = min(boundary, if next >= boundary { next } else { 0 })
    cache.flush(run_of_ways(kept, ways - kept))
    for edit slots in plain.sets { slots[kept..].fill(empty_slot) }
    boundary = next
  }
}
