import random
import /src/kernel/ways { WayCount, run_of_ways }
import ./plain { PlainCache }

fn hits(edit cache: Cache, lines: [Line], mask: Mask) -> List<Bool> {
  lines.map(line => cache.access(line, Window.new(mask)))
}

test "a miss replaces the line that was used longest ago" {
  var cache = Cache.new(Geometry { sets: 1, ways: 2 })
  expect hits(edit cache, [1, 2, 1, 3, 1, 2], 0b11) == [false, false, true, false, true, false]
}

test "a stream can't push out lines beyond its mask" {
  var cache = Cache.new(Geometry { sets: 1, ways: 4 })
  _ = hits(edit cache, [1, 2, 3], 0b0111)
  _ = hits(edit cache, [10, 11, 12, 13, 14], 0b1000)
  expect hits(edit cache, [1, 2, 3], 0b0111) == [true, true, true]
}

test "a flushed way loses its line, and is filled before any other" {
  var cache = Cache.new(Geometry { sets: 1, ways: 2 })
  _ = hits(edit cache, [1], 0b01)
  _ = hits(edit cache, [2], 0b10)
  cache.flush(0b10)
  expect hits(edit cache, [2, 1], 0b11) == [false, true]
}

test "lines with the same hash are told apart" {
  twins = List.filled_by(2000, line => u64(line)).filter(line => hash_of(line) == hash_of(0))
  var cache = Cache.new(Geometry { sets: 1, ways: 4 })
  expect hits(edit cache, twins[..4], 0b1111) == [false, false, false, false]
  expect hits(edit cache, twins[..4], 0b1111) == [true, true, true, true]
}

// Two tasks read their own lines on each side of a boundary, which moves now and then. Any of
// the ways may be emptied then.
test "it hits and misses as the plain version does" (ways: WayCount, seed: u16) {
  var cache = Cache.new(Geometry { sets: 2, ways })
  var plain = PlainCache(Geometry { sets: 2, ways })
  var rng = random.new(seed), boundary = 0
  for _ in 0..4 {
    for _ in 0..150 {
      is_low = boundary > 0 and rng.below(2) == 0
      (first, count) = if is_low { (0, boundary) } else { (boundary, ways - boundary) }
      line = u64(rng.below(3 * count) + if is_low { 1000 } else { 0 })
      window = Window.new(run_of_ways(first, count))
      expect cache.access(line, window) == plain.access(line, window.mask)
    }

    next = rng.below(ways)
    emptied = u32(rng.below(1 << ways))
    cache.flush(emptied)
    plain.flush(emptied)
    boundary = next
  }
}
