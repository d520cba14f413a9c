// A set-associative cache in which each access is confined to a mask of ways. A miss replaces the
// least recently used line among them.
//
// All that a search reads of a set is one byte of hash and one byte of age for each way. That's 64
// bytes, and a few vector instructions find the hit or the victim without a loop.
import masks { bitmask_x32 }
import /src/geometry { Geometry, Line, no_line }
import /src/kernel/ways { Mask, has_way, max_ways }

// One byte for each way.
type Row = [u8; max_ways]

const oldest: u8 = max_ways

// The ages are always 1 to 32 in some order, where 1 is the latest. Ways that the cache doesn't
// have take part in that order too, but no mask names them.
type SetSummary { hashes: Row, ages: Row }

pub type Cache { geometry: Geometry, summaries: List<SetSummary>, lines: List<Line> }

// A mask, in both of the forms that an access needs.
pub type Window { pub readonly mask: Mask, lanes: Row }

pub fn Window.new(mask: Mask) -> Window {
  require mask != 0

  var lanes = [u8(0); max_ways]
  for way in 0..max_ways {
    lanes[way] = if has_way(mask, way) { 0xff } else { 0 }
  }

  Window { mask, lanes }
}

pub fn Cache.new(geometry: Geometry) -> Cache {
  var empty = SetSummary { hashes: [0; max_ways], ages: [0; max_ways] }
  for way in 0..max_ways { empty.ages[way] = u8(way + 1) }
  Cache {
    geometry,
    summaries: List.filled(geometry.sets, empty),
    lines: List.filled(geometry.sets * geometry.ways, no_line),
  }
}

// Reads a line through a window, and says whether that was a hit. Call it from a `simd fn`.
pub inline fn Cache.access(edit self, line: Line, window: Window) -> Bool {
  set = @geometry.set_of(line)
  first_slot = set * @geometry.ways
  edit summary = @summaries[set]
  hash = hash_of(line)

  var candidates = lanes_equal_to(summary.hashes, hash) & window.mask
  while candidates != 0 {
    way = candidates.trailing_zeros()
    if @lines[first_slot + way] == line {
      make_latest(edit summary.ages, summary.ages[way])
      return true
    }

    candidates &= candidates - 1
  }

  age = greatest_age(summary.ages, window)
  victim = lanes_equal_to(summary.ages, age).trailing_zeros()
  @lines[first_slot + victim] = line
  summary.hashes[victim] = hash
  make_latest(edit summary.ages, age)
  false
}

// Empties some ways in every set. They're then the first to be filled.
pub simd fn Cache.flush(edit self, mask: Mask) {
  for set in 0..@geometry.sets {
    edit ages = @summaries[set].ages
    for way in 0..@geometry.ways {
      if not has_way(mask, way) { continue }
      @lines[set * @geometry.ways + way] = no_line
      make_oldest(edit ages, ages[way])
    }
  }
}

// The factor is 2^64 over the golden ratio, so the top byte depends on all of the address.
inline fn hash_of(line: Line) -> u8 { u8((line *% 0x9e37_79b9_7f4a_7c15) >> 56) }

inline fn lanes_equal_to(row: Row, value: u8) -> Mask { bitmask_x32(way => row[way] == value) }

inline fn greatest_age(ages: Row, window: Window) -> u8 {
  var greatest: u8 = 0
  for way in 0..max_ways { greatest = max(greatest, ages[way] & window.lanes[way]) }
  greatest
}

// These two move the way that has the given age to one end of the order.
inline fn make_latest(edit ages: Row, age: u8) {
  for way in 0..max_ways {
    ages[way] = if ages[way] == age {
      1
    } else if ages[way] < age {
      ages[way] + 1
    } else {
      ages[way]
    }
  }
}

inline fn make_oldest(edit ages: Row, age: u8) {
  for way in 0..max_ways {
    ages[way] = if ages[way] == age {
      oldest
    } else if ages[way] > age {
      ages[way] - 1
    } else {
      ages[way]
    }
  }
}
