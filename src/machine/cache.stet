// A set-associative cache in which each access is confined to a mask of ways. A miss replaces the
// least recently used line among them.
//
// All that a search reads of a set is one byte of hash and one byte of age for each way. That's 64
// bytes, and a few vector instructions find the hit or the victim without a loop.
import masks { bitmask_x32 }
import /src/geometry { Geometry, Line, no_line }
import /src/kernel/ways { Mask, has_way, is_within, max_ways }

// One byte for each way.
type Row = [u8; max_ways]

const oldest: u8 = max_ways

// The ages are always 1 to 32 in some order, where 1 is the latest. Ways that the cache doesn't
// have take part in that order too, but no mask names them.
type SetSummary { hashes: Row, ages: Row }

spec fn is_order(ages: Row) -> Bool {
  every way in 0..32 { 1 <= ages[way] <= oldest } and every way in 0..32 {
    every other in 0..32 { way == other or ages[way] != ages[other] }
  }
}

pub type Cache { pub readonly geometry: Geometry, summaries: List<SetSummary>, lines: List<Line> }
  claim @summaries.size == @geometry.sets and @lines.size == @geometry.sets * @geometry.ways
  claim every summary in @summaries { is_order(summary.ages) }

// Returns what one way of a set holds. A place that the cache doesn't have is empty.
pub spec fn Cache.line_at(self, set: Int, way: Int) -> Line {
  if 0 <= way < @geometry.ways {
    @lines.get(set * @geometry.ways + way) else no_line
  } else {
    no_line
  }
}

// A mask, in both of the forms that an access needs.
pub type Window { pub readonly mask: Mask, lanes: Row }
  claim @mask != 0
  claim every way in 0..32 {
    @lanes[way] == if has_way(@mask, way) { 0xff } else { 0 }
  }

pub fn Window.new(mask: Mask) -> Window {
  require mask != 0
  claim result.mask == mask

  var lanes = [u8(0); max_ways]
  for way in 0..max_ways {
    lanes[way] = if has_way(mask, way) { 0xff } else { 0 }
  }

  Window { mask, lanes }
}

pub fn Cache.new(geometry: Geometry) -> Cache {
  claim result.geometry == geometry
  claim every set in 0..geometry.sets {
    every way in 0..32 { result.line_at(set, way) == no_line }
  }

  var empty = SetSummary { hashes: [0; max_ways], ages: [0; max_ways] }
  for way in 0..max_ways { empty.ages[way] = u8(way + 1) }
  Cache {
    geometry,
    summaries: List.filled(geometry.sets, empty),
    lines: List.filled(geometry.sets * geometry.ways, no_line),
  }
}

// Reads a line through a window, and says whether that was a hit. Call it from a `simd fn`.
pub inline fn Cache.access(edit self, line: Line, window: Window) -> Bool {
  proved require is_within(window.mask, @geometry.ways)
  claim @geometry == old @geometry

  // Nothing changes outside the window, and nothing but this line is put inside it.
  claim every set in 0..@geometry.sets {
    every way in 0..32 {
      @line_at(set, way) == (old self).line_at(set, way)
        or (has_way(window.mask, way) and @line_at(set, way) == line)
    }
  }

  set = @geometry.set_of(line)
  first_slot = set * @geometry.ways
  edit summary = @summaries[set]
  hash = hash_of(line)

  var candidates = lanes_equal_to(summary.hashes, hash) & window.mask
  while candidates != 0 {
    way = candidates.trailing_zeros()
    if @lines[first_slot + way] == line {
      make_latest(edit summary.ages, summary.ages[way])
      return true
    }

    candidates &= candidates - 1
  }

  age = greatest_age(summary.ages, window)
  victim = lanes_equal_to(summary.ages, age).trailing_zeros()

  // No two ways have the same age, so this is the way in the window that the age came from.
  prove has_way(window.mask, victim)
  @lines[first_slot + victim] = line
  summary.hashes[victim] = hash
  make_latest(edit summary.ages, age)
  false
}

// Empties some ways in every set. They're then the first to be filled.
pub simd fn Cache.flush(edit self, mask: Mask) {
  claim @geometry == old @geometry
  claim every set in 0..@geometry.sets {
    every way in 0..32 {
      @line_at(set, way) == if has_way(mask, way) { no_line } else { (old self).line_at(set, way) }
    }
  }

  for set in 0..@geometry.sets {
    invariant every each in 0..@geometry.sets {
      every way in 0..@geometry.ways {
        @lines[each * @geometry.ways + way]
          == if each < set and has_way(mask, way) {
            no_line
          } else {
            (old @lines)[each * @geometry.ways + way]
          }
      }
    }

    edit ages = @summaries[set].ages
    for way in 0..@geometry.ways {
      if not has_way(mask, way) { continue }
      @lines[set * @geometry.ways + way] = no_line
      make_oldest(edit ages, ages[way])
    }
  }
}

// The factor is 2^64 over the golden ratio, so the top byte depends on all of the address.
inline fn hash_of(line: Line) -> u8 { u8((line *% 0x9e37_79b9_7f4a_7c15) >> 56) }

inline fn lanes_equal_to(row: Row, value: u8) -> Mask {
  claim every way in 0..32 { has_way(result, way) == (row[way] == value) }

  bitmask_x32(way => row[way] == value)
}

inline fn greatest_age(ages: Row, window: Window) -> u8 {
  proved require is_order(ages)
  claim any way in 0..32 { has_way(window.mask, way) and ages[way] == result }

  var greatest: u8 = 0
  for way in 0..max_ways {
    invariant every each in 0..way {
      if has_way(window.mask, each) { ages[each] <= greatest }
    }

    invariant greatest == 0
      or any each in 0..way { has_way(window.mask, each) and ages[each] == greatest }

    greatest = max(greatest, ages[way] & window.lanes[way])
  }

  greatest
}

// These two move the way that has the given age to one end of the order.
inline fn make_latest(edit ages: Row, age: u8) {
  proved require is_order(ages) and 1 <= age <= oldest
  claim is_order(ages)

  for way in 0..max_ways {
    ages[way] = if ages[way] == age {
      1
    } else if ages[way] < age {
      ages[way] + 1
    } else {
      ages[way]
    }
  }
}

inline fn make_oldest(edit ages: Row, age: u8) {
  proved require is_order(ages) and 1 <= age <= oldest
  claim is_order(ages)

  for way in 0..max_ways {
    ages[way] = if ages[way] == age {
      oldest
    } else if ages[way] > age {
      ages[way] - 1
    } else {
      ages[way]
    }
  }
}
