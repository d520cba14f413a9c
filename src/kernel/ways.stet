// Ways, the equal slices of a cache, and the masks that name them.

// A class's mask register is 32 bits wide, as in Intel's Cache Allocation Technology.
pub const max_ways = 32

pub type WayCount = Int where 1 <= it <= max_ways

// A set of ways. Way i is bit i.
pub type Mask = u32

pub fn has_way(mask: Mask, way: Int) -> Bool { 0 <= way < max_ways and (mask >> way) & 1 == 1 }

// Returns the mask of `count` ways in a row, starting at `first`.
pub fn run_of_ways(first: Int, count: WayCount) -> Mask {
  require 0 <= first <= max_ways - count
  claim every way in 0..32 { has_way(result, way) == (first <= way < first + count) } by bits
  claim result.trailing_zeros() == first and result.count_ones() == count by bits

  (u32.max_value() >> (max_ways - count)) << first
}

// Says whether a mask is one unbroken run of at least one way.
pub spec fn is_run(mask: Mask) -> Bool {
  first = mask.trailing_zeros()
  mask.count_ones() >= 1 and every way in 0..32 {
    has_way(mask, way) == (first <= way < first + mask.count_ones())
  }
}

// Says whether a mask names only ways that the cache has.
pub spec fn is_within(mask: Mask, ways: WayCount) -> Bool {
  every way in 0..32 { way < ways or not has_way(mask, way) }
}

expect run_of_ways(4, 3) == 0b111_0000
expect run_of_ways(0, 32) == 0xffff_ffff and run_of_ways(31, 1) == 0x8000_0000
