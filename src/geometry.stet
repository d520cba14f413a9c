// The shape of the cache, which the machine and the kernel both have to know.
import ./kernel/ways { WayCount }

pub const line_bytes = 64
pub const max_sets = 1 << 20

// An address, counted in lines. Its low bits choose its set.
pub type Line = u64

// This marks an empty slot. No task has such an address.
pub const no_line: Line = u64.max_value()

pub type SetCount = Int where 1 <= it <= max_sets and it.is_power_of_two()

pub data Geometry { sets: SetCount, ways: WayCount }

pub inline fn Geometry.set_of(self, line: Line) -> Int {
  claim 0 <= result < @sets
  claim result == line % @sets

  Int(line & u64(@sets - 1))
}
