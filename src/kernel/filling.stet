// Follows one empty set as the tasks of a class fill it, to see how much room their hits need.
import ./curve { Curve }
import ./ways { max_ways }

// While a set fills, ways are counted in fractions too.
pub const way_bits = 16
pub const parts_per_way = 1 << way_bits

// At one part of a miss in each epoch, a way takes 2^56 ticks to fill. Only ratios of times matter.
const tick_bits = 56

inline fn ticks_per_way(misses: Int) -> Int { (1 << tick_bits) / max(misses, 1) }

// How an empty set begins to fill: at the rate of these misses, until the tick of the first hit.
pub data Onset { misses: Int, first_hit_at: Int }

pub fn Onset.new(curve: Curve) -> Onset {
  misses = curve[0]
  ways = curve.find_where(fewer => fewer < misses)
    else return Onset { misses, first_hit_at: Int.max_value() }
  Onset { misses, first_hit_at: ways * ticks_per_way(misses) }
}

// Makes this the onset of a set that another task fills as well.
pub inline fn Onset.add(edit self, other: Onset) {
  @misses += other.misses
  @first_hit_at = min(@first_hit_at, other.first_hit_at)
}

// This is false if nobody reads the set, or if it's overfilled before its first hit.
pub inline fn Onset.may_hit(self) -> Bool {
  // `fill_set` stops at one way beyond the largest cache. The second way is far more than its
  // rounding can come to, which is half a part for each task.
  overfilled = (max_ways + 2) << tick_bits
  @misses > 0 and i128(@misses) * @first_hit_at < overfilled
}

// A task's progress in filling a set that starts empty. It has had `ways` whole ways since
// `since`, and is taking the next at the rate of its misses. `sharer` is its place in its class,
// and `curve` is its misses in this set.
pub type Filler {
  sharer: Size,
  curve: read Curve,
  ways: Int = 0,
  since: Int = 0,
  misses: Int,
  next_way_at: Int,
}

pub inline fn Filler.new(sharer: Size, curve: Curve) -> Filler {
  Filler { sharer, curve, misses: curve[0], next_way_at: ticks_per_way(curve[0]) }
}

// Returns the misses that this way avoids.
inline fn Filler.complete_way(edit self) -> Int {
  @ways += 1
  @since = @next_way_at
  @misses = @curve[@ways]
  @next_way_at += ticks_per_way(@misses)
  @curve[@ways - 1] - @misses
}

inline fn Filler.parts_at(self, now: Int) -> Int {
  ticks_per_part = 1 << (tick_bits - way_bits)
  @ways * parts_per_way + ((now - @since) * @misses + ticks_per_part / 2) / ticks_per_part
}

// Sharers don't get the ways that they'd use best. Each takes room as fast as it misses, so a
// stream takes the most. This follows an empty set as it fills. When a task completes a way, the
// accesses that needed that way would hit in a class that's as large as everything read so far.
// `on_hits` gets that sharer, the size in parts of a way, and the misses that are avoided.
pub fn fill_set(edit fillers: [Filler], on_hits: fn(Size, Int, Int)) {
  // Once no more misses can be avoided, the rest of the filling changes nothing.
  var avoidable = fillers.sum(filler => filler.misses - filler.curve[max_ways])
  for _ in 0..max_ways {
    if avoidable == 0 { return }
    next = fillers.find_min_by(filler => filler.next_way_at) else return
    if fillers[next].misses == 0 { return }

    now = fillers[next].next_way_at
    avoided = fillers[next].complete_way()
    if avoided == 0 { continue }
    avoidable -= avoided
    parts_needed = fillers.sum(filler => filler.parts_at(now))
    if parts_needed >= (max_ways + 1) * parts_per_way { return }
    on_hits(fillers[next].sharer, parts_needed, avoided)
  }
}
