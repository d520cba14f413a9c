// Curves: how a count changes with the number of ways.
import ./ways { max_ways }

// Item n is the count for one epoch in n ways, so item 0 is the count with no cache at all. Beyond
// the size of the cache, the curve is flat.
pub type Curve = [Int; max_ways + 1]

pub const zero_curve: Curve = [0; max_ways + 1]

pub inline fn curve_of(count_at: fn(Int) -> Int) -> Curve {
  var curve = zero_curve
  for ways in 0..=max_ways { curve[ways] = count_at(ways) }
  curve
}

// Cycles that are lost in an epoch, in stalls or fines. With the most tasks, at the greatest
// penalty and fine, they can reach just over 10^19, which is too many for an Int.
pub type Loss = u64
pub type LossCurve = [Loss; max_ways + 1]

// More ways never cause more misses, since a larger set holds all that a smaller one would.
pub fn never_rises(curve: Curve) -> Bool {
  every ways in 0..max_ways { curve[ways + 1] <= curve[ways] }
}
