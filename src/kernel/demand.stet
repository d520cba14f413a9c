// What one task needs of the cache: its samples, averaged over the recent epochs.
import ./curve { Curve, never_rises, zero_curve }
import ./filling { Onset }
import ./monitor { Sample }
import ./target { Target, Work }
import ./ways { max_ways }

pub const max_penalty = 10_000

// The cycles that a miss takes beyond a hit.
pub type Penalty = Int where 0 <= it <= max_penalty

// Misses are counted in fractions, or averaging would round a quiet set's few down to none.
pub const parts_per_miss = 256

// A task's recent misses in an epoch. Each sampled set stands for its share of the whole cache.
// Its accesses are counted in the same fractions.
pub type Demand {
  pub readonly penalty: Penalty,
  pub readonly target: Target?,
  pub readonly accesses: Int = 0,
  pub readonly by_set: List<Curve> = [],

  // These two sum up `by_set`, since a decision may read them millions of times.
  misses: Curve = zero_curve,
  pub readonly onsets: List<Onset> = [],
}

pub fn Demand.new(penalty: Penalty, target: Target? = none) -> Demand { Demand { penalty, target } }

// The latest epoch counts for half, the one before it for a quarter, and so on.
pub fn Demand.learn(edit self, latest: Sample) {
  require latest.misses_by_set.all(misses => never_rises(misses))

  @accesses = (@accesses + latest.accesses * parts_per_miss) / 2
  weight = if latest.seen == 0 { 0 } else { latest.accesses * parts_per_miss / latest.seen }
  @by_set.grow_to(latest.misses_by_set.size, zero_curve)
  @misses = zero_curve
  @onsets.clear()
  for set, edit curve in @by_set {
    for ways in 0..=max_ways {
      curve[ways] = (curve[ways] + latest.misses_by_set[set][ways] * weight) / 2
      @misses[ways] += curve[ways]
    }

    @onsets.push(Onset(curve))
  }
}

// Returns the task's stalls in a class of its own, in fractions of a cycle.
pub fn Demand.stall_parts(self, ways: Int) -> Int { @misses[ways] * @penalty }

// These two return the whole cycles of an epoch that the task would lose to misses in a class of
// its own, and that its accesses would take if they all hit.
pub inline fn Demand.stalls_alone(self, ways: Int) -> Int { @stall_parts(ways) / parts_per_miss }
pub inline fn Demand.work(self, per_access: Work) -> Int { @accesses * per_access / parts_per_miss }
