// What tasks need of the cache, alone and when they share a class.
import ./curve { Curve, curve_of, zero_curve }
import ./monitor { Sample }
import ./terms { TaskId }
import ./ways { max_ways }

// The cycles that a miss takes beyond a hit.
pub type Penalty = Int where 0 <= it <= 10_000

// Misses are counted in fractions, or averaging would round a quiet set's few down to none.
const parts_per_miss = 256

// A task's recent misses in an epoch. Each sampled set stands for its share of the whole cache.
pub type Demand { penalty: Penalty, by_set: List<Curve> = [], total: Curve = zero_curve }

pub fn Demand.new(penalty: Penalty) -> Demand { Demand { penalty } }

// The latest epoch counts for half, the one before it for a quarter, and so on.
pub fn Demand.learn(edit self, latest: Sample) {
  weight = if latest.seen == 0 { 0 } else { latest.accesses * parts_per_miss / latest.seen }
  @by_set.grow_to(latest.misses_by_set.size, zero_curve)
  for set, edit curve in @by_set {
    for ways in 0..=max_ways {
      curve[ways] = (curve[ways] + latest.misses_by_set[set][ways] * weight) / 2
    }
  }

  @total = curve_of(ways => @by_set.sum(curve => curve[ways]))
}

// Predicts the cycles that tasks would lose to misses, in a shared class of each size. Each set is
// predicted by itself, since tasks whose data is in different sets don't compete.
pub fn shared_stalls(tasks: [TaskId], demands: [Demand]) -> Curve {
  var stalls = zero_curve
  for set in 0..demands[tasks[0]].by_set.size {
    add_stalls(edit stalls, tasks, demands, (task, ways) => demands[task].by_set[set][ways])
  }

  curve_of(ways => stalls[ways] / parts_per_miss)
}

// A quicker prediction, for comparing many possible groups. It supposes that every task uses every
// set alike, so it takes even the smallest to need a whole way.
pub fn rough_shared_stalls(tasks: [TaskId], demands: [Demand]) -> Curve {
  var stalls = zero_curve
  add_stalls(edit stalls, tasks, demands, (task, ways) => demands[task].total[ways])
  curve_of(ways => stalls[ways] / parts_per_miss)
}

// A task's progress in filling a class that starts empty.
data Filler { task: TaskId, ways: Int, next_way_at: Int }

// Sharers don't get the ways that they'd use best. Each takes room as fast as it misses, so a
// stream takes the most. This follows an empty class as it fills, and adds the stalls that remain
// after each way.
fn add_stalls(
  edit stalls: Curve,
  tasks: [TaskId],
  demands: [Demand],
  misses: fn(TaskId, Int) -> Int,
) {
  var fillers = tasks.map(task => {
    Filler { task, ways: 0, next_way_at: time_to_fill_a_way(misses(task, 0)) }
  })

  var remaining = tasks.sum(task => misses(task, 0) * demands[task].penalty)
  stalls[0] += remaining
  for ways in 1..=max_ways {
    edit filler = fillers[fillers.find_min_by(each => each.next_way_at) else panic("no tasks")]
    (before, after) = (misses(filler.task, filler.ways), misses(filler.task, filler.ways + 1))
    remaining -= (before - after) * demands[filler.task].penalty
    stalls[ways] += remaining
    filler.ways += 1
    filler.next_way_at += time_to_fill_a_way(after)
  }
}

// The unit is arbitrary, since these times are only compared with each other.
fn time_to_fill_a_way(misses: Int) -> Int { (1 << 56) / (misses + 1) }
