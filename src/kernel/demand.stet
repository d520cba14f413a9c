// What tasks need of the cache, alone and when they share a class.
import ./curve { Curve, curve_of, zero_curve }
import ./terms { TaskId }
import ./ways { max_ways }

// The cycles that a miss takes beyond a hit.
pub type Penalty = Int where 0 <= it <= 10_000

pub data Demand { misses: Curve = zero_curve, penalty: Penalty }

// The latest epoch counts for half, the one before it for a quarter, and so on.
pub fn Demand.learn(edit self, latest: Curve) {
  @misses = curve_of(ways => (@misses[ways] + latest[ways]) / 2)
}

// A task's progress in filling a class that starts empty.
data Filler { task: TaskId, ways: Int, next_way_at: Int }

// Predicts the cycles that tasks would lose to misses, in a shared class of each size.
//
// Sharers don't get the ways that they'd use best. Each takes room as fast as it misses, so a
// stream takes the most. This follows an empty class as it fills, and notes the stalls after each
// way.
pub fn shared_stalls(tasks: [TaskId], demands: [Demand]) -> Curve {
  var fillers = tasks.map(task => {
    Filler { task, ways: 0, next_way_at: time_to_fill_a_way(demands[task].misses[0]) }
  })

  var stalls = zero_curve
  stalls[0] = tasks.sum(task => demands[task].misses[0] * demands[task].penalty)
  for ways in 1..=max_ways {
    edit filler = fillers[fillers.find_min_by(each => each.next_way_at) else panic("no tasks")]
    demand = demands[filler.task]
    avoided = demand.misses[filler.ways] - demand.misses[filler.ways + 1]
    stalls[ways] = stalls[ways - 1] - avoided * demand.penalty
    filler.ways += 1
    filler.next_way_at += time_to_fill_a_way(demand.misses[filler.ways])
  }

  stalls
}

// The unit is arbitrary, since these times are only compared with each other.
fn time_to_fill_a_way(misses: Int) -> Int { (1 << 48) / (misses + 1) }
