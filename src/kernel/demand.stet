// What tasks need of the cache, alone and when they share a class.
import ./curve { Curve, curve_of, zero_curve }
import ./monitor { Sample }
import ./terms { TaskId }
import ./ways { max_ways }

// The cycles that a miss takes beyond a hit.
pub type Penalty = Int where 0 <= it <= 10_000

// Misses are counted in fractions, or averaging would round a quiet set's few down to none.
const parts_per_miss = 256

// A task's recent misses in an epoch. Each sampled set stands for its share of the whole cache.
pub type Demand { penalty: Penalty, by_set: List<Curve> = [], total: Curve = zero_curve }

pub fn Demand.new(penalty: Penalty) -> Demand { Demand { penalty } }

// The latest epoch counts for half, the one before it for a quarter, and so on.
pub fn Demand.learn(edit self, latest: Sample) {
  weight = if latest.seen == 0 { 0 } else { latest.accesses * parts_per_miss / latest.seen }
  @by_set.grow_to(latest.misses_by_set.size, zero_curve)
  for set, edit curve in @by_set {
    for ways in 0..=max_ways {
      curve[ways] = (curve[ways] + latest.misses_by_set[set][ways] * weight) / 2
    }
  }

  @total = curve_of(ways => @by_set.sum(curve => curve[ways]))
}

// Predicts the cycles that tasks would lose to misses, in a shared class of each size. Each set is
// predicted by itself, since tasks whose data is in different sets don't compete.
pub fn shared_stalls(tasks: [TaskId], demands: [Demand]) -> Curve {
  var stalls = zero_curve
  for set in 0..demands[tasks[0]].by_set.size {
    add_stalls(edit stalls, tasks, demands, (task, ways) => demands[task].by_set[set][ways])
  }

  curve_of(ways => stalls[ways] / parts_per_miss)
}

// A quicker prediction, for comparing many possible groups. It supposes that every task uses every
// set alike, so it takes even the smallest to need a whole way.
pub fn rough_shared_stalls(tasks: [TaskId], demands: [Demand]) -> Curve {
  var stalls = zero_curve
  add_stalls(edit stalls, tasks, demands, (task, ways) => demands[task].total[ways])
  curve_of(ways => stalls[ways] / parts_per_miss)
}

// While a class fills, ways are counted in fractions too.
const way_bits = 16
const parts_per_way = 1 << way_bits

// At one part of a miss in each epoch, a way takes 2^56 ticks to fill. Only ratios of times matter.
const tick_bits = 56

// A task's progress in filling a class that starts empty. It has had `ways` whole ways since
// `since`, and is taking the next at the rate of its misses.
data Filler { task: TaskId, ways: Int, since: Int, misses: Int }

inline fn Filler.next_way_at(self) -> Int { @since + (1 << tick_bits) / max(@misses, 1) }

inline fn Filler.parts_at(self, now: Int) -> Int {
  ticks_per_part = 1 << (tick_bits - way_bits)
  @ways * parts_per_way + ((now - @since) * @misses + ticks_per_part / 2) / ticks_per_part
}

// Sharers don't get the ways that they'd use best. Each takes room as fast as it misses, so a
// stream takes the most. This follows an empty class as it fills. When a task completes a way, the
// accesses that needed that way would hit in a class that's as large as everything read so far.
fn add_stalls(
  edit stalls: Curve,
  tasks: [TaskId],
  demands: [Demand],
  misses: fn(TaskId, Int) -> Int,
) {
  var fillers = tasks.map(task => Filler { task, ways: 0, since: 0, misses: misses(task, 0) })
  var saved_by_way = zero_curve
  for _ in 0..max_ways {
    next = fillers.find_min_by(filler => filler.next_way_at()) else panic("no tasks")
    filler = fillers[next]
    (now, ways) = (filler.next_way_at(), filler.ways + 1)
    fillers[next] = Filler { ..filler, ways, since: now, misses: misses(filler.task, ways) }
    saved = (filler.misses - fillers[next].misses) * demands[filler.task].penalty
    if saved != 0 {
      credit(edit saved_by_way, fillers.sum(each => each.parts_at(now)), saved)
    }
  }

  var remaining = tasks.sum(task => misses(task, 0) * demands[task].penalty)
  for ways in 0..=max_ways {
    remaining -= saved_by_way[ways]
    stalls[ways] += remaining
  }
}

// If accesses need 3.25 ways on average, three quarters of them hit in 3 and the rest in 4. Those
// that need more than any cache has are never saved.
fn credit(edit saved_by_way: Curve, parts_needed: Int, saved: Int) {
  (ways, fraction) = (parts_needed / parts_per_way, parts_needed % parts_per_way)
  later = Int(i128(saved) * fraction / parts_per_way)
  if ways <= max_ways { saved_by_way[ways] += saved - later }
  if ways < max_ways { saved_by_way[ways + 1] += later }
}
