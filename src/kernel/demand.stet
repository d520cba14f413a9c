// What tasks need of the cache, alone and when they share a class.
import ./curve { Curve, curve_of, never_rises, zero_curve }
import ./monitor { Sample }
import ./target { Target, Work }
import ./terms { TaskId }
import ./ways { max_ways }

// The cycles that a miss takes beyond a hit.
pub type Penalty = Int where 0 <= it <= 10_000

// Misses are counted in fractions, or averaging would round a quiet set's few down to none.
const parts_per_miss = 256

// A task's recent misses in an epoch. Each sampled set stands for its share of the whole cache.
// Its accesses are counted in the same fractions.
pub type Demand {
  pub readonly penalty: Penalty,
  pub readonly target: Target?,
  pub readonly accesses: Int = 0,
  pub readonly by_set: List<Curve> = [],

  // These two sum up `by_set`, since a decision may read them millions of times.
  misses: Curve = zero_curve,
  onsets: List<Onset> = [],
}

pub fn Demand.new(penalty: Penalty, target: Target? = none) -> Demand { Demand { penalty, target } }

// The latest epoch counts for half, the one before it for a quarter, and so on.
pub fn Demand.learn(edit self, latest: Sample) {
  require latest.misses_by_set.all(misses => never_rises(misses))

  @accesses = (@accesses + latest.accesses * parts_per_miss) / 2
  weight = if latest.seen == 0 { 0 } else { latest.accesses * parts_per_miss / latest.seen }
  @by_set.grow_to(latest.misses_by_set.size, zero_curve)
  @misses = zero_curve
  @onsets.clear()
  for set, edit curve in @by_set {
    for ways in 0..=max_ways {
      curve[ways] = (curve[ways] + latest.misses_by_set[set][ways] * weight) / 2
      @misses[ways] += curve[ways]
    }

    @onsets.push(Onset(curve))
  }
}

// Returns the task's stalls in a class of its own, in fractions of a cycle.
fn Demand.stall_parts(self, ways: Int) -> Int { @misses[ways] * @penalty }

// These two return the whole cycles of an epoch that the task would lose to misses in a class of
// its own, and that its accesses would take if they all hit.
pub inline fn Demand.stalls_alone(self, ways: Int) -> Int { @stall_parts(ways) / parts_per_miss }
pub inline fn Demand.work(self, per_access: Work) -> Int { @accesses * per_access / parts_per_miss }

// Returns the stalls of each of these tasks, in a class of each size that they share. Each task's
// are rounded by themselves, so they don't depend on its partners unless its misses do.
pub fn own_stalls(tasks: [TaskId], demands: [Demand]) -> List<Curve> {
  stalls_after_hits(tasks, demands, sets_with_hits(tasks, demands))
}

// Each set is predicted by itself, since tasks whose data is in different sets don't compete. Only
// `sets` can have any hits.
pub fn stalls_after_hits(tasks: [TaskId], demands: [Demand], sets: [Size]) -> List<Curve> {
  // Until the end, each item of a curve but the first holds only the change from the one before.
  var stalls = List.filled(tasks.size, zero_curve)
  for sharer, task in tasks { stalls[sharer][0] = demands[task].stall_parts(0) }

  var fillers = List<Filler>()
  for set in sets {
    fillers.clear()
    for sharer, task in tasks {
      misses = demands[task].onsets[set].misses
      if misses > 0 {
        fillers.push(Filler(sharer, task, ways: 0, since: 0, misses: misses))
      }
    }

    fill_set(edit fillers, demands, set, (sharer, parts_needed, saved) => {
      credit(edit stalls[sharer], parts_needed, saved)
    })
  }

  for edit own in stalls { own = whole_cycles(own) }
  stalls
}

// Adds up the changes from each size to the next, and rounds down.
fn whole_cycles(changes: Curve) -> Curve {
  var parts = copy changes
  for ways in 1..=max_ways { parts[ways] += parts[ways - 1] }
  curve_of(ways => parts[ways] / parts_per_miss)
}

// While a set fills, ways are counted in fractions too.
const way_bits = 16
const parts_per_way = 1 << way_bits

// At one part of a miss in each epoch, a way takes 2^56 ticks to fill. Only ratios of times matter.
const tick_bits = 56

inline fn ticks_per_way(misses: Int) -> Int { (1 << tick_bits) / max(misses, 1) }

// How an empty set begins to fill: at the rate of these misses, until the tick of the first hit.
data Onset { misses: Int, first_hit_at: Int }

fn Onset.new(curve: Curve) -> Onset {
  misses = curve[0]
  ways = curve.find_where(fewer => fewer < misses)
    else return Onset { misses, first_hit_at: Int.max_value() }
  Onset { misses, first_hit_at: ways * ticks_per_way(misses) }
}

// Leaves out the sets that these tasks would overfill before any of them hit. A class of hundreds
// usually overfills them all, and this finds that out far sooner than filling them would.
pub fn sets_with_hits(tasks: [TaskId], demands: [Demand]) -> List<Size> {
  var together = copy demands[tasks[0]].onsets
  for task in tasks[1..] {
    onsets = demands[task].onsets
    for set, edit onset in together {
      onset.misses += onsets[set].misses
      onset.first_hit_at = min(onset.first_hit_at, onsets[set].first_hit_at)
    }
  }

  // `fill_set` stops at one way beyond the largest cache. The second way is far more than its
  // rounding can come to, which is half a part for each task.
  overfilled = (max_ways + 2) << tick_bits
  var sets = List<Size>()
  for set, onset in together {
    if onset.misses > 0 and i128(onset.misses) * onset.first_hit_at < overfilled { sets.push(set) }
  }

  sets
}

// A task's progress in filling a set that starts empty. It has had `ways` whole ways since
// `since`, and is taking the next at the rate of its misses. `sharer` is its place in its class.
data Filler { sharer: Size, task: TaskId, ways: Int, since: Int, misses: Int, next_way_at: Int }

inline fn Filler.new(sharer: Size, task: TaskId, ways: Int, since: Int, misses: Int) -> Filler {
  Filler { sharer, task, ways, since, misses, next_way_at: since + ticks_per_way(misses) }
}

inline fn Filler.parts_at(self, now: Int) -> Int {
  ticks_per_part = 1 << (tick_bits - way_bits)
  @ways * parts_per_way + ((now - @since) * @misses + ticks_per_part / 2) / ticks_per_part
}

// Sharers don't get the ways that they'd use best. Each takes room as fast as it misses, so a
// stream takes the most. This follows an empty set as it fills. When a task completes a way, the
// accesses that needed that way would hit in a class that's as large as everything read so far.
// `on_hits` gets that sharer, the size in parts of a way, and the stalls that the hits save.
fn fill_set(edit fillers: [Filler], demands: [Demand], set: Size, on_hits: fn(Size, Int, Int)) {
  // Once no more misses can be avoided, the rest of the filling changes nothing.
  var avoidable = fillers.sum(filler => filler.misses - demands[filler.task].by_set[set][max_ways])
  for _ in 0..max_ways {
    if avoidable == 0 { return }
    next = fillers.find_min_by(filler => filler.next_way_at) else return
    filler = fillers[next]
    if filler.misses == 0 { return }

    demand = demands[filler.task]
    (now, ways) = (filler.next_way_at, filler.ways + 1)
    fillers[next] = Filler(filler.sharer, filler.task, ways, now, demand.by_set[set][ways])
    avoided = filler.misses - fillers[next].misses
    if avoided == 0 { continue }
    avoidable -= avoided
    parts_needed = fillers.sum(each => each.parts_at(now))
    if parts_needed >= (max_ways + 1) * parts_per_way { return }
    on_hits(filler.sharer, parts_needed, avoided * demand.penalty)
  }
}

// If accesses need 3.25 ways on average, three quarters of them hit in 3 and the rest in 4.
fn credit(edit changes: Curve, parts_needed: Int, saved: Int) {
  (ways, fraction) = (parts_needed / parts_per_way, parts_needed % parts_per_way)
  later = Int((i128(saved) * fraction) >> way_bits)
  changes[ways] -= saved - later
  if ways < max_ways { changes[ways + 1] -= later }
}
