// Typical samples and demands, for the kernel's tests, and what a sample should say.
import /src/geometry { Line }
import ./curve { Curve, curve_of }
import ./demand { Demand, Penalty }
import ./grouping { Group }
import ./monitor { Sample }
import ./target { Target }
import ./ways { WayCount }

// A sample in which each miss stands for just itself.
pub fn exact_sample(misses_by_set: [Curve]) -> Sample {
  Sample { misses_by_set: copy misses_by_set, seen: 1, accesses: 1 }
}

// The first epoch counts for half, so it's given twice the weight.
pub fn demand_of(misses_by_set: [Curve], penalty: Penalty = 1, target: Target? = none) -> Demand {
  var demand = Demand(penalty, target)
  demand.learn(Sample { ..exact_sample(misses_by_set), accesses: 2 })
  demand
}

// A sample of every access, which all miss if there's no cache.
pub fn full_sample(misses: Curve) -> Sample {
  Sample { misses_by_set: [misses], seen: misses[0], accesses: misses[0] }
}

// A task with a target, whose prediction is just these misses.
pub fn targeted(misses: Curve, target: Target, penalty: Penalty = 1) -> Demand {
  var demand = Demand(penalty, target)
  demand.learn(full_sample(curve_of(ways => 2 * misses[ways])))
  demand
}

pub fn flat(misses: Int) -> Curve { curve_of(_ => misses) }

// A loop always misses, until it has enough ways.
pub fn cliff(misses: Int, fits_in: Int) -> Curve {
  curve_of(ways => if ways < fits_in { misses } else { 0 })
}

pub fn streaming(misses: Int) -> Demand { demand_of([flat(misses)]) }

pub fn looping(misses: Int, fits_in: Int) -> Demand { demand_of([cliff(misses, fits_in)]) }

// Returns every list of `count` sizes that add up to `ways`.
pub fn all_sizes(count: Int, ways: Int) -> List<List<WayCount>> {
  if count == 1 { return [[ways]] }
  var found = List<List<WayCount>>()
  for size in 1..=ways - count + 1 {
    for rest in all_sizes(count - 1, ways - size) { found.push(rest + [size]) }
  }

  found
}

// Returns each task's class, if the groups are laid out in this order.
pub fn classes_of(order: [Group]) -> List<Size> {
  List.filled_by(order.sum(group => group.tasks.size), task => {
    order.find_where(group => group.tasks.has(task)) else panic("no group")
  })
}

// Runs the lines through a plain cache that the task has to itself.
pub fn misses_alone(lines: [Line], set_count: Int, ways: Int) -> Int {
  var sets = List.filled(set_count, List<Line>()), misses = 0
  for line in lines {
    edit set = sets[Int(line % u64(set_count))]
    if not set.has(line) { misses += 1 }
    set.retain(other => other != line)
    set.push(line)
    if set.size > ways { _ = set.remove(0) }
  }

  misses
}
