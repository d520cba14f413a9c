// Looks for an order of the runs in which their best sizes gain more. It may miss the best one.
import ./lookahead { Run, max_score, score_limit, score_of_order }
import ./tariff { Tariff, free_refills }
import ./ways { WayCount, max_ways }

// Two groups that one of the present classes is parted between. `first` has the task that's listed
// before all the others of both.
pub data Parted { first: Size, second: Size }

// Two runs may both have to be put elsewhere before a change pays, and then neither step gains by
// itself. But each moves fewer ways for the greatest saving, so that search is tried as well.
pub fn best_order(
  runs: [Run],
  parted: [Parted],
  cache_ways: WayCount,
  tariff: Tariff,
) -> List<Run> {
  proved require not runs.is_empty() and runs.sum(run => run.floor) <= cache_ways
  claim is_permutation(result, runs)
  claim score_of_order(result, cache_ways, tariff) >= score_of_order(runs, cache_ways, tariff)
  claim never panics

  for_gain = improved(runs, parted, cache_ways, tariff)
  for_saving = improved(runs, parted, cache_ways, free_refills)
  if score_of_order(for_saving, cache_ways, tariff) > score_of_order(for_gain, cache_ways, tariff) {
    improved(for_saving, parted, cache_ways, tariff)
  } else {
    for_gain
  }
}

// Puts one run after another elsewhere, for as long as that scores better.
fn improved(runs: [Run], parted: [Parted], cache_ways: WayCount, tariff: Tariff) -> List<Run> {
  proved require not runs.is_empty() and runs.sum(run => run.floor) <= cache_ways
  claim is_permutation(result, runs)
  claim score_of_order(result, cache_ways, tariff) >= score_of_order(runs, cache_ways, tariff)
  claim never panics

  var order = copy runs
  break_ties(edit order, parted, cache_ways, tariff)
  while better_order(order, cache_ways, tariff) is some(better) {
    // Each round scores more, and no score is above the limit, so the search ends.
    decreases max_score - score_of_order(order, cache_ways, tariff)

    order = better
    break_ties(edit order, parted, cache_ways, tariff)
  }

  order
}

// Where a class parts and the order makes no difference, the task that's listed first gets the
// lower ways.
fn break_ties(edit runs: List<Run>, parted: [Parted], cache_ways: WayCount, tariff: Tariff) {
  proved require not runs.is_empty() and runs.sum(run => run.floor) <= cache_ways
  claim is_permutation(runs, old runs)
  claim score_of_order(runs, cache_ways, tariff) == score_of_order(old runs, cache_ways, tariff)
  claim never panics

  // One swap can allow another. Each leaves fewer pairs out of order, so these rounds are enough.
  for _ in 0..max_ways * max_ways {
    runs = tied_swap(runs, parted, cache_ways, tariff) else return
  }
}

// Swaps a parted pair that's out of order, if there's one for which that scores the same.
fn tied_swap(runs: [Run], parted: [Parted], cache_ways: WayCount, tariff: Tariff) -> List<Run>? {
  proved require not runs.is_empty() and runs.sum(run => run.floor) <= cache_ways
  claim if result is some(order) {
    is_permutation(order, runs)
      and score_of_order(order, cache_ways, tariff) == score_of_order(runs, cache_ways, tariff)
  }

  claim never panics

  for pair in parted {
    high = runs.find_where(run => run.group == pair.first) else continue
    low = runs[..high].find_where(run => run.group == pair.second) else continue
    var order = copy runs
    order.swap(low, high)
    if score_of_order(order, cache_ways, tariff) == score_of_order(runs, cache_ways, tariff) {
      return order
    }
  }

  none
}

// When one run has to grow at the expense of a distant one, all those in between are shifted.
// Taking one run out and putting it elsewhere can be cheaper. Returns the best such order, if any
// is.
fn better_order(runs: [Run], cache_ways: WayCount, tariff: Tariff) -> List<Run>? {
  proved require not runs.is_empty() and runs.sum(run => run.floor) <= cache_ways
  claim if result is some(order) { is_permutation(order, runs) }
  claim if result is some(order) {
    score_of_order(order, cache_ways, tariff) > score_of_order(runs, cache_ways, tariff)
  }

  claim never panics

  var best: List<Run>? = none, best_score = score_of_order(runs, cache_ways, tariff)
  if best_score == score_limit(runs, cache_ways, tariff) { return none }
  for from in 0..runs.size {
    var order = copy runs
    order.insert(0, order.remove(from))
    for to in 0..runs.size {
      invariant is_permutation(order, runs)
      invariant if best is some(found) { is_permutation(found, runs) }

      if to > 0 { order.swap(to - 1, to) }
      score = score_of_order(order, cache_ways, tariff)
      if score > best_score { (best, best_score) = (order, score) }
    }
  }

  best
}
