// Turns a grouping into a division: sizes the classes, and places them so that few ways move.
import ./division { Division }
import ./grouping { Group }
import ./lookahead { Bidder, divide_ways }
import ./terms { Terms }
import ./ways { Mask, WayCount, run_of_ways }

// The run that a group is to get. `held` is the mask of the class that has exactly the same tasks
// now, or 0 if there's none. Those are the only ways that it could keep without a refill.
data Run { group: Size, ways: WayCount, held: Mask }

pub fn lay_out(terms: Terms, groups: [Group], current: Division?) -> Division {
  claim result.terms == terms

  held = if current is some(now) { held_masks(groups, now) } else { groups.map(_ => Mask(0)) }
  bidders = List.filled_by(groups.size, i => {
    floor = max(groups[i].tasks.sum(task => terms.promises[task]), 1)
    Bidder { stalls: groups[i].stalls, floor, held: held[i].count_ones() }
  })

  sizes = divide_ways(bidders, terms.ways)
  var runs = List.filled_by(groups.size, i => Run { group: i, ways: sizes[i], held: held[i] })
  if current is some(now) {
    runs.sort_by(run => now.class_of[groups[run.group].tasks[0]])
    while better_order(runs) is some(better) { runs = better }
  }

  // A task that no group has would be left with a class that doesn't exist, and so be refused.
  var class_of: List<Size> = List.filled(terms.task_count(), runs.size)
  for class, run in runs {
    for task in groups[run.group].tasks { class_of[task] = class }
  }

  Division.of(terms, runs.map(run => run.ways), class_of)
    else panic("the policy proposed a division that breaks a rule")
}

fn held_masks(groups: [Group], current: Division) -> List<Mask> {
  members = current.members()
  groups.map(group => {
    class = current.class_of[group.tasks[0]]
    if members[class] == group.tasks { current.masks[class] } else { 0 }
  })
}

// When one run grows at the expense of a distant one, all those in between are shifted. Taking one
// run out and putting it elsewhere can be cheaper. Returns the best such order, if any is.
fn better_order(runs: [Run]) -> List<Run>? {
  var best: List<Run>? = none, most_kept = kept_ways(runs)
  for from in 0..runs.size {
    var order = copy runs
    order.insert(0, order.remove(from))
    for to in 0..runs.size {
      if to > 0 { order.swap(to - 1, to) }
      kept = kept_ways(order)
      if kept > most_kept { (best, most_kept) = (order, kept) }
    }
  }

  best
}

fn kept_ways(runs: [Run]) -> Int {
  var first = 0, kept = 0
  for run in runs {
    kept += (run_of_ways(first, run.ways) & run.held).count_ones()
    first += run.ways
  }

  kept
}
