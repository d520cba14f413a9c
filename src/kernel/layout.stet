// Turns a grouping into a division: sizes the classes, and places them so that few ways move.
part proofs/layout

import ./division { Division }
import ./grouping { Group, fewest_ways, floor_of, is_grouping, times_in }
import ./lookahead { Run, best_sizes, cycles_of, score_limit }
import ./order { Parted, best_order }
import ./tariff { Tariff }
import ./terms { Terms }
import ./ways { Mask }

pub fn lay_out(terms: Terms, groups: [Group], current: Division?, tariff: Tariff) -> Division {
  proved require is_grouping(terms, groups)
  proved require if current is some(now) { now.terms == terms }
  claim result.terms == terms

  // Division.of never refuses what's proposed here.
  claim never panics
  claim terminates

  var runs = runs_of(terms, groups, current)
  spec in_group_order = runs
  if current is some(now) {
    runs.sort_by(run => now.class_of[groups[run.group].tasks[0]])
    runs = best_order(runs, parted_pairs(groups, now), terms.ways, tariff)
  }

  proof reordered(terms, groups, in_group_order, runs)
  place(terms, groups, runs, tariff)
}

// Returns cycles that no layout of these groups can take fewer than, in losses over the horizon and
// in refills. It's far quicker than laying them out.
pub fn fewest_cycles(groups: [Group], current: Division, tariff: Tariff) -> i128 {
  proved require is_grouping(current.terms, groups)

  ways = current.terms.ways
  cycles_of(score_limit(runs_of(current.terms, groups, current), ways, tariff), ways, tariff)
}

fn runs_of(terms: Terms, groups: [Group], current: Division?) -> List<Run> {
  proved require is_grouping(terms, groups)
  proved require if current is some(now) { now.terms == terms }
  claim result.size == groups.size > 0 and result.sum(run => run.floor) <= terms.ways
  claim every i, run in result {
    run.group == i and run.floor == fewest_ways(terms, groups[i].tasks)
  }

  claim never panics

  held = if current is some(now) { held_masks(groups, now) } else { groups.map(_ => Mask(0)) }
  var runs = List<Run>()
  for i, group in groups {
    runs.push(Run { group: i, floor: floor_of(terms, group), held: held[i], losses: group.losses })
  }

  prove times_in(groups, 0) == 1 and groups.size >= 1
  prove every i, run in runs { run.floor == fewest_ways(terms, groups[i].tasks) }

  // So the floors fit in the cache, as the groups' minimums do.
  prove runs.sum(run => run.floor) == groups.sum(group => fewest_ways(terms, group.tasks))
  runs
}

// Says whether each group has just one of the runs, of at least its minimum, and they fit in the
// cache.
spec fn suits(terms: Terms, groups: [Group], runs: [Run]) -> Bool {
  runs.size == groups.size
    and runs.sum(run => run.floor) <= terms.ways
    and every run in runs {
      run.group < groups.size and run.floor >= fewest_ways(terms, groups[run.group].tasks)
    }
    and every group in 0..groups.size { runs_for(runs, group) == 1 }
}

spec fn runs_for(runs: [Run], group: Int) -> Int { runs.count(run => run.group == group) }

// Gives each group's tasks the class of its run.
fn place(terms: Terms, groups: [Group], runs: [Run], tariff: Tariff) -> Division {
  proved require is_grouping(terms, groups) and suits(terms, groups, runs)
  claim result.terms == terms
  claim never panics

  var class_of: List<Size> = List.filled(terms.task_count(), runs.size)
  for class, run in runs {
    spec before = class_of
    tasks = groups[run.group].tasks
    for at, task in tasks {
      invariant every each, own in class_of {
        own == if tasks[..at].has(each) { class } else { before[each] }
      }

      class_of[task] = class
    }

    prove every own in 0..class {
      every task in groups[runs[own].group].tasks { not tasks.has(task) }
    } by {
      apart(terms, groups, runs, own, class)
    }
  }

  proof is_sound(terms, groups, runs, class_of)
  Division.of(terms, best_sizes(runs, terms.ways, tariff), class_of)
    else panic("the policy proposed a division that breaks a rule")
}

fn held_masks(groups: [Group], current: Division) -> List<Mask> {
  proved require is_grouping(current.terms, groups)
  claim result.size == groups.size
  claim never panics

  prove every group in groups { group.tasks[0] < current.class_of.size }
  members = current.members()
  groups.map(group => {
    class = current.class_of[group.tasks[0]]
    if members[class] == group.tasks { current.masks[class] } else { 0 }
  })
}

fn parted_pairs(groups: [Group], current: Division) -> List<Parted> {
  proved require is_grouping(current.terms, groups)
  claim never panics

  var pairs = List<Parted>()
  for first, group in groups {
    leader = group.tasks[0]
    for second, other in groups {
      was_with = other.tasks.any(task => current.class_of[task] == current.class_of[leader])
      if was_with and leader < other.tasks[0] { pairs.push(Parted { first, second }) }
    }
  }

  pairs
}
