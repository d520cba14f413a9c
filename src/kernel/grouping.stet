// Decides which tasks share a class, when there aren't enough classes to go around.
import ./curve { Curve }
import ./demand { Demand, rough_shared_stalls, shared_stalls }
import ./terms { TaskId, Terms }

// Tasks that would share a class, in ascending order, and the cycles that they'd lose to misses.
pub data Group { tasks: List<TaskId>, stalls: Curve }

pub fn Group.new(take tasks: List<TaskId>, demands: [Demand]) -> Group {
  stalls = shared_stalls(tasks, demands)
  Group { tasks, stalls }
}

// A group that's still being formed. Very many are tried, so their stalls are predicted roughly.
data Cluster { tasks: List<TaskId>, stalls: Curve }

fn Cluster.new(take tasks: List<TaskId>, demands: [Demand]) -> Cluster {
  stalls = rough_shared_stalls(tasks, demands)
  Cluster { tasks, stalls }
}

// Returns the groupings that are worth trying, starting with the one that has the most groups.
//
// If every task can have a class, there's just that one. Otherwise there's one for each number of
// groups that fits, since two streams in separate classes use up a way that one class wouldn't.
pub fn groupings(terms: Terms, demands: [Demand]) -> List<List<Group>> {
  var promised = List<Group>(), others = List<Cluster>(), has_run_out = false
  room = room_for_others(terms)
  for task, promise in terms.promises {
    if promise > 0 {
      promised.push(Group([task], demands))
    } else {
      others.push(Cluster([task], demands))
    }

    // Merging as tasks arrive keeps the number of pairs small, however many tasks there are.
    if others.size > room {
      merge_best_pair(edit others, terms, demands)
      has_run_out = true
    }
  }

  var found = List<List<Group>>()
  loop {
    found.push(promised + others.map(cluster => Group(cluster.tasks, demands)))
    if not has_run_out or others.size == 1 { return found }
    merge_best_pair(edit others, terms, demands)
  }
}

// Returns how many classes the tasks with no promise can have. Each needs a way, too.
fn room_for_others(terms: Terms) -> Int {
  classes = terms.classes - terms.promises.count(promise => promise > 0)
  min(classes, terms.ways - terms.promises.sum())
}

data Merger { first: Size, second: Size, merged: Cluster, harm: Int }

// Merges the two groups that would harm each other least. A tie goes to the smaller result.
fn merge_best_pair(edit groups: List<Cluster>, terms: Terms, demands: [Demand]) {
  var mergers = List<Merger>()
  for second in 1..groups.size {
    for first in 0..second {
      merged = Cluster((groups[first].tasks + groups[second].tasks).sorted(), demands)
      harm = harm_of_sharing(groups[first].stalls, groups[second].stalls, merged.stalls, terms.ways)
      mergers.push(Merger { first, second, merged, harm })
    }
  }

  best = mergers.min_by(merger => (merger.harm, merger.merged.tasks.size))
    else panic("fewer than two groups")
  groups[best.first] = best.merged
  _ = groups.remove(best.second)
}

// Returns how much more two groups would stall by sharing some ways than by dividing them as well
// as possible. It isn't known yet how many they'll get, so this adds up every size.
fn harm_of_sharing(first: Curve, second: Curve, merged: Curve, cache_ways: Int) -> Int {
  var harm = 0
  for ways in 1..=cache_ways {
    var divided = first[0] + second[ways]
    for share in 1..=ways { divided = min(divided, first[share] + second[ways - share]) }
    harm += merged[ways] - divided
  }

  harm
}
