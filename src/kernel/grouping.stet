// Decides which tasks share a class, when there aren't enough classes to go around.
import ./curve { Curve }
import ./demand { Demand, shared_stalls }
import ./terms { TaskId, Terms }
import ./ways { WayCount }

// Tasks that would share a class, in ascending order, and the cycles that they'd lose to misses.
pub data Group { tasks: List<TaskId>, stalls: Curve }

pub fn Group.new(take tasks: List<TaskId>, demands: [Demand]) -> Group {
  stalls = shared_stalls(tasks, demands)
  Group { tasks, stalls }
}

// Returns the groupings that are worth trying, starting with the one that has the most groups.
//
// If every task can have a class, there's just that one. Otherwise there's one for each number of
// groups that fits, since two streams in separate classes use up a way that one class wouldn't.
pub fn groupings(terms: Terms, demands: [Demand]) -> List<List<Group>> {
  var promised = List<Group>(), others = List<Group>()
  for task, promise in terms.promises {
    edit kind = if promise > 0 { promised } else { others }
    kind.push(Group([task], demands))
  }

  room = room_for_others(terms)
  if others.size <= room { return [promised + others] }

  // Merging as the tasks are added keeps the number of pairs small, however many tasks there are.
  var pool = Pool { cache_ways: terms.ways }
  for group in take others {
    pool.add(group, demands)
    if pool.groups.size > room { pool.merge_best_pair(demands) }
  }

  var found = List<List<Group>>()
  loop {
    found.push(promised + pool.groups.sorted_by(group => group.tasks[0]))
    if pool.groups.size == 1 { return found }
    pool.merge_best_pair(demands)
  }
}

// Returns how many classes the tasks with no promise can have. Each needs a way, too.
fn room_for_others(terms: Terms) -> Int {
  classes = terms.classes - terms.promises.count(promise => promise > 0)
  min(classes, terms.ways - terms.promises.sum())
}

// Groups that may be merged, and what would come of merging each pair of them.
type Pool { cache_ways: WayCount, groups: List<Group> = [], mergers: List<Merger> = [] }

// Each of the two groups is known by its first task.
data Merger { pair: [TaskId; 2], merged: Group, harm: Int }

fn Pool.add(edit self, take group: Group, demands: [Demand]) {
  for other in @groups {
    merged = Group((other.tasks + group.tasks).sorted(), demands)
    harm = harm_of_sharing(other.stalls, group.stalls, merged.stalls, @cache_ways)
    @mergers.push(Merger { pair: [other.tasks[0], group.tasks[0]], merged, harm })
  }

  @groups.push(group)
}

// Merges the two groups that would harm each other least. A tie goes to the smaller result.
fn Pool.merge_best_pair(edit self, demands: [Demand]) {
  best = @mergers.min_by(merger => (merger.harm, merger.merged.tasks.size))
    else panic("fewer than two groups")
  @groups.retain(group => not best.pair.has(group.tasks[0]))
  @mergers.retain(merger => not merger.pair.any(task => best.pair.has(task)))
  @add(best.merged, demands)
}

// Returns how much more two groups would stall by sharing some ways than by dividing them as well
// as possible. It isn't known yet how many they'll get, so this adds up every size.
fn harm_of_sharing(first: Curve, second: Curve, merged: Curve, cache_ways: WayCount) -> Int {
  var harm = 0
  for ways in 1..=cache_ways {
    var divided = first[0] + second[ways]
    for share in 1..=ways { divided = min(divided, first[share] + second[ways - share]) }
    harm += merged[ways] - divided
  }

  harm
}
