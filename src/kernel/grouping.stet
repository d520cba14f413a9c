// Decides which tasks would share a class, for each number of classes.
part proofs/grouping

import parallel
import ./curve { LossCurve }
import ./demand { Demand }
import ./division { Division }
import ./prediction { forecast }
import ./terms { TaskId, Terms }
import ./ways { WayCount }

// Tasks that would share a class, in ascending order, and their stalls plus their fines.
pub data Group { tasks: List<TaskId>, losses: LossCurve } where not tasks.is_empty()

pub fn Group.new(take tasks: List<TaskId>, demands: [Demand]) -> Group {
  claim result.tasks == old tasks

  losses = forecast(tasks, demands)
  Group { tasks, losses }
}

// Says whether these groups can be laid out: each task is in just one, a promised task is alone,
// and there's a class for each group and enough ways for their minimums.
pub spec fn is_grouping(terms: Terms, groups: [Group]) -> Bool {
  every task in 0..terms.promises.size { times_in(groups, task) == 1 }
    and every group in groups { may_share(terms, group.tasks) }
    and groups.size <= terms.classes
    and groups.sum(group => fewest_ways(terms, group.tasks)) <= terms.ways
}

pub spec fn times_in(groups: [Group], task: Int) -> Int {
  groups.sum(group => group.tasks.count(each => each == task))
}

pub spec fn may_share(terms: Terms, tasks: [TaskId]) -> Bool {
  every task in tasks {
    task < terms.promises.size and (terms.promises[task] == 0 or tasks.size == 1)
  }
}

pub spec fn fewest_ways(terms: Terms, tasks: [TaskId]) -> Int {
  if tasks is [task] { max(terms.promises.get(task) else 0, 1) } else { 1 }
}

pub fn floor_of(terms: Terms, group: Group) -> WayCount {
  proved require may_share(terms, group.tasks)
  claim result == fewest_ways(terms, group.tasks)
  claim never panics

  max(group.tasks.sum(task => terms.promises[task]), 1)
}

// A group takes a class and a task, and one with no promise takes a way that isn't promised.
spec fn most_groups(terms: Terms) -> Int {
  by_ways = terms.promises.count(promise => promise > 0) + terms.ways - terms.promises.sum()
  min(min(terms.classes, terms.promises.size), by_ways)
}

// Each promised task is alone, and all the others are together.
spec fn fewest_groups(terms: Terms) -> Int {
  terms.promises.count(promise => promise > 0) + Int(terms.promises.has(0))
}

// Returns the groups that a division has now.
pub fn present_groups(division: Division, demands: [Demand]) -> List<Group> {
  claim result.map(group => group.tasks) == division.members()
  claim is_grouping(division.terms, result)

  members = division.members()
  groups = members.map(tasks => Group(tasks, demands))
  spec terms = division.terms
  prove groups.size == members.size
    and every class, group in groups { group.tasks == members[class] }
  prove every task in 0..terms.promises.size { times_in(groups, task) == 1 } by {
    only_in(groups, task, division.class_of[task])
  }

  prove every class, group in groups {
    every task in group.tasks {
      task < terms.promises.size and division.class_of[task] == class
    }
  }

  prove every group in groups { may_share(terms, group.tasks) }

  groups
}

// Returns the groupings that are worth trying, starting with the one that has the most groups.
//
// Sharing can pay even if every task could have a class. Two streams in separate classes use up a
// way that one class wouldn't, and two loops may fit together but not in whole ways each.
pub fn groupings(terms: Terms, demands: [Demand]) -> List<List<Group>> {
  claim not result.is_empty()
  claim every groups in result { is_grouping(terms, groups) }

  // There's one for every possible number of classes.
  claim every at, groups in result { groups.size == most_groups(terms) - at }
  claim result[result.size - 1].size == fewest_groups(terms)

  var promised = List<Group>(), others = List<Group>()
  for task, promise in terms.promises {
    invariant every each in 0..terms.promises.size {
      times_in(promised, each) == Int(each < task and terms.promises[each] > 0)
    }

    invariant every each: Int {
      times_in(others, each) == Int(0 <= each < task and terms.promises[each] == 0)
    }

    invariant every group in promised { may_share(terms, group.tasks) }
    invariant promised.size == terms.promises[..task].count(each => each > 0)
    invariant promised.sum(group => fewest_ways(terms, group.tasks)) == terms.promises[..task].sum()
    invariant others.is_empty() == not terms.promises[..task].has(0)
    invariant promised.size + others.size == task

    edit kind = if promise > 0 { promised } else { others }
    kind.push(Group([task], demands))
  }

  if others.is_empty() {
    proof joins_up(terms, promised, others)
    return [promised]
  }

  // Merging as the tasks are added keeps the number of pairs small, however many tasks there are.
  room = room_for_others(terms)
  var pool = Pool { ways: unpromised_ways(terms) }
  spec singles = others
  for at, group in take others {
    invariant every task: Int { times_in(pool.groups, task) == times_in(singles[..at], task) }
    invariant pool.groups.size == min(at, room)
    invariant pool.groups.size < 2 or not pool.mergers.is_empty()

    prove every task: Int {
      times_in(singles, task)
        == times_in(singles[..at + 1], task) + times_in(singles[at + 1..], task)
    }

    pool.add(group, demands)
    if pool.groups.size > room { pool.merge_best_pair(demands) }
  }

  var found = List<List<Group>>()
  loop {
    invariant every task: Int { times_in(pool.groups, task) == times_in(singles, task) }
    invariant 1 <= pool.groups.size <= room
    invariant pool.groups.size < 2 or not pool.mergers.is_empty()
    invariant every groups in found { is_grouping(terms, groups) }
    invariant promised.size + pool.groups.size == most_groups(terms) - found.size
    invariant every at, groups in found { groups.size == most_groups(terms) - at }

    merged = pool.groups.sorted_by(group => group.tasks[0])
    proof joins_up(terms, promised, merged)
    found.push(promised + merged)
    if pool.groups.size == 1 { return found }
    pool.merge_best_pair(demands)
  }
}

// Returns each way to give one task that shares a class a class of its own, if there's room for
// another. `groupings` takes no account of who shares now, so it can miss these.
pub fn partings(terms: Terms, present: [Group], demands: [Demand]) -> List<List<Group>> {
  proved require is_grouping(terms, present)
  claim every groups in result { is_grouping(terms, groups) }

  var found = List<List<Group>>()
  floors = present.sum(group => floor_of(terms, group))
  if present.size == terms.classes or floors == terms.ways { return found }
  for class, group in present {
    if group.tasks.size == 1 { continue }
    for at in 0..group.tasks.size {
      var groups = copy present, rest = copy group.tasks
      task = rest.remove(at)
      groups[class] = Group(rest, demands)
      groups.push(Group([task], demands))
      proof parts_soundly(terms, present, class, at, groups[class], groups[present.size])
      prove groups == present.with_item_at(class, groups[class]) + [groups[present.size]]
      found.push(groups)
    }
  }

  found
}

// Returns how many classes the tasks with no promise can have. Each needs a way, too.
fn room_for_others(terms: Terms) -> Int {
  classes = terms.classes - terms.promises.count(promise => promise > 0)
  min(classes, unpromised_ways(terms))
}

fn unpromised_ways(terms: Terms) -> Int { terms.ways - terms.promises.sum() }

// Groups that may be merged, and what would come of merging each pair of them. `ways` is the most
// that they can have between them.
type Pool { ways: WayCount, groups: List<Group> = [], mergers: List<Merger> = [] }
  claim every task: Int { times_in(@groups, task) <= 1 }
  claim every merger in @mergers {
    merger.pair[0] != merger.pair[1]
      and leads(merger.pair[0], @groups)
      and leads(merger.pair[1], @groups)
  }

// Each of the two groups is known by its first task.
data Merger { pair: [TaskId; 2], size: Size, losses: LossCurve, harm: i128 }

spec fn leads(task: TaskId, groups: [Group]) -> Bool {
  any group in groups { group.tasks[0] == task }
}

fn Pool.add(edit self, take group: Group, demands: [Demand]) {
  proved require every task: Int { times_in(@groups + [group], task) <= 1 }
  claim @groups == old @groups + [old group]
  claim @groups.size < 2 or not @mergers.is_empty()

  prove times_in(@groups, group.tasks[0]) == 0

  // With many tasks, these forecasts are most of a decision's work.
  @mergers.append(parallel.map(@groups, other => {
    merged = Group(tasks_of_both(other, group), demands)
    harm = harm_of_sharing(other.losses, group.losses, merged.losses, @ways)
    pair = [other.tasks[0], group.tasks[0]]
    Merger { pair, size: merged.tasks.size, losses: merged.losses, harm }
  }))

  @groups.push(group)
}

// Merges the two groups that would harm each other least. A tie goes to the smaller result.
fn Pool.merge_best_pair(edit self, demands: [Demand]) {
  proved require not @mergers.is_empty()
  claim @groups.size == old @groups.size - 1
  claim every task: Int { times_in(@groups, task) == times_in(old @groups, task) }
  claim @groups.size < 2 or not @mergers.is_empty()

  best = @mergers.min_by(merger => (merger.harm, merger.size)) else panic("fewer than two groups")
  first = @remove(best.pair[0])
  second = @remove(best.pair[1])
  @add(Group { tasks: tasks_of_both(first, second), losses: best.losses }, demands)
}

// Takes out the group that starts with this task, and forgets its mergers.
fn Pool.remove(edit self, leader: TaskId) -> Group {
  proved require leads(leader, @groups)
  claim never panics
  claim @groups.size == old @groups.size - 1
  claim every task: Int {
    times_in(@groups + [result], task) == times_in(old @groups, task)
  }

  claim every task: TaskId {
    if task != leader and leads(task, old @groups) { leads(task, @groups) }
  }

  at = @groups.find_where(group => group.tasks[0] == leader) else panic("no such group")
  @mergers.retain(merger => not merger.pair.has(leader))
  @groups.remove(at)
}

fn tasks_of_both(first: Group, second: Group) -> List<TaskId> {
  claim is_permutation(result, first.tasks + second.tasks)

  (first.tasks + second.tasks).sorted()
}

// Returns how much more two groups would lose by sharing some ways than by dividing them as well
// as possible. It isn't known yet how many they'll get, so this adds up every size that they could.
fn harm_of_sharing(
  first: LossCurve,
  second: LossCurve,
  merged: LossCurve,
  most_ways: WayCount,
) -> i128 {
  var harm: i128 = 0
  for ways in 1..=most_ways {
    var divided = first[0] + second[ways]
    for share in 1..=ways { divided = min(divided, first[share] + second[ways - share]) }
    harm += i128(merged[ways]) - divided
  }

  harm
}
