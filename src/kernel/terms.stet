// What the hardware offers and what each task was promised. Neither changes during a run.
import ./ways { WayCount, max_ways }

pub const max_tasks = 1024

// Tasks are numbered from 0.
pub type TaskId = Int where 0 <= it < max_tasks

// The fewest ways that a task may be left with, or 0 if it has no promise. A task with a promise
// never shares its class, since a neighbor there could push out all of its data.
pub type Promise = Int where 0 <= it <= max_ways

pub type ClassCount = Int where it >= 1

pub type Terms {
  pub readonly ways: WayCount,
  pub readonly classes: ClassCount,
  pub readonly promises: List<Promise>,  // There's one for each task.
}
  claim 1 <= @promises.size <= max_tasks
  claim ways_needed(@promises) <= @ways and classes_needed(@promises) <= @classes

pub type Refusal =
  | no_tasks
  | too_many_tasks
  | too_few_ways(needed: Int)
  | too_few_classes(needed: Int)

// Admits a set of tasks, unless their promises can't all be kept.
pub fn Terms.new(ways: WayCount, classes: ClassCount, promises: [Promise]) -> Terms {
  claim succeeds
    == (1 <= promises.size <= max_tasks
      and ways_needed(promises) <= ways
      and classes_needed(promises) <= classes)
  claim if succeeds {
    result.ways == ways and result.classes == classes and result.promises == promises
  }

  if promises.is_empty() { fail Refusal.no_tasks }
  if promises.size > max_tasks { fail Refusal.too_many_tasks }
  if ways_needed(promises) > ways { fail Refusal.too_few_ways(ways_needed(promises)) }
  if classes_needed(promises) > classes { fail Refusal.too_few_classes(classes_needed(promises)) }
  Terms { ways, classes, promises: copy promises }
}

pub fn Terms.task_count(self) -> Int { @promises.size }

// The tasks that have no promise can all share one class of one way.
fn ways_needed(promises: [Promise]) -> Int { promises.sum() + Int(promises.has(0)) }

fn classes_needed(promises: [Promise]) -> Int {
  promises.count(promise => promise > 0) + Int(promises.has(0))
}

test "promises may take the whole cache, unless another task needs a way" {
  expect Terms.new(8, 2, [5, 3]).task_count() == 2
  expect Terms.new(8, 3, [5, 3, 0]) fails :too_few_ways(9)
  expect Terms.new(8, 3, [5, 2, 0, 0, 0]).task_count() == 5
}

test "each promise takes a class, and the other tasks need one between them" {
  expect Terms.new(8, 2, [1, 1, 0]) fails :too_few_classes(3)
  expect Terms.new(1, 1, [0, 0, 0]).task_count() == 3
}

test "the number of tasks is checked" {
  expect Terms.new(8, 2, []) fails :no_tasks
  expect Terms.new(8, 2, List.filled(max_tasks + 1, 0)) fails :too_many_tasks
}
