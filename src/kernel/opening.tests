import random
import ./samples { all_sizes }

test "starts take the lowest ways in the order listed, and the others are spread above them" {
  division = first_division(12, 4, [0, 0, 0, 0, 0], [0, 5, 0, 2, 0])
  expect division.masks == [0x01f, 0x060, 0x380, 0xc00]
  expect division.members() == [[1], [3], [0, 2], [4]]
}

test "starts may take the whole cache, unless another task needs a way" {
  expect first_division(32, 1, [0], [32]).masks == [0xffff_ffff]
  expect first_division(8, 2, [0, 0], [5, 3]).masks == [0x1f, 0xe0]
  expect first_division(8, 3, [0, 0, 0], [5, 3, 0]) fails :too_few_ways(9)
  expect first_division(8, 2, [0, 0], [6, 3]) fails :too_few_ways(9)
}

test "each start takes a class, and the other tasks need one between them" {
  expect first_division(8, 1, [0, 0], [4, 4]) fails :too_few_classes(2)
  expect first_division(8, 2, [0, 0, 0], [1, 1, 0]) fails :too_few_classes(3)
}

test "starts have to leave room for the other tasks' minimums" {
  expect first_division(8, 3, [0, 3, 0], [4, 0, 0]).masks == [0x0f, 0x70, 0x80]
  expect first_division(8, 3, [0, 3, 0], [5, 0, 0]) fails :too_few_ways(9)
  expect first_division(8, 2, [0, 3, 0], [1, 0, 0]) fails :too_few_classes(3)
}

test "if both are short it's the ways that are named, even if the minimums lack classes too" {
  expect first_division(8, 1, [each(0, 1), 0], [8, 0]) fails :too_few_ways(9)
}

test "a start can't be below its task's minimum" {
  expect first_division(8, 2, [0, 3], [0, 3]).mask_of(1) == 0b111
  expect first_division(8, 2, [0, 3], [0, 2]) fails :below_minimum(1)
}

test "if every task has a start, they have to fill the cache" {
  expect first_division(8, 4, [0, 0], [4, 3]) fails :ways_left_over(1)
}

test "a shortage is reported before any other fault in the starts" {
  expect first_division(8, 1, [0, 0], [4, 3]) fails :too_few_classes(2)
  expect first_division(8, 2, [3, 0], [2, 7]) fails :too_few_ways(9)
}

// Tries every layout: a class for each task, and a size for each class.
fn can_begin(ways: WayCount, classes: Int, promises: [Promise], starts: [Start]) -> Bool {
  terms = Terms.new(ways, classes, promises) catch _ { return false }
  for used in 1..=min(classes, ways) {
    for layout in 0..used.pow(starts.size) {
      class_of: List<Size> = List.filled_by(starts.size, task => layout / used.pow(task) % used)
      for sizes in all_sizes(used, ways) {
        has_starts = every task, own in class_of {
          starts[task] == 0 or (sizes[own] == starts[task] and class_of.count(it => it == own) == 1)
        }

        if has_starts and Division.of(terms, sizes, class_of) is not none { return true }
      }
    }
  }

  false
}

test "starts are refused only if no division has them" {
  (ways, classes, count) = (each(1..=5), each(1..=3), each(1..=3))
  for choice in 0..12.pow(count) {
    promises: List<Promise> = List.filled_by(count, task => choice / 12.pow(task) % 3)
    starts: List<Start> = List.filled_by(count, task => choice / 12.pow(task) / 3 % 4)
    is_admitted = (first_division(ways, classes, promises, starts).masks.size > 0) catch _ { false }
    expect is_admitted == can_begin(ways, classes, promises, starts)
  }
}

// The small cache is divided first, and then tasks with starts are put in among its own.
test "the other tasks are divided as in a cache of just what's left" (seed: u16) {
  var rng = random.new(seed)
  var promises: List<Promise> = List.filled_by(rng.between(1, 8), _ => rng.below(2) * rng.below(3))
  ways = promises.sum() + rng.between(1, 4)
  classes = promises.count(promise => promise > 0) + rng.between(1, 4)
  small = even_division(Terms.new(ways, classes, promises))

  var starts: List<Start> = promises.map(_ => 0)
  added = rng.below(4)
  for _ in 0..added {
    (at, start) = (rng.below(starts.size + 1), rng.between(1, 4))
    starts.insert(at, start)
    promises.insert(at, rng.below(start + 1))
  }

  division = first_division(ways + starts.sum(), classes + added, promises, starts)
  for task, start in starts {
    expect division.mask_of(task)
      == if start > 0 {
        u32((1 << start) - 1) << starts[..task].sum()
      } else {
        small.mask_of(starts[..task].count(earlier => earlier == 0)) << starts.sum()
      }
  }
}
