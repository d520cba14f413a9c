import random
import ./samples { cliff, looping, streaming, targeted }
import ./target { Target }
import ./terms { Promise }

fn tasks_of(terms: Terms, demands: [Demand]) -> List<List<List<TaskId>>> {
  groupings(terms, demands).map(groups => groups.map(group => group.tasks))
}

test "with enough classes, the groupings go from a class each to one for all" {
  expect tasks_of(Terms.new(8, 3, [0, 0, 0]), List.filled(3, streaming(9)))
    == [[[0], [1], [2]], [[0, 1], [2]], [[0, 1, 2]]]
}

test "if every task has a promise, there's just one grouping" {
  expect tasks_of(Terms.new(8, 3, [1, 2]), List.filled(2, streaming(9))) == [[[0], [1]]]
}

test "streams are put together, away from the loops" {
  demands = [looping(900, fits_in: 5), streaming(2000), looping(800, fits_in: 4), streaming(3000)]
  expect tasks_of(Terms.new(16, 2, [0, 0, 0, 0]), demands) == [[[0, 2], [1, 3]], [[0, 1, 2, 3]]]
}

// The small loop has the least to lose beside the stream, until that's fined.
test "a task with a target is kept from a partner that would make it overrun" {
  (fine, streams_with) = each((0, 0), (100, 1))
  small = targeted(cliff(100, fits_in: 2), Target { percent: 90, work: 1, fine })
  demands = [small, looping(900, fits_in: 6), streaming(3000)]
  expect tasks_of(Terms.new(8, 2, [0, 0, 0]), demands)[0].has([streams_with, 2])
}

test "a promised task stays alone, even if it's only a stream" {
  demands = [looping(900, fits_in: 5), streaming(2000), streaming(3000)]
  expect tasks_of(Terms.new(16, 2, [0, 1, 0]), demands) == [[[1], [0, 2]]]
}

test "tasks are also grouped when the ways run out" {
  expect tasks_of(Terms.new(4, 16, [3, 0, 0]), List.filled(3, streaming(9))) == [[[0], [1, 2]]]
}

test "any task that shares can be parted, if there's a class and a way for it" {
  demands = List.filled(4, streaming(9))
  present = [Group([0], demands), Group([1, 2, 3], demands)]
  found = partings(Terms.new(4, 3, [2, 0, 0, 0]), present, demands)
  expect found.map(groups => groups.map(group => group.tasks))
    == [[[0], [2, 3], [1]], [[0], [1, 3], [2]], [[0], [1, 2], [3]]]
  expect partings(Terms.new(4, 2, [2, 0, 0, 0]), present, demands) == []
  expect partings(Terms.new(4, 3, [3, 0, 0, 0]), present, demands) == []
}

test "tasks that nothing is known about are spread over the classes" {
  first = tasks_of(Terms.new(8, 3, List.filled(6, 0)), List.filled(6, streaming(0)))[0]
  expect first.map(tasks => tasks.size) == [2, 2, 2]
}

// Promised ways are out of everyone else's reach, so what a task could do in them is beside the
// point.
test "beside promises, tasks are grouped as in a cache of just the other ways" (seed: u16) {
  var rng = random.new(seed)
  (ways, classes, task_count) = (rng.between(2, 12), rng.between(2, 4), rng.between(3, 7))
  minimums: List<Promise> = List.filled_by(rng.between(1, 2), _ => rng.between(1, 10))
  demands = List.filled_by(task_count + minimums.size, _ => {
    looping(rng.between(1, 2000), fits_in: rng.between(1, 20))
  })

  small = Terms.new(ways, classes, List.filled(task_count, 0))
  large = Terms.new(ways + minimums.sum(), classes + minimums.size, small.promises + minimums)

  expect tasks_of(large, demands).map(groups => groups.filter(tasks => tasks[0] < task_count))
    == tasks_of(small, demands)
}
