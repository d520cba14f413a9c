fn offsets(pattern: Pattern, count: Size) -> List<Int> {
  var generator = Generator(3, seed: 1)
  List.filled_by(count, _ => Int(generator.next_line(pattern) - generator.buffer))
}

test "phases take turns, and then start again" {
  phases = [Phase { pattern: :stream, epochs: 2 }, Phase { pattern: none, epochs: 1 }]
  workload = Workload { work: 1, penalty: 1, phases }
  var progress = Progress {}
  is_busy = List.filled_by(7, _ => workload.next_pattern(edit progress) is not none)
  expect is_busy == [true, true, false, true, true, false, true]
}

test "a cycle goes round its buffer, and a stream never comes back" {
  expect offsets(:cycle(3), 7) == [1, 2, 0, 1, 2, 0, 1]
  expect Set.of(offsets(:stream, 500)).size == 500
  expect offsets(:stream, 1)[0] > max_footprint
}

test "random reads cover the buffer and stay inside it, and skewed ones favor its start" {
  (uniform, skewed) = (offsets(:uniform(10), 2000), offsets(:skewed(10), 2000))
  expect Set.of(uniform) == Set.of(List.filled_by(10, i => i)) and Set.of(skewed) == Set.of(uniform)
  expect 900 < uniform.count(offset => offset < 5) < 1100
  expect skewed.count(offset => offset < 5) > 1500
}

test "a cycle that shrinks stays inside its new size" {
  var generator = Generator(0, seed: 1)
  for _ in 0..50 { _ = generator.next_line(:cycle(100)) }
  expect generator.next_line(:cycle(10)) == generator.buffer
}

test "no two tasks share a line" (task: TaskId, seed: Int) {
  var generator = Generator(task, seed)
  for pattern in [Pattern.stream, :uniform(max_footprint)] {
    expect generator.next_line(pattern) >> 52 == u64(task)
  }
}
