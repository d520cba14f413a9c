import /src/kernel/terms { Terms }
import /src/kernel/ways { WayCount }
import ./workload { Phase }

const small_cache = Geometry { sets: 16, ways: 8 }

fn steady(pattern: Pattern?, work: Int, penalty: Int) -> Workload {
  Workload { work, penalty, phases: [Phase { pattern, epochs: 1 }] }
}

fn Machine.run(edit self) -> List<Counters> {
  @run_epoch((_, _) => {})
}

fn split(first: WayCount) -> Division {
  Division.of(Terms.new(8, 2, [0, 0]), [first, 8 - first], [0, 1]) else panic("refused")
}

test "a hit takes the work, and a miss takes the penalty as well" {
  var machine = Machine(small_cache, [steady(:cycle(10), work: 10, penalty: 90)], 5000, seed: 1)
  expect machine.run() == [Counters { accesses: 410, misses: 10 }]
  expect machine.run() == [Counters { accesses: 500, misses: 0 }]
}

test "an access that outlasts its epoch delays the next one" {
  var machine = Machine(small_cache, [steady(:stream, work: 100, penalty: 150)], 100, seed: 1)
  expect List.filled_by(6, _ => machine.run()[0].accesses) == [1, 0, 1, 0, 0, 1]
}

test "an idle task does nothing, and doesn't save up its time" {
  phases = [Phase { pattern: none, epochs: 1 }, Phase { pattern: :stream, epochs: 1 }]
  var machine = Machine(small_cache, [Workload { work: 10, penalty: 0, phases }], 5000, seed: 1)
  expect List.filled_by(3, _ => machine.run()[0].accesses) == [0, 500, 0]
}

test "a stream pushes a loop out of a shared cache, but not out of its own ways" {
  workloads = [steady(:cycle(96), work: 40, penalty: 200), steady(:stream, work: 20, penalty: 20)]
  var machine = Machine(small_cache, workloads, 48_000, seed: 1)
  expect machine.run()[0] == Counters { accesses: 200, misses: 200 }
  machine.apply(split(6))
  expect machine.run()[0].misses == 96
  expect machine.run()[0] == Counters { accesses: 1200, misses: 0 }
}

test "a change empties the ways that move, and no others" {
  workloads = [steady(:cycle(64), work: 10, penalty: 10), steady(:cycle(64), work: 10, penalty: 10)]
  var machine = Machine(small_cache, workloads, 4000, seed: 1)
  machine.apply(split(4))
  _ = machine.run()
  machine.apply(split(5))
  machine.apply(split(4))
  expect machine.run().map(counters => counters.misses) == [0, 16]
}
