import random
import ./samples { misses_alone }
import ./ways { WayCount }

fn random_lines(count: Size, footprint: Int, seed: Int) -> List<Line> {
  var rng = random.new(seed)
  List.filled_by(count, _ => u64(rng.below(footprint)))
}

fn estimate(edit monitor: Monitor, lines: [Line]) -> Curve {
  for line in lines { monitor.observe(line) }
  monitor.take_sample(lines.size).misses()
}

test "it's exact for the sets that it samples, at every size" (ways: WayCount, seed: u16) {
  var monitor = Monitor.new(Geometry { sets: 4, ways }, 2)
  lines = random_lines(200, 5 * ways, seed)
  sampled = lines.filter(line => line % 2 == 0)
  for line in lines { monitor.observe(line) }
  curve = monitor.take_sample(sampled.size).misses()
  for size in 0..=ways { expect curve[size] == misses_alone(sampled, 4, size) }
}

test "an eighth of the sets gives the whole cache's misses to within 3% of the accesses" {
  var monitor = Monitor.new(Geometry { sets: 128, ways: 8 }, 16)
  lines = random_lines(20_000, 128 * 6, 1)
  curve = estimate(edit monitor, lines)
  for size in 0..=8 {
    expect (curve[size] - misses_alone(lines, 128, size)).abs() <= 600
  }
}

test "a loop misses until it fits, and its lines are remembered from one epoch to the next" {
  var monitor = Monitor.new(Geometry { sets: 8, ways: 4 }, 2)
  lap = List.filled_by(24, line => u64(line))
  expect estimate(edit monitor, lap)[..5] == [24, 24, 24, 24, 24]
  expect estimate(edit monitor, lap)[..5] == [24, 24, 24, 0, 0]
}

test "a task that touches no sampled set has a curve of zeros" {
  var monitor = Monitor.new(Geometry { sets: 8, ways: 4 }, 2)
  expect estimate(edit monitor, [1, 2, 3]).all(misses => misses == 0)
}
