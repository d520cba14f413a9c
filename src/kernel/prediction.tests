import random
import ./curve { curve_of, zero_curve }
import ./demand { Penalty }
import ./monitor { Sample }
import ./samples { cliff, demand_of, exact_sample, flat, full_sample, looping, streaming, targeted }
import ./target { Target }

// For tasks without targets, a forecast is just their stalls.
fn shared_stalls(tasks: [TaskId], demands: [Demand]) -> Curve {
  losses = forecast(tasks, demands)
  curve_of(ways => Int(losses[ways]))
}

// Returns what a forecast has beyond the tasks' own stalls.
fn shared_fines(tasks: [TaskId], demands: [Demand]) -> Curve {
  (losses, stalls) = (forecast(tasks, demands), own_stalls(tasks, demands))
  curve_of(ways => Int(losses[ways]) - stalls.sum(own => own[ways]))
}

test "a task alone stalls for each of its misses" (counts: [u16; 33], penalty: Penalty) {
  misses = counts.sorted().reversed()
  demand = demand_of([curve_of(ways => misses[ways])], penalty)
  expect shared_stalls([0], [demand]) == curve_of(ways => Int(misses[ways]) * penalty)
}

test "two loops both hit once there's room for both" {
  stalls = shared_stalls([0, 1], [looping(1000, fits_in: 3), looping(1000, fits_in: 4)])
  expect stalls[4] == 2000 and stalls[6] == 1000 and stalls[7] == 0
}

test "beside a stream that's twice as fast, a loop needs three times the room" {
  stalls = shared_stalls([0, 1], [looping(1000, fits_in: 4), streaming(2000)])
  expect stalls[11] == 3000 and stalls[12] == 2000
}

test "in one way, a slow stream takes a share of a small task's hits" {
  stalls = shared_stalls([0, 1], [looping(1000, fits_in: 1), streaming(250)])
  expect stalls[1] == 250 + 250 and stalls[2] == 250
}

test "an idle task takes no room" {
  demands = [streaming(0), looping(1000, fits_in: 4)]
  expect shared_stalls([0, 1], demands) == shared_stalls([1], demands)
}

test "tasks in different sets can share one way, and tasks in the same set can't" {
  small = cliff(1000, fits_in: 1)
  demands = [demand_of([small, zero_curve]), demand_of([zero_curve, small])]
  expect shared_stalls([0, 1], demands)[..3] == [2000, 0, 0]
  expect shared_stalls([0, 1], [demands[0], demands[0]])[..3] == [2000, 2000, 0]
}

test "old epochs fade by half each time" {
  var demand = streaming(800)
  demand.learn(exact_sample([zero_curve]))
  expect shared_stalls([0], [demand])[3] == 400
  demand.learn(exact_sample([flat(100)]))
  expect shared_stalls([0], [demand])[3] == 250
}

test "one miss in each epoch isn't rounded away" {
  var demand = Demand(256)
  for _ in 0..10 { demand.learn(exact_sample([flat(1)])) }
  expect shared_stalls([0], [demand])[3] == 255
}

test "a sample is scaled to all of the task's accesses, even if that's not a whole multiple" {
  var demand = Demand(10)
  demand.learn(Sample { misses_by_set: [flat(400), flat(200)], seen: 800, accesses: 2000 })
  expect shared_stalls([0], [demand])[3] == 1500 * 10 / 2
}

test "a share of a way counts at the top of the largest cache too" {
  stalls = shared_stalls([0, 1], [looping(1000, fits_in: 25), streaming(250)])
  expect stalls[30..] == [1000 + 250, 250 + 250, 250]
}

test "a task alone is fined for each cycle beyond what its target allows" (
  counts: [u16; 33],
  target: Target,
  penalty: Penalty,
) {
  misses = counts.sorted().reversed().map(count => Int(count))
  fines = shared_fines([0], [targeted(curve_of(ways => misses[ways]), target, penalty)])
  work = misses[0] * target.work
  allowed = (work + misses[32] * penalty) * 100 / target.percent
  for ways in 0..=32 {
    expect fines[ways] == max(work + misses[ways] * penalty - allowed, 0) * target.fine
  }
}

const full_speed = Target { percent: 100, work: 1, fine: 1 }

test "in a shared class, a task is fined for its own stalls, even those that a neighbor causes" {
  loops = targeted(cliff(1000, fits_in: 4), Target { ..full_speed, fine: 7 })
  fines = shared_fines([0, 1], [streaming(2000), loops])
  expect fines[4] == 7000 and fines[11] == 7000 and fines[12] == 0
  expect shared_fines([0, 1], [targeted(flat(2000), full_speed), looping(1000, fits_in: 4)])
    == [0; 33]
}

test "one task's time to spare doesn't make up for another's overrun" {
  easy = targeted(cliff(1000, fits_in: 4), Target { ..full_speed, percent: 1 })
  expect shared_fines([0, 1], [easy, targeted(cliff(1000, fits_in: 4), full_speed)])[1] == 1000
}

// The 3 accesses count for 1.5, so the work of 10.5 cycles is 10, and the stalls of 16.5 are 16.
// Its one miss alone would stall for 5.5, which is 5. So it's allowed 15 / 0.8, which is 18.
test "predicted work and stalls are each rounded down" {
  var demand = Demand(11, Target { percent: 80, work: 7, fine: 1 })
  demand.learn(full_sample(curve_of(ways => if ways < 2 { 3 } else { 1 })))
  expect shared_fines([0], [demand])[1] == 10 + 16 - 18
}

// After the second epoch it has 500 misses, at 10 cycles, and 500 + 1,500 cycles of work.
test "work is averaged like misses, even in an epoch that touched no sampled set" {
  var demand = targeted(cliff(1000, fits_in: 4), Target { ..full_speed, percent: 50 }, penalty: 10)
  demand.learn(Sample { misses_by_set: [zero_curve], seen: 0, accesses: 3000 })
  expect shared_fines([0], [demand])[1] == 2000 + 5000 - 4000
}

// Each task's overrun at full speed is all of its stalls but those that it would have alone.
test "the tasks' own stalls add up to their class's, which no target changes" (seed: u16) {
  var rng = random.new(seed), with_targets = List<Demand>(), without = List<Demand>()
  tasks: List<TaskId> = List.filled_by(rng.between(1, 5), task => task)
  for _ in tasks {
    misses_by_set = List.filled_by(3, _ => {
      (stream, loops) = (rng.below(2) * rng.below(900), cliff(rng.below(900), rng.below(9)))
      curve_of(ways => stream + loops[ways])
    })

    penalty = rng.below(300)
    with_targets.push(demand_of(misses_by_set, penalty, full_speed))
    without.push(demand_of(misses_by_set, penalty))
  }

  (stalls, fines) = (shared_stalls(tasks, without), shared_fines(tasks, with_targets))
  expect own_stalls(tasks, with_targets) == own_stalls(tasks, without)
  expect shared_fines(tasks, without) == zero_curve
  alone = tasks.sum(task => shared_stalls([task], without)[32])
  for ways in 0..=32 { expect stalls[ways] == alone + fines[ways] }
}

// A task's misses in one set, and the tick at which it completes each way. One that stops missing
// completes no more.
type PlainFilling { misses: Curve, completed_at: List<Int> }

fn PlainFilling.new(misses: Curve) -> PlainFilling {
  var completed_at: List<Int> = [0]
  for ways in 0..32 {
    if misses[ways] > 0 {
      completed_at.push(completed_at[ways] + (1 << 56) / misses[ways])
    }
  }

  PlainFilling { misses, completed_at }
}

// Returns what the task has read by then, in 65,536ths of a way. It's exact up to 33 ways.
fn PlainFilling.read_by(self, now: Int) -> i128 {
  ways = @completed_at.partition_point(tick => tick <= now) - 1
  ways * 65_536 + (i128(now - @completed_at[ways]) * @misses[ways] + (1 << 39)) / (1 << 40)
}

// Follows one task through every set, and takes no short cuts.
fn plain_stalls(task: TaskId, fillings_by_set: [List<PlainFilling>], penalty: Penalty) -> Curve {
  var parts = zero_curve
  for fillings in fillings_by_set {
    own = fillings[task]
    for edit total in parts { total += own.misses[0] * penalty }
    for way in 1..own.completed_at.size {
      saved = (own.misses[way - 1] - own.misses[way]) * penalty
      if saved == 0 { continue }
      needed = fillings.sum(filling => filling.read_by(own.completed_at[way]))
      for ways, edit total in parts {
        lacking = (needed - ways * 65_536).clamp(0, 65_536)
        total -= saved - Int(saved * lacking / 65_536)
      }
    }
  }

  curve_of(ways => parts[ways] / 256)
}

type PlainForecast { stalls: Curve, fines: Curve }

fn plain_forecast(demands: [Demand]) -> PlainForecast {
  fillings_by_set = List.filled_by(demands[0].by_set.size, set => {
    demands.map(demand => PlainFilling(demand.by_set[set]))
  })

  var total = PlainForecast { stalls: zero_curve, fines: zero_curve }
  for task, demand in demands {
    alone = demand.by_set.sum(misses => misses[32]) * demand.penalty / 256
    for ways, stalls in plain_stalls(task, fillings_by_set, demand.penalty) {
      total.stalls[ways] += stalls
      target = demand.target else continue
      work = demand.accesses * target.work / 256
      allowed = (work + alone) * 100 / target.percent
      total.fines[ways] += max(work + stalls - allowed, 0) * target.fine
    }
  }

  total
}

// Most of the tasks are nearly equal, and there may be too few of them to fill a set, just enough
// or far too many. The others differ in speed and size. Some touch only a few of the sets.
fn random_crowd(edit rng: random.Rng) -> List<Demand> {
  (usual_size, spread) = (rng.between(1, 9), [1, 20, 300][rng.below(3)])
  count = [rng.between(1, 4), 32 / usual_size + rng.below(3), 70 / usual_size][rng.below(3)]
  List.filled_by(count, _ => {
    target = Target { percent: rng.between(50, 100), work: rng.between(1, 50), fine: 3 }
    var demand = Demand(rng.below(300), if rng.below(2) == 0 { target } else { none })
    is_usual = rng.below(12) > 0
    (size, speed) = if is_usual { (usual_size, 500) } else { (rng.between(1, 34), rng.below(9000)) }
    for _ in 0..2 {
      misses_by_set = List.filled_by(3, _ => {
        loops = cliff(speed + rng.below(spread), size)
        (stream, slope) = if is_usual { (0, 0) } else { (rng.below(2) * 90, rng.below(3)) }
        is_touched = is_usual or rng.below(3) > 0
        curve_of(ways => Int(is_touched) * (loops[ways] + stream + slope * (32 - ways)))
      })

      demand.learn(Sample { misses_by_set, seen: 3, accesses: 7 })
    }

    demand
  })
}

test "a forecast is exactly a plain one's, however crowded the class" (seed: u16) {
  var rng = random.new(seed)
  demands = random_crowd(edit rng)
  tasks: List<TaskId> = List.filled_by(demands.size, task => task)
  plain = plain_forecast(demands)
  expect shared_fines(tasks, demands) == plain.fines
  for ways, loss in forecast(tasks, demands) {
    expect Int(loss) == plain.stalls[ways] + plain.fines[ways]
  }
}

// Their first hits come when 32.5 ways have been read, or 33.
test "half of the hits count in a set that's overfilled by half a way" {
  loops = List.filled(32, looping(1000, fits_in: 1))
  all: List<TaskId> = List.filled_by(33, task => task)
  (stream, stalls) = each((500, 500 + 16_000), (1000, 1000 + 32_000))
  expect shared_stalls(all, loops + [streaming(stream)])[32] == stalls
}
