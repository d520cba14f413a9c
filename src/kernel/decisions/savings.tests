// Checks the savings that random managers state, in stalls and in fines.
import random
import /src/kernel/curve { Curve, curve_of }
import /src/kernel/demand { Demand, Penalty }
import /src/kernel/division { Division }
import /src/kernel/manager { Manager, Proposal }
import /src/kernel/managers { decide, random_manager, random_misses, restarted, without_targets }
import /src/kernel/monitor { Sample }
import /src/kernel/opening { even_division }
import /src/kernel/prediction { forecast }
import /src/kernel/samples { flat, full_sample }
import /src/kernel/target { Target }
import /src/kernel/tariff { Epochs, Tariff }
import /src/kernel/terms { TaskId, Terms }

// Ends an epoch, and returns the change that was made, or else the one that didn't pay.
fn change_or_unpaid(edit manager: Manager, samples: [Sample]) -> Proposal? {
  match manager.end_epoch(samples) {
    :changed(best) => best
    :kept => manager.unpaid_change()
  }
}

// A task's predicted misses, and those in the ways that it had and that a change would give it.
data Resized { misses: Curve, had: Int, gets: Int }

// Shows one epoch to two tasks, which the first one's minimum keeps apart. The epoch counts for
// half, so it has twice the misses that are to be predicted.
fn change_for_two_apart(
  counts: [[u8; 33]; 2],
  first_minimum: u8,
  horizon: Epochs,
  penalties: [Penalty],
  targets: [Target?],
) -> (Proposal, List<Resized>)? {
  before = even_division(Terms.new(32, 2, [1 + Int(first_minimum) % 31, 0]))
  var manager = Manager(before, Tariff { refill: 3, horizon }, penalties, targets)
  curves = counts.map(each => {
    falling = each.sorted().reversed()
    curve_of(ways => falling[ways])
  })

  samples = curves.map(misses => full_sample(curve_of(ways => 2 * misses[ways])))
  change = try change_or_unpaid(edit manager, samples)
  tasks = List.filled_by(2, task => {
    (had, gets) = (before.mask_of(task).count_ones(), change.division.mask_of(task).count_ones())
    Resized { misses: curves[task], had: curves[task][had], gets: curves[task][gets] }
  })

  (change, tasks)
}

// The claims take the predicted stalls on trust. Here they're worked out from the samples instead.
test "for tasks that don't share, a saving is the misses avoided times their penalties" (
  counts: [[u8; 33]; 2],
  penalties: [Penalty; 2],
  horizon: Epochs,
  first_minimum: u8,
) {
  (change, tasks) =
    change_for_two_apart(counts, first_minimum, horizon, penalties, [none, none]) else return

  var saved = 0
  for task, resized in tasks { saved += (resized.had - resized.gets) * penalties[task] }
  expect change.saving == saved * horizon
}

// The fines are worked out from the samples too.
test "for tasks that don't share, the part in fines is the fall in overrun times the fine" (
  counts: [[u8; 33]; 2],
  penalties: [Penalty; 2],
  targets: [Target; 2],
  first_minimum: u8,
) {
  (change, tasks) =
    change_for_two_apart(counts, first_minimum, 5, penalties, [targets[0], targets[1]]) else return

  var in_stalls = 0, in_fines = 0
  for task, resized in tasks {
    (target, penalty) = (targets[task], penalties[task])
    (had, gets) = (resized.had * penalty, resized.gets * penalty)
    work = resized.misses[0] * target.work
    allowed = (work + resized.misses[32] * penalty) * 100 / target.percent
    in_stalls += had - gets
    in_fines += (max(work + had - allowed, 0) - max(work + gets - allowed, 0)) * target.fine
  }

  expect change.in_fines == 5 * in_fines and change.saving == 5 * (in_stalls + in_fines)
}

// Each sampled access stands for an uneven number of real ones, so predictions are seldom whole.
fn uneven_samples(misses: [Curve], edit rng: random.Rng) -> List<Sample> {
  misses.map(curve => Sample { ..full_sample(curve), accesses: curve[0] * rng.between(7, 20) / 7 })
}

// A penalty changes nobody's misses. So if only one task has any, and none has a target, a class's
// forecast is that task's stalls.
fn stalls_of(task: TaskId, division: Division, untargeted: [Demand], unpenalized: [Demand]) -> Int {
  var demands = copy unpenalized
  demands[task] = untargeted[task]
  sharers = division.members()[division.class_of[task]]
  Int(forecast(sharers, demands)[division.mask_of(task).count_ones()])
}

test "a saving is the sum of the tasks' own, and some task always stalls less" (seed: u16) {
  var rng = random.new(seed), manager = random_manager(each(false, true), edit rng)
  var untargeted = manager.demands.map(demand => Demand(demand.penalty))
  var unpenalized = manager.demands.map(_ => Demand(penalty: 0))
  for _ in 0..6 {
    before = manager.division
    samples = uneven_samples(random_misses(before.terms, edit rng), edit rng)
    for task, sample in samples {
      untargeted[task].learn(sample)
      unpenalized[task].learn(sample)
    }

    change = change_or_unpaid(edit manager, samples) else continue
    falls = List.filled_by(samples.size, task => {
      stalls_of(task, before, untargeted, unpenalized)
        - stalls_of(task, change.division, untargeted, unpenalized)
    })

    expect falls.any(fall => fall > 0)
    expect change.saving - change.in_fines == falls.sum() * manager.tariff.horizon
  }
}

test "tasks that miss as much at every size are never moved, nor offered a saving" (seed: u16) {
  var rng = random.new(seed), manager = random_manager(each(false, true), edit rng)
  manager = restarted(manager, manager.division, Tariff { refill: 0, horizon: 1_000_000 })
  for _ in 0..6 {
    misses = manager.demands.map(_ => flat(rng.below(1000)))
    expect manager.end_epoch(uneven_samples(misses, edit rng)) is :kept
    expect manager.unpaid_change() is none
  }
}

test "targets don't change the first division, and with no fine they change none" (seed: u16) {
  var rng = random.new(seed), fined = random_manager(true, edit rng)
  (terms, penalties) = (fined.division.terms, fined.demands.map(demand => demand.penalty))
  free = fined.demands.map(demand => demand.target.map(target => Target { ..target, fine: 0 }))
  var unfined = Manager(even_division(terms), fined.tariff, penalties, free)
  var plain = without_targets(terms, fined.tariff, penalties)
  expect fined.division == plain.division
  for _ in 0..6 {
    misses = random_misses(terms, edit rng)
    expect decide(edit unfined, misses) == decide(edit plain, misses)
    expect unfined.unpaid_change() == plain.unpaid_change()
  }
}
