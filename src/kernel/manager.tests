import random
import ./curve { Curve, curve_of }
import ./opening { Start, even_division, first_division }
import ./prediction { forecast }
import ./samples { all_sizes, classes_of, cliff, flat, full_sample }
import ./target { Fine }
import ./tariff { Epochs, RefillCycles }
import ./terms { Promise, TaskId, Terms }
import ./ways { WayCount, has_way }

fn Manager.decide(edit self, misses: [Curve]) -> Decision {
  @end_epoch(misses.map(curve => full_sample(curve)))
}

fn without_targets(terms: Terms, tariff: Tariff, penalties: [Penalty]) -> Manager {
  Manager(even_division(terms), tariff, penalties, List.filled(penalties.size, none))
}

fn two_tasks(refill: RefillCycles, horizon: Epochs) -> Manager {
  without_targets(Terms.new(8, 2, [0, 0]), Tariff { refill, horizon }, [10, 10])
}

// After one epoch the loop's misses count for 500, so two more ways would save 5,000 cycles in
// each.
fn loop_and_stream() -> List<Curve> { [cliff(1000, fits_in: 6), flat(4000)] }

test "it changes for a saving above the cost, and not for one that only equals it" {
  var eager = two_tasks(refill: 7499, horizon: 3), even = two_tasks(refill: 7500, horizon: 3)
  expect eager.decide(loop_and_stream()) is :changed(Proposal { saving: 15_000, cost: 14_998, .. })
  expect eager.division.masks == [0b0011_1111, 0b1100_0000]
  expect even.decide(loop_and_stream()) is :kept
  expect even.unpaid_change() is some(Proposal { saving: 15_000, cost: 15_000, .. })
  expect even.division.masks == [0b0000_1111, 0b1111_0000]
}

// The loop starts five ways short, and the stream with all the rest.
test "a start is left for a saving above the cost, and not for one that only equals it" {
  division = first_division(8, 2, [0, 0], [1, 7])
  var eager = Manager(division, Tariff { refill: 2999, horizon: 3 }, [10, 10], [none, none])
  var even = Manager(division, Tariff { refill: 3000, horizon: 3 }, [10, 10], [none, none])
  expect eager.decide(loop_and_stream()) is :changed(Proposal { saving: 15_000, cost: 14_995, .. })
  expect even.decide(loop_and_stream()) is :kept and even.division == division
}

test "a task may lose its start, but never its minimum" {
  division = first_division(8, 2, [2, 0], [6, 0])
  var manager = Manager(division, Tariff { refill: 1, horizon: 1 }, [1, 1], [none, none])
  _ = manager.decide([flat(0), curve_of(ways => 100 * max(8 - ways, 0))])
  expect manager.division.masks == [0b0000_0011, 0b1111_1100]
}

test "a steady workload is left alone after one change, even if refills are free" {
  var manager = two_tasks(refill: 0, horizon: 1)
  expect manager.decide(loop_and_stream()) is :changed(_)
  for _ in 0..20 { expect manager.decide(loop_and_stream()) is :kept }
}

test "the ways go to the task whose misses cost more" {
  var manager = without_targets(Terms.new(8, 2, [0, 0]), Tariff { refill: 1, horizon: 1 }, [10, 30])
  _ = manager.decide([cliff(2000, fits_in: 7), cliff(1000, fits_in: 7)])
  expect manager.division.mask_of(1).count_ones() == 7
}

// Each task starts with four ways, and the loop would save 5,000 cycles in seven.
test "ways are taken from the stream next door, without shifting the other streams" {
  tariff = Tariff { refill: 1000, horizon: 1 }
  var manager = without_targets(Terms.new(16, 4, [0, 0, 0, 0]), tariff, [10, 10, 10, 10])
  expect manager.decide([cliff(1000, fits_in: 7), flat(900), flat(900), flat(900)])
    is :changed(Proposal { saving: 5000, moved: 0b0111_0000, .. })
}

// The loop needs seven of the eight ways, so the idle tasks can't each keep one.
test "of groupings that gain the same, the one with more classes wins" {
  var manager =
    without_targets(Terms.new(8, 3, [0, 0, 0]), Tariff { refill: 0, horizon: 1 }, [1, 1, 1])
  _ = manager.decide([cliff(1000, fits_in: 7), flat(0), flat(0)])
  expect manager.division.masks.size == 2 and manager.division.mask_of(0).count_ones() == 7
}

test "a task that starts to stream is moved in with the other stream" {
  var manager =
    without_targets(Terms.new(12, 2, [0, 0, 0]), Tariff { refill: 1, horizon: 1 }, [1, 1, 1])
  (loops, streams) = (cliff(1000, fits_in: 5), flat(9000))
  _ = manager.decide([loops, streams, loops])
  expect manager.division.members().sorted() == [[0, 2], [1]]
  for _ in 0..4 { _ = manager.decide([loops, streams, streams]) }
  expect manager.division.members().sorted() == [[0], [1, 2]]
}

// At first the loop needs every way, so all the tasks come to share one class.
test "of very many partings, those that could gain the most are tried" {
  terms = Terms.new(8, 2, List.filled(60, 0))
  var manager = without_targets(terms, Tariff { refill: 1, horizon: 1 }, List.filled(60, 1))
  var misses = List.filled(60, flat(0))
  misses[0] = cliff(1000, fits_in: 8)
  _ = manager.decide(misses)
  expect manager.division.masks.size == 1

  (misses[0], misses[50]) = (cliff(4000, fits_in: 7), flat(9000))
  _ = manager.decide(misses)
  expect manager.division.mask_of(50).count_ones() == 1

  manager.division = Division.of(terms, [8], List.filled(60, 0)) else panic("refused")
  expect manager.regroupings().any(groups => groups.any(group => group.tasks == [50]))
}

// The first task starts in four ways beside a slow stream, and a fast stream has the other four.
// Giving that class two more moves two ways. Putting the streams together moves all eight.
fn beside_a_slow_stream(misses: Curve, refill: RefillCycles) -> Decision {
  var manager =
    without_targets(Terms.new(8, 2, [0, 0, 0]), Tariff { refill, horizon: 1 }, [10, 10, 10])
  manager.decide([misses, flat(100), flat(9000)])
}

// Most of it fits in five ways. The rest needs seven, which the task only has if it's alone.
fn two_loops() -> Curve {
  curve_of(ways => cliff(900, fits_in: 5)[ways] + cliff(100, fits_in: 7)[ways])
}

test "the change that gains most after its refill is taken, and not the one that saves most" {
  expect beside_a_slow_stream(two_loops(), refill: 83)
    is :changed(Proposal { saving: 5000, moved: 0b1111_1111, .. })
  expect beside_a_slow_stream(two_loops(), refill: 84)
    is :changed(Proposal { saving: 4500, moved: 0b0011_0000, .. })
}

test "a resizing that pays is made when a regrouping wouldn't pay" {
  expect beside_a_slow_stream(two_loops(), refill: 1000)
    is :changed(Proposal { saving: 4500, cost: 2000, .. })
}

test "tasks aren't regrouped for a saving that resizing gives too, even if refills are free" {
  expect beside_a_slow_stream(cliff(1000, fits_in: 5), refill: 0)
    is :changed(Proposal { saving: 5000, moved: 0b0011_0000, .. })
}

// Ends an epoch, and returns the change that was made, or else the one that didn't pay.
fn change_or_unpaid(edit manager: Manager, samples: [Sample]) -> Proposal? {
  match manager.end_epoch(samples) {
    :changed(best) => best
    :kept => manager.unpaid_change()
  }
}

// A task's predicted misses, and those in the ways that it had and that a change would give it.
data Resized { misses: Curve, had: Int, gets: Int }

// Shows one epoch to two tasks, which the first one's minimum keeps apart. The epoch counts for
// half, so it has twice the misses that are to be predicted.
fn change_for_two_apart(
  counts: [[u8; 33]; 2],
  first_minimum: u8,
  horizon: Epochs,
  penalties: [Penalty],
  targets: [Target?],
) -> (Proposal, List<Resized>)? {
  before = even_division(Terms.new(32, 2, [1 + Int(first_minimum) % 31, 0]))
  var manager = Manager(before, Tariff { refill: 3, horizon }, penalties, targets)
  curves = counts.map(each => {
    falling = each.sorted().reversed()
    curve_of(ways => falling[ways])
  })

  samples = curves.map(misses => full_sample(curve_of(ways => 2 * misses[ways])))
  change = try change_or_unpaid(edit manager, samples)
  tasks = List.filled_by(2, task => {
    (had, gets) = (before.mask_of(task).count_ones(), change.division.mask_of(task).count_ones())
    Resized { misses: curves[task], had: curves[task][had], gets: curves[task][gets] }
  })

  (change, tasks)
}

// The claims take the predicted stalls on trust. Here they're worked out from the samples instead.
test "for tasks that don't share, a saving is the misses avoided times their penalties" (
  counts: [[u8; 33]; 2],
  penalties: [Penalty; 2],
  horizon: Epochs,
  first_minimum: u8,
) {
  (change, tasks) =
    change_for_two_apart(counts, first_minimum, horizon, penalties, [none, none]) else return

  var saved = 0
  for task, resized in tasks { saved += (resized.had - resized.gets) * penalties[task] }
  expect change.saving == saved * horizon
}

// The fines are worked out from the samples too.
test "for tasks that don't share, the part in fines is the fall in overrun times the fine" (
  counts: [[u8; 33]; 2],
  penalties: [Penalty; 2],
  targets: [Target; 2],
  first_minimum: u8,
) {
  (change, tasks) =
    change_for_two_apart(counts, first_minimum, 5, penalties, [targets[0], targets[1]]) else return

  var in_stalls = 0, in_fines = 0
  for task, resized in tasks {
    (target, penalty) = (targets[task], penalties[task])
    (had, gets) = (resized.had * penalty, resized.gets * penalty)
    work = resized.misses[0] * target.work
    allowed = (work + resized.misses[32] * penalty) * 100 / target.percent
    in_stalls += had - gets
    in_fines += (max(work + had - allowed, 0) - max(work + gets - allowed, 0)) * target.fine
  }

  expect change.in_fines == 5 * in_fines and change.saving == 5 * (in_stalls + in_fines)
}

// Only one loop can fit. The first has 500 cycles of overrun until it does, and the second stalls
// for 1,500 more than the first.
fn rival_loops(fine: Fine) -> Manager {
  target = Target { percent: 100, work: 1, fine }
  division = even_division(Terms.new(8, 2, [1, 0]))
  Manager(division, Tariff { refill: 1, horizon: 1 }, [1, 1], [target, none])
}

test "a target gets its ways only if its fines outweigh the other task's stalls" {
  (fine, ways) = each((2, 1), (4, 7))
  var manager = rival_loops(fine)
  _ = manager.decide([cliff(1000, fits_in: 7), cliff(4000, fits_in: 7)])
  expect manager.division.mask_of(0).count_ones() == ways
}

test "a change may add fines to avoid more stalls" {
  var manager = rival_loops(fine: 2)
  expect manager.decide([cliff(1000, fits_in: 4), cliff(4000, fits_in: 7)])
    is :changed(Proposal { saving: 500, in_fines: -1000, .. })
}

// Each task hit a billion times, and would miss every time in the one class that they share.
test "the greatest fines don't overflow" {
  set_time_limit(120s)
  target = Target { percent: 100, work: 1, fine: 1000 }
  tariff = Tariff { refill: 10.pow(15), horizon: 1_000_000 }
  terms = Terms.new(32, 1, List.filled(1024, 0))
  var manager = Manager(
    even_division(terms),
    tariff,
    List.filled(1024, 10_000),
    List.filled(1024, some(target)),
  )
  sample = full_sample(cliff(1_000_000_000, fits_in: 32))
  for edit demand in manager.demands {
    for _ in 0..6 { demand.learn(sample) }
  }

  expect manager.end_epoch(List.filled(1024, sample)) is :kept
  expect manager.present().fines > 10_000_000_000_000_000_000
}

// About half of the tasks get one, with fines from slight to the greatest.
fn random_targets(task_count: Int, edit rng: random.Rng) -> List<Target?> {
  fine = [1, 2, 100, 1000][rng.below(4)]
  List.filled_by(task_count, _ => {
    target = Target { percent: 10 * rng.between(4, 10), work: rng.between(1, 2), fine }
    if rng.below(2) == 0 { target } else { none }
  })
}

// Up to five tasks, some with promises. Refills are from free to dearer than most savings. The
// numbers are round, so that gains often tie.
fn random_manager(has_targets: Bool, edit rng: random.Rng) -> Manager {
  promises: List<Promise> = List.filled_by(rng.between(2, 5), _ => {
    if rng.below(4) == 0 { rng.between(1, 2) } else { 0 }
  })

  ways = rng.between(promises.sum() + 1, 11)
  classes = promises.count(promise => promise > 0) + rng.between(1, 4)
  tariff = Tariff { refill: 50 * rng.below(4) * rng.below(4), horizon: rng.between(1, 3) }
  terms = Terms.new(ways, classes, promises)
  penalties: List<Penalty> = promises.map(_ => rng.between(1, 2))
  if not has_targets { return without_targets(terms, tariff, penalties) }
  Manager(even_division(terms), tariff, penalties, random_targets(promises.size, edit rng))
}

// Each task may have a loop, random reads and a stream, or none of them.
fn random_misses(terms: Terms, edit rng: random.Rng) -> List<Curve> {
  List.filled_by(terms.task_count(), _ => {
    (edge, height) = (rng.between(1, terms.ways), 400 * rng.below(3))
    (slope, stream) = (50 * rng.below(2) * rng.below(3), 400 * rng.below(2) * rng.below(3))
    curve_of(size => stream + slope * max(terms.ways - size, 0) + cliff(height, edge)[size])
  })
}

// Gives each task in turn a random start, if there's room for it.
fn with_random_starts(terms: Terms, edit rng: random.Rng) -> Division {
  var starts: List<Start> = terms.promises.map(_ => 0), division = even_division(terms)
  for task in 0..starts.size {
    starts[task] = rng.below(terms.ways)
    division = first_division(terms.ways, terms.classes, terms.promises, starts) catch _ {
      starts[task] = 0
      continue
    }
  }

  division
}

// Shows `check` several decisions of a random manager, with the division that it had before each.
// It begins with starts and without.
fn for_random_decisions(seed: Int, check: fn(Manager, Division)) {
  var rng = random.new(seed), manager = random_manager(each(false, true), edit rng)
  if each(false, true) {
    manager.division = with_random_starts(manager.division.terms, edit rng)
  }

  for _ in 0..6 {
    before = manager.division
    _ = manager.decide(random_misses(before.terms, edit rng))
    check(manager, before)
  }
}

// Returns these classes in this order, at all the sizes that keep the minimums.
fn at_all_sizes(terms: Terms, class_of: [Size]) -> List<Division> {
  classes = Set.of(class_of).size
  all_sizes(classes, terms.ways).filter_map(sizes => Division.of(terms, sizes, class_of))
}

// The gain counts first, then how few ways move, and then how even the classes are.
fn Manager.merit(self, before: Division, after: Division) -> (i128, Int, Int) {
  saving = predict(before, @demands).loss() - predict(after, @demands).loss()
  moved = before.moved_ways(after).count_ones()
  squares = after.masks.sum(mask => mask.count_ones().pow(2))
  (saving * @tariff.horizon - moved * @tariff.refill, -moved, -squares)
}

test "no other sizes are better, for the classes that it chose or those that it had" (seed: u16) {
  for_random_decisions(seed, (manager, before) => {
    chosen = manager.merit(before, manager.division)
    for rival in at_all_sizes(before.terms, manager.division.class_of) {
      expect manager.merit(before, rival) <= chosen
    }

    for rival in at_all_sizes(before.terms, before.class_of) {
      expect manager.merit(before, rival).0 <= chosen.0
    }
  })
}

// The promised tasks stay in their order, and the shared class is tried at each place among them.
test "it never gains less than by putting all the unpromised tasks in one class" (seed: u16) {
  for_random_decisions(seed, (manager, before) => {
    promises = before.terms.promises
    promised = before.members().map(tasks => tasks[0]).filter(task => promises[task] > 0)
    for shared in 0..=promised.size {
      class_of: List<Size> = List.filled_by(promises.size, task => {
        promised.find(task).map(at => at + Int(at >= shared)) else shared
      })

      for rival in at_all_sizes(before.terms, class_of) {
        expect manager.merit(before, rival).0 <= manager.merit(before, manager.division).0
      }
    }
  })
}

// The other classes stay in their order, and the new one is tried at each place among them.
test "it never gains less than by giving one task a class of its own" (seed: u16) {
  for_random_decisions(seed, (manager, before) => {
    chosen = manager.merit(before, manager.division).0
    for task in 0..before.class_of.size {
      for place in 0..=before.masks.size {
        var class_of: List<Size> = before.class_of.map(class => class + Int(class >= place))
        class_of[task] = place
        for rival in at_all_sizes(before.terms, class_of) {
          expect manager.merit(before, rival).0 <= chosen
        }
      }
    }
  })
}

test "a division's predicted loss is the sum of its classes' forecasts" (seed: u16) {
  for_random_decisions(seed, (manager, before) => {
    var total: i128 = 0
    for class, tasks in before.members() {
      total += forecast(tasks, manager.demands)[before.masks[class].count_ones()]
    }

    expect predict(before, manager.demands).loss() == total
  })
}

test "no grouping gains more than its limit, at any sizes in any order" (seed: u16) {
  var rng = random.new(seed), manager = random_manager(each(false, true), edit rng)
  _ = manager.decide(random_misses(manager.division.terms, edit rng))
  var tried = manager.regroupings()
  for edit groups in tried {
    limit = manager.gain_limit(groups, manager.present(), manager.tariff)
    rng.shuffle(edit groups)
    for rival in at_all_sizes(manager.division.terms, classes_of(groups)) {
      expect manager.merit(manager.division, rival).0 <= limit
    }
  }
}

// Says whether two classes that parted could swap places, to put the first task lower, and do just
// as well.
fn Manager.has_untidy_tie(self, before: Division) -> Bool {
  members = @division.members()
  for high, upper in members {
    for low, lower in members[..high] {
      is_parted = lower.any(task => before.class_of[task] == before.class_of[upper[0]])
      if not is_parted or lower[0] < upper[0] { continue }
      swapped: List<Size> = @division.class_of.map(class => {
        if class == low { high } else if class == high { low } else { class }
      })

      best = at_all_sizes(before.terms, swapped).map(rival => @merit(before, rival)).max()
      if best == @merit(before, @division) { return true }
    }
  }

  false
}

// With seed 54816, one such swap allows another.
test "where a class parts and the order makes no difference, the first task is lower" (seed: u16) {
  for_random_decisions(each(seed, 54_816), (manager, before) => {
    expect not manager.has_untidy_tie(before)
  })
}

test "a kept division is explained by a change that saves cycles but doesn't pay" (seed: u16) {
  for_random_decisions(seed, (manager, before) => {
    if manager.division != before { return }
    if manager.unpaid_change() is some(change) {
      expect 0 < change.saving <= change.cost
    } else {
      least = predict(before, manager.demands).loss()
      for rival in at_all_sizes(before.terms, before.class_of) {
        expect predict(rival, manager.demands).loss() >= least
      }
    }
  })
}

// Each sampled access stands for an uneven number of real ones, so predictions are seldom whole.
fn uneven_samples(misses: [Curve], edit rng: random.Rng) -> List<Sample> {
  misses.map(curve => Sample { ..full_sample(curve), accesses: curve[0] * rng.between(7, 20) / 7 })
}

// A penalty changes nobody's misses. So if only one task has any, and none has a target, a class's
// forecast is that task's stalls.
fn stalls_of(task: TaskId, division: Division, untargeted: [Demand], unpenalized: [Demand]) -> Int {
  var demands = copy unpenalized
  demands[task] = untargeted[task]
  sharers = division.members()[division.class_of[task]]
  Int(forecast(sharers, demands)[division.mask_of(task).count_ones()])
}

test "a saving is the sum of the tasks' own, and some task always stalls less" (seed: u16) {
  var rng = random.new(seed), manager = random_manager(each(false, true), edit rng)
  var untargeted = manager.demands.map(demand => Demand(demand.penalty))
  var unpenalized = manager.demands.map(_ => Demand(penalty: 0))
  for _ in 0..6 {
    before = manager.division
    samples = uneven_samples(random_misses(before.terms, edit rng), edit rng)
    for task, sample in samples {
      untargeted[task].learn(sample)
      unpenalized[task].learn(sample)
    }

    change = change_or_unpaid(edit manager, samples) else continue
    falls = List.filled_by(samples.size, task => {
      stalls_of(task, before, untargeted, unpenalized)
        - stalls_of(task, change.division, untargeted, unpenalized)
    })

    expect falls.any(fall => fall > 0)
    expect change.saving - change.in_fines == falls.sum() * manager.tariff.horizon
  }
}

test "tasks that miss as much at every size are never moved, nor offered a saving" (seed: u16) {
  var rng = random.new(seed), manager = random_manager(each(false, true), edit rng)
  manager.tariff = Tariff { refill: 0, horizon: 1_000_000 }
  for _ in 0..6 {
    misses = manager.demands.map(_ => flat(rng.below(1000)))
    expect manager.end_epoch(uneven_samples(misses, edit rng)) is :kept
    expect manager.unpaid_change() is none
  }
}

test "targets don't change the first division, and with no fine they change none" (seed: u16) {
  var rng = random.new(seed), fined = random_manager(true, edit rng)
  (terms, penalties) = (fined.division.terms, fined.demands.map(demand => demand.penalty))
  free = fined.demands.map(demand => demand.target.map(target => Target { ..target, fine: 0 }))
  var unfined = Manager(even_division(terms), fined.tariff, penalties, free)
  var plain = without_targets(terms, fined.tariff, penalties)
  expect fined.division == plain.division
  for _ in 0..6 {
    misses = random_misses(terms, edit rng)
    expect unfined.decide(misses) == plain.decide(misses)
    expect unfined.unpaid_change() == plain.unpaid_change()
  }
}

// Runs a manager on random curves, and looks at each division from each task's side.
fn expect_sound_divisions(terms: Terms, targets: [Target?], edit rng: random.Rng) {
  (ways, promises, task_count) = (terms.ways, terms.promises, terms.task_count())
  var manager = Manager(
    even_division(terms),
    Tariff { refill: 20, horizon: 1 },
    List.filled(task_count, 1),
    targets,
  )
  for _ in 0..3 {
    _ = manager.decide(List.filled_by(task_count, _ => {
      (edge, height, slope) = (rng.below(ways + 2), rng.below(3) * 500, rng.below(3))
      curve_of(size => slope * max(ways - size, 0) + if size < edge { height } else { 0 })
    }))

    masks = List.filled_by(task_count, task => manager.division.mask_of(task))
    for way in 0..32 { expect masks.any(mask => has_way(mask, way)) == (way < ways) }
    for task, promise in promises {
      expect masks[task].count_ones() >= max(promise, 1)
      if promise > 0 { expect masks.count(mask => mask & masks[task] != 0) == 1 }
    }
  }
}

type FewClasses = Int where 1 <= it <= 6
type FewTasks = Int where 1 <= it <= 8

test "any tasks that are admitted get a sound division, whatever their curves" (
  ways: WayCount,
  classes: FewClasses,
  task_count: FewTasks,
  seed: u16,
) {
  var rng = random.new(seed)
  promises: List<Promise> = List.filled_by(task_count, _ => {
    if rng.below(4) == 0 { rng.between(1, ways.ceil_div(2)) } else { 0 }
  })

  terms = Terms.new(ways, classes, promises) catch _ { return }
  expect_sound_divisions(terms, List.filled(task_count, none), edit rng)
  expect_sound_divisions(terms, random_targets(task_count, edit rng), edit rng)
}

// The promises are of one way each, and are spread among the other tasks.
test "so do many tasks, when the classes or the ways only just go round" {
  set_time_limit(120s)
  (classes, promised, others) = each(
    (32, 32, 0),
    (32, 31, 200),
    (1000, 30, 100),
    (32, 0, 32),
    (32, 0, 33),
    (17, 8, 40),
    (1, 0, 200),
  )

  var rng = random.new(1)
  var promises: List<Promise> = List.filled_by(promised + others, task => Int(task < promised))
  rng.shuffle(edit promises)
  expect_sound_divisions(
    Terms.new(32, classes, promises),
    List.filled(promises.size, none),
    edit rng,
  )
}
