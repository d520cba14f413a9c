// Examples of the manager's decisions, and then its short cuts, which only this file can reach.
// The tests of random managers are in decisions/.
import random
import ./curve { Curve, curve_of }
import ./managers { at_all_sizes, decide, merit, random_manager, random_misses, without_targets }
import ./opening { even_division, first_division }
import ./samples { classes_of, cliff, flat, full_sample }
import ./target { Fine }
import ./tariff { Epochs, RefillCycles }
import ./terms { Terms }

fn two_tasks(refill: RefillCycles, horizon: Epochs) -> Manager {
  without_targets(Terms.new(8, 2, [0, 0]), Tariff { refill, horizon }, [10, 10])
}

// After one epoch the loop's misses count for 500, so two more ways would save 5,000 cycles in
// each.
fn loop_and_stream() -> List<Curve> { [cliff(1000, fits_in: 6), flat(4000)] }

test "it changes for a saving above the cost, and not for one that only equals it" {
  var eager = two_tasks(refill: 7499, horizon: 3), even = two_tasks(refill: 7500, horizon: 3)
  expect decide(edit eager, loop_and_stream())
    is :changed(Proposal { saving: 15_000, cost: 14_998, .. })
  expect eager.division.masks == [0b0011_1111, 0b1100_0000]
  expect decide(edit even, loop_and_stream()) is :kept
  expect even.unpaid_change() is some(Proposal { saving: 15_000, cost: 15_000, .. })
  expect even.division.masks == [0b0000_1111, 0b1111_0000]
}

// The loop starts five ways short, and the stream with all the rest.
test "a start is left for a saving above the cost, and not for one that only equals it" {
  division = first_division(8, 2, [0, 0], [1, 7])
  var eager = Manager(division, Tariff { refill: 2999, horizon: 3 }, [10, 10], [none, none])
  var even = Manager(division, Tariff { refill: 3000, horizon: 3 }, [10, 10], [none, none])
  expect decide(edit eager, loop_and_stream())
    is :changed(Proposal { saving: 15_000, cost: 14_995, .. })
  expect decide(edit even, loop_and_stream()) is :kept and even.division == division
}

test "a task may lose its start, but never its minimum" {
  division = first_division(8, 2, [2, 0], [6, 0])
  var manager = Manager(division, Tariff { refill: 1, horizon: 1 }, [1, 1], [none, none])
  _ = decide(edit manager, [flat(0), curve_of(ways => 100 * max(8 - ways, 0))])
  expect manager.division.masks == [0b0000_0011, 0b1111_1100]
}

test "a steady workload is left alone after one change, even if refills are free" {
  var manager = two_tasks(refill: 0, horizon: 1)
  expect decide(edit manager, loop_and_stream()) is :changed(_)
  for _ in 0..20 { expect decide(edit manager, loop_and_stream()) is :kept }
}

test "the ways go to the task whose misses cost more" {
  var manager = without_targets(Terms.new(8, 2, [0, 0]), Tariff { refill: 1, horizon: 1 }, [10, 30])
  _ = decide(edit manager, [cliff(2000, fits_in: 7), cliff(1000, fits_in: 7)])
  expect manager.division.mask_of(1).count_ones() == 7
}

// Each task starts with four ways, and the loop would save 5,000 cycles in seven.
test "ways are taken from the stream next door, without shifting the other streams" {
  tariff = Tariff { refill: 1000, horizon: 1 }
  var manager = without_targets(Terms.new(16, 4, [0, 0, 0, 0]), tariff, [10, 10, 10, 10])
  expect decide(edit manager, [cliff(1000, fits_in: 7), flat(900), flat(900), flat(900)])
    is :changed(Proposal { saving: 5000, moved: 0b0111_0000, .. })
}

// The loop needs seven of the eight ways, so the idle tasks can't each keep one.
test "of groupings that gain the same, the one with more classes wins" {
  var manager =
    without_targets(Terms.new(8, 3, [0, 0, 0]), Tariff { refill: 0, horizon: 1 }, [1, 1, 1])
  _ = decide(edit manager, [cliff(1000, fits_in: 7), flat(0), flat(0)])
  expect manager.division.masks.size == 2 and manager.division.mask_of(0).count_ones() == 7
}

test "a task that starts to stream is moved in with the other stream" {
  var manager =
    without_targets(Terms.new(12, 2, [0, 0, 0]), Tariff { refill: 1, horizon: 1 }, [1, 1, 1])
  (loops, streams) = (cliff(1000, fits_in: 5), flat(9000))
  _ = decide(edit manager, [loops, streams, loops])
  expect manager.division.members().sorted() == [[0, 2], [1]]
  for _ in 0..4 { _ = decide(edit manager, [loops, streams, streams]) }
  expect manager.division.members().sorted() == [[0], [1, 2]]
}

// The first task starts in four ways beside a slow stream, and a fast stream has the other four.
// Giving that class two more moves two ways. Putting the streams together moves all eight.
fn beside_a_slow_stream(misses: Curve, refill: RefillCycles) -> Decision {
  var manager =
    without_targets(Terms.new(8, 2, [0, 0, 0]), Tariff { refill, horizon: 1 }, [10, 10, 10])
  decide(edit manager, [misses, flat(100), flat(9000)])
}

// Most of it fits in five ways. The rest needs seven, which the task only has if it's alone.
fn two_loops() -> Curve {
  curve_of(ways => cliff(900, fits_in: 5)[ways] + cliff(100, fits_in: 7)[ways])
}

test "the change that gains most after its refill is taken, and not the one that saves most" {
  expect beside_a_slow_stream(two_loops(), refill: 83)
    is :changed(Proposal { saving: 5000, moved: 0b1111_1111, .. })
  expect beside_a_slow_stream(two_loops(), refill: 84)
    is :changed(Proposal { saving: 4500, moved: 0b0011_0000, .. })
}

test "a resizing that pays is made when a regrouping wouldn't pay" {
  expect beside_a_slow_stream(two_loops(), refill: 1000)
    is :changed(Proposal { saving: 4500, cost: 2000, .. })
}

test "tasks aren't regrouped for a saving that resizing gives too, even if refills are free" {
  expect beside_a_slow_stream(cliff(1000, fits_in: 5), refill: 0)
    is :changed(Proposal { saving: 5000, moved: 0b0011_0000, .. })
}

// Only one loop can fit. The first has 500 cycles of overrun until it does, and the second stalls
// for 1,500 more than the first.
fn rival_loops(fine: Fine) -> Manager {
  target = Target { percent: 100, work: 1, fine }
  division = even_division(Terms.new(8, 2, [1, 0]))
  Manager(division, Tariff { refill: 1, horizon: 1 }, [1, 1], [target, none])
}

test "a target gets its ways only if its fines outweigh the other task's stalls" {
  (fine, ways) = each((2, 1), (4, 7))
  var manager = rival_loops(fine)
  _ = decide(edit manager, [cliff(1000, fits_in: 7), cliff(4000, fits_in: 7)])
  expect manager.division.mask_of(0).count_ones() == ways
}

test "a change may add fines to avoid more stalls" {
  var manager = rival_loops(fine: 2)
  expect decide(edit manager, [cliff(1000, fits_in: 4), cliff(4000, fits_in: 7)])
    is :changed(Proposal { saving: 500, in_fines: -1000, .. })
}

// Each task hit a billion times, and would miss every time in the one class that they share.
test "the greatest fines don't overflow" {
  set_time_limit(120s)
  target = Target { percent: 100, work: 1, fine: 1000 }
  tariff = Tariff { refill: 10.pow(15), horizon: 1_000_000 }
  terms = Terms.new(32, 1, List.filled(1024, 0))
  var manager = Manager(
    even_division(terms),
    tariff,
    List.filled(1024, 10_000),
    List.filled(1024, some(target)),
  )
  sample = full_sample(cliff(1_000_000_000, fits_in: 32))
  for edit demand in manager.demands {
    for _ in 0..6 { demand.learn(sample) }
  }

  expect manager.end_epoch(List.filled(1024, sample)) is :kept
  expect manager.present().fines > 10_000_000_000_000_000_000
}

// At first the loop needs every way, so all the tasks come to share one class.
test "of very many partings, those that could gain the most are tried" {
  terms = Terms.new(8, 2, List.filled(60, 0))
  var manager = without_targets(terms, Tariff { refill: 1, horizon: 1 }, List.filled(60, 1))
  var misses = List.filled(60, flat(0))
  misses[0] = cliff(1000, fits_in: 8)
  _ = decide(edit manager, misses)
  expect manager.division.masks.size == 1

  (misses[0], misses[50]) = (cliff(4000, fits_in: 7), flat(9000))
  _ = decide(edit manager, misses)
  expect manager.division.mask_of(50).count_ones() == 1

  manager.division = Division.of(terms, [8], List.filled(60, 0)) else panic("refused")
  expect manager.regroupings().any(groups => groups.any(group => group.tasks == [50]))
}

test "no grouping gains more than its limit, at any sizes in any order" (seed: u16) {
  var rng = random.new(seed), manager = random_manager(each(false, true), edit rng)
  _ = decide(edit manager, random_misses(manager.division.terms, edit rng))
  var tried = manager.regroupings()
  for edit groups in tried {
    limit = manager.gain_limit(groups, manager.present(), manager.tariff)
    rng.shuffle(edit groups)
    for rival in at_all_sizes(manager.division.terms, classes_of(groups)) {
      expect merit(manager, manager.division, rival).0 <= limit
    }
  }
}
