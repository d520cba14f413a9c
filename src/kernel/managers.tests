// Managers for tests, plain and random, and the rival divisions to judge their choices by.
import random
import ./curve { Curve, curve_of }
import ./demand { Penalty }
import ./division { Division }
import ./manager { Decision, Manager }
import ./opening { Start, even_division, first_division }
import ./prediction { predict }
import ./samples { all_sizes, cliff, full_sample }
import ./target { Target }
import ./tariff { Tariff }
import ./terms { Promise, Terms }

pub fn decide(edit manager: Manager, misses: [Curve]) -> Decision {
  manager.end_epoch(misses.map(curve => full_sample(curve)))
}

pub fn without_targets(terms: Terms, tariff: Tariff, penalties: [Penalty]) -> Manager {
  Manager(even_division(terms), tariff, penalties, List.filled(penalties.size, none))
}

// About half of the tasks get one, with fines from slight to the greatest.
pub fn random_targets(task_count: Int, edit rng: random.Rng) -> List<Target?> {
  fine = [1, 2, 100, 1000][rng.below(4)]
  List.filled_by(task_count, _ => {
    target = Target { percent: 10 * rng.between(4, 10), work: rng.between(1, 2), fine }
    if rng.below(2) == 0 { target } else { none }
  })
}

// Up to five tasks, some with promises. Refills are from free to dearer than most savings. The
// numbers are round, so that gains often tie.
pub fn random_manager(has_targets: Bool, edit rng: random.Rng) -> Manager {
  promises: List<Promise> = List.filled_by(rng.between(2, 5), _ => {
    if rng.below(4) == 0 { rng.between(1, 2) } else { 0 }
  })

  ways = rng.between(promises.sum() + 1, 11)
  classes = promises.count(promise => promise > 0) + rng.between(1, 4)
  tariff = Tariff { refill: 50 * rng.below(4) * rng.below(4), horizon: rng.between(1, 3) }
  terms = Terms.new(ways, classes, promises)
  penalties: List<Penalty> = promises.map(_ => rng.between(1, 2))
  if not has_targets { return without_targets(terms, tariff, penalties) }
  Manager(even_division(terms), tariff, penalties, random_targets(promises.size, edit rng))
}

// Each task may have a loop, random reads and a stream, or none of them.
pub fn random_misses(terms: Terms, edit rng: random.Rng) -> List<Curve> {
  List.filled_by(terms.task_count(), _ => {
    (edge, height) = (rng.between(1, terms.ways), 400 * rng.below(3))
    (slope, stream) = (50 * rng.below(2) * rng.below(3), 400 * rng.below(2) * rng.below(3))
    curve_of(size => stream + slope * max(terms.ways - size, 0) + cliff(height, edge)[size])
  })
}

// Gives each task in turn a random start, if there's room for it.
fn with_random_starts(terms: Terms, edit rng: random.Rng) -> Division {
  var starts: List<Start> = terms.promises.map(_ => 0), division = even_division(terms)
  for task in 0..starts.size {
    starts[task] = rng.below(terms.ways)
    division = first_division(terms.ways, terms.classes, terms.promises, starts) catch _ {
      starts[task] = 0
      continue
    }
  }

  division
}

// Returns a new manager for the same tasks, which begins in this division and at these prices.
pub fn restarted(manager: Manager, division: Division, tariff: Tariff) -> Manager {
  penalties = manager.demands.map(demand => demand.penalty)
  targets = manager.demands.map(demand => demand.target)
  Manager(division, tariff, penalties, targets)
}

// Shows `check` several decisions of a random manager, with the division that it had before each.
// It begins with starts and without.
pub fn for_random_decisions(seed: Int, check: fn(Manager, Division)) {
  var rng = random.new(seed), manager = random_manager(each(false, true), edit rng)
  if each(false, true) {
    started = with_random_starts(manager.division.terms, edit rng)
    manager = restarted(manager, started, manager.tariff)
  }

  for _ in 0..6 {
    before = manager.division
    _ = decide(edit manager, random_misses(before.terms, edit rng))
    check(manager, before)
  }
}

// Returns these classes in this order, at all the sizes that keep the minimums.
pub fn at_all_sizes(terms: Terms, class_of: [Size]) -> List<Division> {
  classes = Set.of(class_of).size
  all_sizes(classes, terms.ways).filter_map(sizes => Division.of(terms, sizes, class_of))
}

// The gain counts first, then how few ways move, and then how even the classes are.
pub fn merit(manager: Manager, before: Division, after: Division) -> (i128, Int, Int) {
  saving = predict(before, manager.demands).loss() - predict(after, manager.demands).loss()
  moved = before.moved_ways(after).count_ones()
  squares = after.masks.sum(mask => mask.count_ones().pow(2))
  (saving * manager.tariff.horizon - moved * manager.tariff.refill, -moved, -squares)
}
