// Checks that random managers' divisions cover the cache and keep the promises.
import random
import /src/kernel/curve { curve_of }
import /src/kernel/manager { Manager }
import /src/kernel/managers { decide, random_targets }
import /src/kernel/opening { even_division }
import /src/kernel/target { Target }
import /src/kernel/tariff { Tariff }
import /src/kernel/terms { Promise, Terms }
import /src/kernel/ways { WayCount, has_way }

// Runs a manager on random curves, and looks at each division from each task's side.
fn expect_sound_divisions(terms: Terms, targets: [Target?], edit rng: random.Rng) {
  (ways, promises, task_count) = (terms.ways, terms.promises, terms.task_count())
  var manager = Manager(
    even_division(terms),
    Tariff { refill: 20, horizon: 1 },
    List.filled(task_count, 1),
    targets,
  )
  for _ in 0..3 {
    _ = decide(edit manager, List.filled_by(task_count, _ => {
      (edge, height, slope) = (rng.below(ways + 2), rng.below(3) * 500, rng.below(3))
      curve_of(size => slope * max(ways - size, 0) + if size < edge { height } else { 0 })
    }))

    masks = List.filled_by(task_count, task => manager.division.mask_of(task))
    for way in 0..32 { expect masks.any(mask => has_way(mask, way)) == (way < ways) }
    for task, promise in promises {
      expect masks[task].count_ones() >= max(promise, 1)
      if promise > 0 { expect masks.count(mask => mask & masks[task] != 0) == 1 }
    }
  }
}

type FewClasses = Int where 1 <= it <= 6
type FewTasks = Int where 1 <= it <= 8

test "any tasks that are admitted get a sound division, whatever their curves" (
  ways: WayCount,
  classes: FewClasses,
  task_count: FewTasks,
  seed: u16,
) {
  var rng = random.new(seed)
  promises: List<Promise> = List.filled_by(task_count, _ => {
    if rng.below(4) == 0 { rng.between(1, ways.ceil_div(2)) } else { 0 }
  })

  terms = Terms.new(ways, classes, promises) catch _ { return }
  expect_sound_divisions(terms, List.filled(task_count, none), edit rng)
  expect_sound_divisions(terms, random_targets(task_count, edit rng), edit rng)
}

// The promises are of one way each, and are spread among the other tasks.
test "so do many tasks, when the classes or the ways only just go round" {
  set_time_limit(120s)
  (classes, promised, others) = each(
    (32, 32, 0),
    (32, 31, 200),
    (1000, 30, 100),
    (32, 0, 32),
    (32, 0, 33),
    (17, 8, 40),
    (1, 0, 200),
  )

  var rng = random.new(1)
  var promises: List<Promise> = List.filled_by(promised + others, task => Int(task < promised))
  rng.shuffle(edit promises)
  expect_sound_divisions(
    Terms.new(32, classes, promises),
    List.filled(promises.size, none),
    edit rng,
  )
}
