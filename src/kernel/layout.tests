import random
import ./curve { Loss }
import ./demand { Demand }
import ./grouping { groupings, present_groups }
import ./samples { all_sizes, classes_of, looping, streaming }
import ./tariff { free_refills }
import ./terms { Promise }
import ./ways { WayCount }

fn each_alone(demands: [Demand]) -> List<Group> {
  List.filled_by(demands.size, task => Group([task], demands))
}

fn in_task_order(terms: Terms, sizes: [WayCount]) -> Division {
  Division.of(terms, sizes, List.filled_by(sizes.size, task => task)) else panic("refused")
}

test "a promise is given before any gain is weighed" {
  groups = each_alone([streaming(50), looping(900, fits_in: 3)])
  expect lay_out(Terms.new(8, 2, [6, 0]), groups, none, free_refills).masks
    == [0b0011_1111, 0b1100_0000]
}

test "ways that nobody gains from stay where they are, or else are spread evenly" {
  current = in_task_order(Terms.new(8, 2, [0, 0]), [2, 6])
  expect lay_out(current.terms, each_alone(List.filled(2, streaming(7))), current, free_refills)
    == current
  terms = Terms.new(8, 3, [0, 0, 0])
  expect lay_out(terms, each_alone(List.filled(3, streaming(0))), none, free_refills)
    == in_task_order(terms, [3, 3, 2])
}

test "a division that still suits is laid out as it was, whatever the order of the groups" {
  terms = Terms.new(8, 3, [0, 0, 0])
  current = in_task_order(terms, [1, 5, 2])
  groups = each_alone([streaming(50), looping(900, fits_in: 4), streaming(70)])
  expect lay_out(terms, groups.reversed(), current, free_refills) == current
}

test "the classes are reordered if that moves fewer ways" {
  terms = Terms.new(12, 3, [0, 0, 0])
  current = in_task_order(terms, [1, 5, 6])
  groups = each_alone([looping(900, fits_in: 6), looping(900, fits_in: 5), streaming(70)])
  next = lay_out(terms, groups, current, free_refills)
  expect [0, 1, 2].map(task => next.mask_of(task).count_ones()) == [6, 5, 1]
  expect current.moved_ways(in_task_order(terms, [6, 5, 1])).count_ones() == 10
  expect current.moved_ways(next).count_ones() == 7
}

test "only a group that's a class already holds any ways" {
  current =
    Division.of(Terms.new(8, 3, [0, 0, 0, 0]), [2, 5, 1], [0, 1, 1, 2]) else panic("refused")
  demands = List.filled(4, streaming(9))
  groups = [Group([0], demands), Group([1], demands), Group([2, 3], demands)]
  expect held_masks(groups, current) == [0b11, 0, 0]
}

// Tries every size for groups in this order, and returns the fewest ways that have to move for each
// to do as well as it does in `next`.
fn fewest_moved(current: Division, next: Division, order: [Group]) -> Int {
  class_of = classes_of(order)
  var fewest = current.terms.ways
  for sizes in all_sizes(order.size, current.terms.ways) {
    rival = Division.of(current.terms, sizes, class_of) else continue
    if order.all(group => losses_in(rival, group) <= losses_in(next, group)) {
      fewest = min(fewest, current.moved_ways(rival).count_ones())
    }
  }

  fewest
}

fn losses_in(division: Division, group: Group) -> Loss {
  group.losses[division.mask_of(group.tasks[0]).count_ones()]
}

// With seed 5137, swapping two classes that tie allows a better order.
test "no sizes that are as good move fewer ways, even if a class is put elsewhere" (seed: u16) {
  var rng = random.new(each(seed, 5137))
  (ways, classes, task_count) = (rng.between(7, 11), rng.between(3, 5), rng.between(3, 6))
  promises: List<Promise> =
    List.filled_by(task_count, task => if task == 0 { rng.below(3) } else { 0 })
  terms = Terms.new(ways, classes, promises)
  [earlier, demands] = List.filled_by(2, _ => {
    List.filled_by(task_count, _ => looping(rng.between(1, 900), fits_in: rng.below(6)))
  }) else panic("two epochs")

  current = lay_out(terms, groupings(terms, earlier)[0], none, free_refills)
  present = present_groups(current, demands)
  var tried = [present] + groupings(terms, demands)
  for at, edit groups in tried {
    rng.shuffle(edit groups)
    next = lay_out(terms, groups, current, free_refills)
    moved = current.moved_ways(next).count_ones()
    if at == 0 { expect moved <= fewest_moved(current, next, present) }

    chosen = present_groups(next, demands)
    for from in 0..chosen.size {
      for to in 0..chosen.size {
        var order = copy chosen
        order.insert(to, order.remove(from))
        expect moved <= fewest_moved(current, next, order)
      }
    }
  }
}

// Task 3 grows by five ways into the stream below it. Task 0 swaps places with the other stream,
// which moves seven.
test "one class after another is put elsewhere, for as long as that moves fewer ways" {
  terms = Terms.new(24, 6, List.filled(6, 0))
  current = in_task_order(terms, [1, 5, 6, 1, 5, 6])
  half = [looping(900, fits_in: 6), looping(900, fits_in: 5), streaming(70)]
  next = lay_out(terms, each_alone(half[..] + half), current, free_refills)
  expect current.moved_ways(next).count_ones() == 5 + 7
}

// The first loop saves 400 cycles in six ways. That moves seven if it swaps places with the idle
// task, which takes two steps, and more in any order that's one step away.
test "classes are reordered in steps that only pay together" {
  current = in_task_order(Terms.new(13, 4, List.filled(4, 0)), [1, 4, 4, 4])
  loops = [(400, 6), (400, 3), (0, 0), (400, 2)].map(((misses, ways)) => looping(misses, ways))
  next = lay_out(current.terms, each_alone(loops), current, Tariff { refill: 55, horizon: 1 })
  expect next.mask_of(0).count_ones() == 6 and current.moved_ways(next).count_ones() == 7
}

// Either loop could have the two ways that they shared, and the other two that the stream gives up.
test "of two tasks that part to either side of another class, the first gets the lower ways" {
  current =
    Division.of(Terms.new(9, 4, [0, 0, 0, 0]), [2, 4, 3], [0, 0, 1, 2]) else panic("refused")
  small = looping(900, fits_in: 2)
  groups = each_alone([small, small, looping(900, fits_in: 4), streaming(70)])
  expect lay_out(current.terms, groups, current, free_refills).class_of == [0, 2, 1, 3]
}

test "the first division is as even as the minimums allow" (ways: WayCount, seed: u16) {
  var rng = random.new(seed), promises = List<Promise>()
  for _ in 0..rng.between(1, 6) { promises.push(rng.below(2) * rng.below(ways / 2 + 1)) }
  terms = Terms.new(ways, promises.size, promises) catch _ { return }
  first = lay_out(
    terms,
    groupings(terms, List.filled(promises.size, streaming(0)))[0],
    none,
    free_refills,
  )
  for task, promise in promises {
    size = first.mask_of(task).count_ones()
    expect size == promise or first.masks.all(mask => mask.count_ones() >= size - 1)
  }
}
