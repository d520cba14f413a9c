// Checks random managers' choices against their rivals at every size. The manager searches by
// `forecast`, and the rivals are judged by `predict`.
import /src/kernel/division { Division }
import /src/kernel/manager { Manager }
import /src/kernel/managers { at_all_sizes, for_random_decisions, merit }
import /src/kernel/prediction { forecast, predict }

test "a division's predicted loss is the sum of its classes' forecasts" (seed: u16) {
  for_random_decisions(seed, (manager, before) => {
    var total: i128 = 0
    for class, tasks in before.members() {
      total += forecast(tasks, manager.demands)[before.masks[class].count_ones()]
    }

    expect predict(before, manager.demands).loss() == total
  })
}

test "no other sizes are better, for the classes that it chose or those that it had" (seed: u16) {
  for_random_decisions(seed, (manager, before) => {
    chosen = merit(manager, before, manager.division)
    for rival in at_all_sizes(before.terms, manager.division.class_of) {
      expect merit(manager, before, rival) <= chosen
    }

    for rival in at_all_sizes(before.terms, before.class_of) {
      expect merit(manager, before, rival).0 <= chosen.0
    }
  })
}

// The promised tasks stay in their order, and the shared class is tried at each place among them.
test "it never gains less than by putting all the unpromised tasks in one class" (seed: u16) {
  for_random_decisions(seed, (manager, before) => {
    promises = before.terms.promises
    promised = before.members().map(tasks => tasks[0]).filter(task => promises[task] > 0)
    for shared in 0..=promised.size {
      class_of: List<Size> = List.filled_by(promises.size, task => {
        promised.find(task).map(at => at + Int(at >= shared)) else shared
      })

      for rival in at_all_sizes(before.terms, class_of) {
        expect merit(manager, before, rival).0 <= merit(manager, before, manager.division).0
      }
    }
  })
}

// The other classes stay in their order, and the new one is tried at each place among them.
test "it never gains less than by giving one task a class of its own" (seed: u16) {
  for_random_decisions(seed, (manager, before) => {
    chosen = merit(manager, before, manager.division).0
    for task in 0..before.class_of.size {
      for place in 0..=before.masks.size {
        var class_of: List<Size> = before.class_of.map(class => class + Int(class >= place))
        class_of[task] = place
        for rival in at_all_sizes(before.terms, class_of) {
          expect merit(manager, before, rival).0 <= chosen
        }
      }
    }
  })
}

// Says whether two classes that parted could swap places, to put the first task lower, and do just
// as well.
fn has_untidy_tie(manager: Manager, before: Division) -> Bool {
  members = manager.division.members()
  for high, upper in members {
    for low, lower in members[..high] {
      is_parted = lower.any(task => before.class_of[task] == before.class_of[upper[0]])
      if not is_parted or lower[0] < upper[0] { continue }
      swapped: List<Size> = manager.division.class_of.map(class => {
        if class == low { high } else if class == high { low } else { class }
      })

      best = at_all_sizes(before.terms, swapped).map(rival => merit(manager, before, rival)).max()
      if best == merit(manager, before, manager.division) { return true }
    }
  }

  false
}

// With seed 54816, one such swap allows another.
test "where a class parts and the order makes no difference, the first task is lower" (seed: u16) {
  for_random_decisions(each(seed, 54_816), (manager, before) => {
    expect not has_untidy_tie(manager, before)
  })
}

test "a kept division is explained by a change that saves cycles but doesn't pay" (seed: u16) {
  for_random_decisions(seed, (manager, before) => {
    if manager.division != before { return }
    if manager.unpaid_change() is some(change) {
      expect 0 < change.saving <= change.cost
    } else {
      least = predict(before, manager.demands).loss()
      for rival in at_all_sizes(before.terms, before.class_of) {
        expect predict(rival, manager.demands).loss() >= least
      }
    }
  })
}
