// The first division, which is made before anything is measured, and costs nothing.
part proofs/opening

import ./demand { Demand }
import ./division { Division }
import ./grouping { groupings }
import ./layout { lay_out }
import ./tariff { free_refills }
import ./terms { ClassCount, Promise, Terms, max_tasks }
import ./ways { WayCount, max_ways }

// The ways that a task has to itself in the first division, or 0 if it has no start.
pub type Start = Int where 0 <= it <= max_ways

// Starts that there's room for, but that would break a rule of every division.
pub type BadStart = below_minimum(task: Size) | ways_left_over(count: Int)

// The tasks that have a start take the lowest ways. The others divide the rest as if it were the
// whole cache. Takes a promise and a start for each task.
pub fn first_division(
  ways: WayCount,
  classes: ClassCount,
  promises: [Promise],
  starts: [Start],
) -> Division {
  require starts.size == promises.size
  claim succeeds == can_start(ways, classes, promises, starts)
  claim if succeeds { has_starts(result, starts) }
  claim if succeeds {
    result.terms.ways == ways
      and result.terms.classes == classes
      and result.terms.promises == promises
  }

  // A start needs the same room as a promise of its size.
  reserved: List<Promise> = List.filled_by(starts.size, task => {
    if starts[task] > 0 { starts[task] } else { promises[task] }
  })

  others = promises_of_others(promises, starts)
  proof room_adds_up(promises, starts, reserved, others, starts.size)

  // This is called only for its refusal, if the ways or the classes are short. The division's own
  // terms come later, and have just the promises.
  _ = Terms.new(ways, classes, reserved)
  for task, start in starts {
    if 0 < start < promises[task] { fail BadStart.below_minimum(task) }
  }

  ways_left = ways - starts.sum()
  if ways_left > 0 and not starts.has(0) { fail BadStart.ways_left_over(ways_left) }

  rest: Division? = if others.is_empty() {
    none
  } else {
    even_division(Terms.new(ways_left, classes - count_given(starts), others))
  }

  put_starts_below(Terms.new(ways, classes, promises), starts, rest)
}

// Each start is a class of exactly that many ways, just above those that were listed before it, and
// no other task is in it.
spec fn has_starts(division: Division, starts: [Start]) -> Bool {
  starts.size == division.class_of.size and every task, own in division.class_of {
    if starts[task] > 0 {
      division.masks[own].count_ones() == starts[task]
        and division.masks[own].trailing_zeros() == starts[..task].sum()
        and division.class_of.count(class => class == own) == 1
    }
  }
}

// No start is below its minimum. The starts and the other minimums fit, with a way and a class for
// any tasks that have neither, and no way is left without a task.
spec fn can_start(ways: Int, classes: Int, promises: [Promise], starts: [Start]) -> Bool {
  others = promises_of_others(promises, starts)
  1 <= starts.size <= max_tasks
    and every task, start in starts { start == 0 or start >= promises[task] }
    and starts.sum() + others.sum() + Int(others.has(0)) <= ways
    and count_given(starts) + count_given(others) + Int(others.has(0)) <= classes
    and (starts.sum() == ways or not others.is_empty())
}

// Counts the tasks that are given any ways. It takes starts or promises, since 0 is none for both.
fn count_given(ways_by_task: [Start]) -> Size { ways_by_task.count(ways => ways > 0) }

// Returns the promises of the tasks that have no start.
fn promises_of_others(promises: [Promise], starts: [Start]) -> List<Promise> {
  proved require starts.size == promises.size
  claim result.size == starts.size - count_given(starts)
  claim every task, start in starts {
    if start == 0 {
      result.get(task - count_given(starts[..task])) == promises[task]
    }
  }

  var others = List<Promise>()
  for task, start in starts {
    invariant others.size == task - count_given(starts[..task])

    if start == 0 { others.push(promises[task]) }
  }

  others
}

// `rest` divides what the starts leave among the other tasks, if there are any.
fn put_starts_below(terms: Terms, starts: [Start], rest: Division?) -> Division {
  proved require starts.size == terms.promises.size
  proved require every task, start in starts { start == 0 or start >= terms.promises[task] }
  proved require if rest is some(upper) {
    upper.terms.ways == terms.ways - starts.sum()
      and upper.terms.classes == terms.classes - count_given(starts)
      and upper.terms.promises == promises_of_others(terms.promises, starts)
  } else {
    starts.sum() == terms.ways and count_given(starts) == starts.size <= terms.classes
  }

  claim result.terms == terms and has_starts(result, starts)
  claim never panics

  given = count_given(starts)
  upper_classes: List<Size> = rest?.class_of else []
  upper_sizes: List<WayCount> = rest?.sizes() else []
  var sizes = List<WayCount>(), class_of = List<Size>()
  for task, start in starts {
    invariant class_of.size == task and sizes.size == count_given(starts[..task])
    invariant sizes.sum() == starts[..task].sum()
    invariant 0 <= task - sizes.size <= upper_classes.size and sizes.size <= given
    invariant every done, own in class_of {
      if starts[done] > 0 {
        own < sizes.size
          and sizes[own] == starts[done]
          and sizes[..own].sum() == starts[..done].sum()
      } else {
        upper_classes.get(done - count_given(starts[..done])) == own - given
      }
    }

    invariant is_stacked(class_of, sizes.size, given, upper_classes[..task - sizes.size])

    prove count_given(starts) == count_given(starts[..task + 1]) + count_given(starts[task + 1..])
    if start > 0 {
      class_of.push(sizes.size)
      sizes.push(start)
    } else {
      class_of.push(given + upper_classes[task - sizes.size])
    }
  }

  all_sizes = sizes + upper_sizes

  // Division.of has nothing to refuse: every class has a task, and no task that has a start or a
  // promise is short of ways or has a neighbor.
  prove is_stacked(class_of, given, given, upper_classes)
  proof none_is_empty(class_of, given, upper_classes, all_sizes.size - given)
  prove class_of.all(class => class < all_sizes.size)
  prove every task, own in class_of {
    if starts[task] > 0 {
      all_sizes[own] == starts[task]
        and all_sizes[..own].sum() == starts[..task].sum()
        and tasks_in(class_of, own) == 1
    }
  } by {
    stays_alone(class_of, given, upper_classes, own)
  }

  prove every task, own in class_of {
    if starts[task] == 0 and terms.promises[task] > 0 {
      all_sizes[own] >= terms.promises[task] and tasks_in(class_of, own) == 1
    }
  } by {
    if starts[task] == 0 and terms.promises[task] > 0 and rest is some(upper) {
      at = task - count_given(starts[..task])
      prove upper.terms.promises[at] > 0 and upper.class_of[at] == own - given
      prove tasks_in(upper.class_of, upper.class_of[at]) == 1
    }

    stays_alone(class_of, given, upper_classes, own)
  }

  Division.of(terms, all_sizes, class_of) else panic("the first division breaks a rule")
}

// Gives the promises, and spreads the other ways evenly over as many classes as there can be.
pub fn even_division(terms: Terms) -> Division {
  claim result.terms == terms

  unmeasured = List.filled(terms.task_count(), Demand(penalty: 0))
  lay_out(terms, groupings(terms, unmeasured)[0], none, free_refills)
}
