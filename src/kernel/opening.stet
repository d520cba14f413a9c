// The first division, which is made before anything is measured, and costs nothing.
import ./demand { Demand }
import ./division { Division }
import ./grouping { groupings }
import ./layout { lay_out }
import ./tariff { free_refills }
import ./terms { ClassCount, Promise, Terms }
import ./ways { WayCount, max_ways }

// The ways that a task has to itself in the first division, or 0 if it has no start.
pub type Start = Int where 0 <= it <= max_ways

// Starts that there's room for, but that would break a rule of every division.
pub type BadStart = below_minimum(task: Size) | ways_left_over(count: Int)

// The tasks that have a start take the lowest ways. The others divide the rest as if it were the
// whole cache. Takes a promise and a start for each task.
pub fn first_division(
  ways: WayCount,
  classes: ClassCount,
  promises: [Promise],
  starts: [Start],
) -> Division {
  require starts.size == promises.size

  // A start needs the same room as a promise of its size.
  reserved: List<Promise> = List.filled_by(starts.size, task => {
    if starts[task] > 0 { starts[task] } else { promises[task] }
  })

  _ = Terms.new(ways, classes, reserved)
  for task, start in starts {
    if 0 < start < promises[task] { fail BadStart.below_minimum(task) }
  }

  ways_left = ways - starts.sum()
  if ways_left > 0 and not starts.has(0) { fail BadStart.ways_left_over(ways_left) }

  var sizes = List<WayCount>(), class_of = List<Size>()
  var others = List<Size>()
  for task, start in starts {
    class_of.push(sizes.size)
    if start > 0 { sizes.push(start) } else { others.push(task) }
  }

  if not others.is_empty() {
    rest =
      even_division(Terms.new(ways_left, classes - sizes.size, others.map(task => promises[task])))
    for at, task in others { class_of[task] = sizes.size + rest.class_of[at] }
    for mask in rest.masks { sizes.push(mask.count_ones()) }
  }

  Division.of(Terms.new(ways, classes, promises), sizes, class_of)
    else panic("the first division breaks a rule")
}

// Gives the promises, and spreads the other ways evenly over as many classes as there can be.
pub fn even_division(terms: Terms) -> Division {
  claim result.terms == terms

  unmeasured = List.filled(terms.task_count(), Demand(penalty: 0))
  lay_out(terms, groupings(terms, unmeasured)[0], none, free_refills)
}
