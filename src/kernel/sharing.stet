// Predicts each task's stalls in a class that it shares.
import ./curve { Curve, curve_of, zero_curve }
import ./demand { Demand, parts_per_miss }
import ./filling { Filler, fill_set, parts_per_way, way_bits }
import ./terms { TaskId }
import ./ways { max_ways }

// Returns the stalls of each of these tasks, in a class of each size that they share. Each task's
// are rounded by themselves, so they don't depend on its partners unless its misses do.
pub fn own_stalls(tasks: [TaskId], demands: [Demand]) -> List<Curve> {
  stalls_after_hits(tasks, demands, sets_with_hits(tasks, demands))
}

// Leaves out the sets that these tasks would overfill before any of them hit. A class of hundreds
// usually overfills them all, and this finds that out far sooner than filling them would.
pub fn sets_with_hits(tasks: [TaskId], demands: [Demand]) -> List<Size> {
  var together = copy demands[tasks[0]].onsets
  for task in tasks[1..] {
    onsets = demands[task].onsets
    for set, edit onset in together { onset.add(onsets[set]) }
  }

  var sets = List<Size>()
  for set, onset in together {
    if onset.may_hit() { sets.push(set) }
  }

  sets
}

// Each set is predicted by itself, since tasks whose data is in different sets don't compete. Only
// `sets` can have any hits.
pub fn stalls_after_hits(tasks: [TaskId], demands: [Demand], sets: [Size]) -> List<Curve> {
  claim result.size == tasks.size
  claim if sets.is_empty() {
    every sharer, own in result {
      every stalls in own { stalls == demands[tasks[sharer]].stalls_alone(0) }
    }
  }

  // Until the end, each item of a curve but the first holds only the change from the one before.
  var stalls = List.filled(tasks.size, zero_curve)
  for sharer, task in tasks { stalls[sharer][0] = demands[task].stall_parts(0) }

  var fillers = List<Filler>()
  for set in sets {
    fillers.clear()
    for sharer, task in tasks {
      demand = demands[task]
      if demand.onsets[set].misses > 0 { fillers.push(Filler(sharer, demand.by_set[set])) }
    }

    fill_set(edit fillers, (sharer, parts_needed, avoided) => {
      credit(edit stalls[sharer], parts_needed, avoided * demands[tasks[sharer]].penalty)
    })
  }

  for edit own in stalls { own = whole_cycles(own) }
  stalls
}

// If accesses need 3.25 ways on average, three quarters of them hit in 3 and the rest in 4.
fn credit(edit changes: Curve, parts_needed: Int, saved: Int) {
  (ways, fraction) = (parts_needed / parts_per_way, parts_needed % parts_per_way)
  later = Int((i128(saved) * fraction) >> way_bits)
  changes[ways] -= saved - later
  if ways < max_ways { changes[ways + 1] -= later }
}

// Adds up the changes from each size to the next, and rounds down.
fn whole_cycles(changes: Curve) -> Curve {
  claim if every ways in 1..=max_ways { changes[ways] == 0 } {
    every cycles in result { cycles == changes[0] / parts_per_miss }
  }

  var parts = copy changes
  for ways in 1..=max_ways {
    invariant if every later in 1..=max_ways { changes[later] == 0 } {
      every done in 0..ways { parts[done] == changes[0] }
    }

    parts[ways] += parts[ways - 1]
  }

  curve_of(ways => parts[ways] / parts_per_miss)
}
