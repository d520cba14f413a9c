// The lemmas for prediction.stet.
part of prediction

// So `without_hits` adds up the same stalls as the rest of `forecast` would.
proof fn flat_stalls_add_up(stalls: [Curve], tasks: [TaskId], demands: [Demand]) {
  require stalls.size == tasks.size, every task in tasks { task < demands.size }
  require every task in tasks { demands[task].stalls_alone(0) returns _ }
  require every sharer, own in stalls {
    every cycles in own { cycles == demands[tasks[sharer]].stalls_alone(0) }
  }

  claim every ways in 0..=max_ways {
    stalls.sum(own => own[ways]) == tasks.sum(task => demands[task].stalls_alone(0))
  }
}

// A task's fine falls only if its stalls do, so every saving begins with some task's stalls.
pub proof fn saving_helps(before: Division, after: Division, demands: [Demand]) {
  require predict(before, demands) returns _, predict(after, demands) returns _
  require predict(after, demands).loss() < predict(before, demands).loss()
  claim helps_a_task(before, after, demands)

  if helps_a_task(before, after, demands) { return }
  (had, gets) = (stalls_by_task(before, demands), stalls_by_task(after, demands))
  (paid, pays) = (fines_by_task(had, demands), fines_by_task(gets, demands))
  prove every task in 0..demands.size { had[task] <= gets[task] }
  prove every task in 0..demands.size { paid[task] <= pays[task] }
  prove had.sum() <= gets.sum()
  prove paid.sum() <= pays.sum()
}
