// Predicts the cycles that tasks would lose in the next epoch, in stalls and in fines.
//
// There are two ways to ask. The search for a division goes by `forecast`, which gives one class's
// losses at every size. The division that it finds is then priced by `predict`, which goes task by
// task, so that a saving can be traced to a task that stalls less.
//
// The two must agree: a division's predicted loss is the sum of its classes' forecasts at their
// sizes. Otherwise the search would pass over changes that pay. No proof says that they do, so
// tests check one by the other.
import ./curve { Curve, Loss, LossCurve, zero_curve }
import ./demand { Demand }
import ./division { Division }
import ./sharing { own_stalls, sets_with_hits, stalls_after_hits }
import ./terms { TaskId }
import ./ways { max_ways }

// The cycles that some tasks would lose to misses, and be fined, in a shared class of each size.
pub data Forecast { stalls: Curve, fines: LossCurve }

pub fn Forecast.losses(self) -> LossCurve {
  claim every ways, loss in result { loss == @stalls[ways] + @fines[ways] }

  var losses = copy @fines
  for ways, edit loss in losses { loss += Loss(@stalls[ways]) }
  losses
}

pub fn forecast(tasks: [TaskId], demands: [Demand]) -> Forecast {
  // Without targets, or with no fine, only stalls count.
  claim if every task in tasks { not is_fined(demands[task]) } {
    every fine in result.fines { fine == 0 }
  }

  sets = sets_with_hits(tasks, demands)
  if sets.is_empty() { return without_hits(tasks, demands) }

  var stalls = zero_curve, fines: LossCurve = [0; max_ways + 1]
  for sharer, own in stalls_after_hits(tasks, demands, sets) {
    demand = demands[tasks[sharer]]
    for ways, edit total in stalls { total += own[ways] }
    if demand.target is none { continue }
    for ways, edit total in fines { total += fine_for(demand, own[ways]) }
  }

  Forecast { stalls, fines }
}

// This is only here for speed. Tasks that miss every time lose the same at every size, so it gives
// what the rest of `forecast` would, without a curve for each of hundreds of tasks.
fn without_hits(tasks: [TaskId], demands: [Demand]) -> Forecast {
  var stalls = 0, fines: Loss = 0
  for task in tasks {
    own = demands[task].stalls_alone(0)
    stalls += own
    fines += fine_for(demands[task], own)
  }

  Forecast { stalls: [stalls; max_ways + 1], fines: [fines; max_ways + 1] }
}

// The cycles that all the tasks would lose to misses in one epoch, and be fined for it.
pub data Prediction { stalls: Int, fines: Loss }

pub fn Prediction.loss(self) -> i128 { i128(@stalls) + @fines }

pub fn predict(division: Division, demands: [Demand]) -> Prediction {
  stalls = stalls_by_task(division, demands)
  Prediction { stalls: stalls.sum(), fines: fines_by_task(stalls, demands).sum() }
}

fn fines_by_task(stalls: [Int], demands: [Demand]) -> List<Loss> {
  claim result.size == stalls.size
  claim every task, fine in result { fine == fine_for(demands[task], stalls[task]) }

  List.filled_by(stalls.size, task => fine_for(demands[task], stalls[task]))
}

fn stalls_by_task(division: Division, demands: [Demand]) -> List<Int> {
  claim result.size == demands.size

  var stalls = List.filled(demands.size, 0)
  for class, tasks in division.members() {
    ways = division.masks[class].count_ones()
    for sharer, own in own_stalls(tasks, demands) { stalls[tasks[sharer]] = own[ways] }
  }

  stalls
}

spec fn is_fined(demand: Demand) -> Bool { demand.target is some(target) and target.fine > 0 }

// Returns a task's fine, given its own stalls in whole cycles.
inline fn fine_for(demand: Demand, stalls: Int) -> Loss {
  claim is_fined(demand) or result == 0

  target = demand.target else return 0
  work = demand.work(target.work)
  time_alone = work + demand.stalls_alone(max_ways)
  Loss(target.overrun(work + stalls, time_alone) * target.fine)
}

pub spec fn helps_a_task(before: Division, after: Division, demands: [Demand]) -> Bool {
  any task in 0..demands.size {
    stalls_by_task(after, demands)[task] < stalls_by_task(before, demands)[task]
  }
}

// A task's fine falls only if its stalls do, so every saving begins with some task's stalls.
pub proof fn saving_helps(before: Division, after: Division, demands: [Demand]) {
  require predict(before, demands) returns _, predict(after, demands) returns _
  require predict(after, demands).loss() < predict(before, demands).loss()
  claim helps_a_task(before, after, demands)

  if helps_a_task(before, after, demands) { return }
  (had, gets) = (stalls_by_task(before, demands), stalls_by_task(after, demands))
  (paid, pays) = (fines_by_task(had, demands), fines_by_task(gets, demands))
  prove every task in 0..demands.size { had[task] <= gets[task] }
  prove every task in 0..demands.size { paid[task] <= pays[task] }
  prove had.sum() <= gets.sum()
  prove paid.sum() <= pays.sum()
}
