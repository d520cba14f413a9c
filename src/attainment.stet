// How close a task has come to its target, going by what it really did.
import ./kernel/demand { Penalty }
import ./kernel/target { Target }
import ./machine/machine { Counters }

// The cycles that some accesses took, and that they'd have taken alone in the whole cache. A long
// run's time alone may not fit in an Int, since it comes from estimates.
pub data Times { real: i128 = 0, alone: i128 = 0 }

pub type Attainment {
  pub readonly target: Target,
  pub readonly penalty: Penalty,
  pub readonly total: Times = Times {},
  pub readonly epochs_met: Size = 0,
  pub readonly latest_miss: Times? = none,  // the latest epoch's, if it missed the target
}

pub fn Attainment.new(target: Target, penalty: Penalty) -> Attainment {
  Attainment { target, penalty }
}

// Takes what the task did in an epoch, and that epoch's estimate of its misses with all the ways.
pub fn Attainment.add_epoch(edit self, real: Counters, misses_alone: Int) {
  claim @target == old @target and @penalty == old @penalty

  // An epoch is met just when the task ran, and at the speed that it asked for.
  claim @epochs_met
    == old @epochs_met + Int(
      real.accesses != 0
        and (real.accesses * @target.work + misses_alone * @penalty) * 100
          >= (real.accesses * @target.work + real.misses * @penalty) * @target.percent
    )

  @latest_miss = none
  if real.accesses == 0 { return }
  work = real.accesses * @target.work
  (time, time_alone) = (work + real.misses * @penalty, work + misses_alone * @penalty)
  @total = Times { real: @total.real + time, alone: @total.alone + time_alone }
  if @target.overrun(time, time_alone) == 0 {
    @epochs_met += 1
  } else {
    @latest_miss = Times { real: time, alone: time_alone }
  }
}

test "an epoch is met if it has no overrun, and an idle one is neither met nor missed" {
  var attainment = Attainment(Target { percent: 50, work: 10, fine: 0 }, penalty: 20)
  attainment.add_epoch(Counters { accesses: 100, misses: 60 }, misses_alone: 5)
  expect attainment.latest_miss is none
  attainment.add_epoch(Counters { accesses: 100, misses: 61 }, misses_alone: 5)
  expect attainment.latest_miss == Times { real: 2220, alone: 1100 }
  attainment.add_epoch(Counters {}, misses_alone: 0)
  expect attainment.latest_miss is none and attainment.total == Times { real: 4420, alone: 2200 }
  expect attainment.epochs_met == 1
}
