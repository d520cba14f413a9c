// What a task has done so far in a run, on each machine.
import ./attainment { Attainment }
import ./kernel/demand { Penalty }
import ./kernel/monitor { Sample }
import ./kernel/target { Target }
import ./kernel/ways { WayCount }
import ./machine/machine { Counters }

// A target is judged on the divided machine, and that's where the epochs are counted: those with an
// access, and those of them with none in a sampled set.
pub type Outcome {
  pub readonly shared: Counters = Counters {},
  pub readonly divided: Counters = Counters {},
  pub readonly attainment: Attainment?,
  pub readonly epochs_worked: Size = 0,
  pub readonly epochs_unsampled: Size = 0,
}
  claim if @attainment is some(attainment) { attainment.epochs_met <= @epochs_worked }
  // It's never said to have met every epoch while the run as a whole falls short.
  claim if @attainment is some(attainment) and attainment.epochs_met == @epochs_worked {
    attainment.total.alone * 100 >= attainment.total.real * attainment.target.percent
  }

pub fn Outcome.new(target: Target?, penalty: Penalty) -> Outcome {
  Outcome { attainment: target.map(wanted => Attainment(wanted, penalty)) }
}

// Takes what the task did in an epoch on each machine, and its sample from the divided one.
pub fn Outcome.add_epoch(
  edit self,
  shared: Counters,
  divided: Counters,
  sample: Sample,
  cache_ways: WayCount,
) {
  require divided.accesses >= 0
  claim @divided.accesses == old @divided.accesses + divided.accesses
  claim @epochs_worked == old @epochs_worked + Int(divided.accesses > 0)
  claim @epochs_unsampled == old @epochs_unsampled + Int(divided.accesses > 0 and sample.seen == 0)

  @shared.add(shared)
  @divided.add(divided)
  if edit @attainment is some(attainment) {
    attainment.add_epoch(divided, sample.misses()[cache_ways])
  }

  if divided.accesses > 0 {
    @epochs_worked += 1
    if sample.seen == 0 { @epochs_unsampled += 1 }
  }
}

test "an idle epoch isn't counted" {
  var outcome = Outcome(Target { percent: 50, work: 10, fine: 0 }, penalty: 20)
  for accesses in [100, 100, 0] {
    sample = Sample { misses_by_set: [], seen: 0, accesses }
    outcome.add_epoch(Counters { accesses: 1 }, Counters { accesses }, sample, 4)
  }

  expect outcome.epochs_worked == 2 and outcome.epochs_unsampled == 2
}
