// Runs a scenario on two machines at once: one whose cache is left shared, and one whose cache the
// manager divides. Each task reads the same sequence of lines on both, at whatever pace it can.
import parallel
import ./kernel/manager { Decision, Manager }
import ./kernel/monitor { Monitor, Sample }
import ./machine/machine { Counters, Machine }
import ./scenario { Scenario }

// What a task has done so far on each machine.
pub data Outcome { shared: Counters = Counters {}, divided: Counters = Counters {} }

pub type Simulation {
  shared: Machine,
  divided: Machine,
  monitors: List<Monitor>,
  pub readonly manager: Manager,
  pub readonly outcomes: List<Outcome>,
}
  claim @divided.cache.geometry.ways == @manager.division.terms.ways

pub fn Simulation.new(scenario: Scenario) -> Simulation {
  // The manager goes by the scenario's own promises and prices.
  claim result.manager.division.terms == scenario.terms and result.manager.tariff == scenario.tariff
  claim result.manager.penalties() == scenario.workloads.map(workload => workload.penalty)

  workloads = scenario.workloads
  manager = Manager(scenario.terms, scenario.tariff, workloads.map(workload => workload.penalty))
  shared = Machine(scenario.geometry, workloads, scenario.epoch_cycles, scenario.seed)
  var divided = copy shared
  divided.apply(manager.division)
  Simulation {
    shared,
    divided,
    monitors: List.filled(workloads.size, Monitor(scenario.geometry, scenario.sampled_sets)),
    manager,
    outcomes: List.filled(workloads.size, Outcome {}),
  }
}

// Runs one epoch, and returns what each task's monitor saw in it.
pub fn Simulation.run_epoch(edit self) -> List<Sample> {
  // Each sample is scaled by the accesses that its own task made on the divided machine.
  claim result.size == @outcomes.size
  claim every task, sample in result {
    sample.accesses == @outcomes[task].divided.accesses - (old @outcomes)[task].divided.accesses
  }

  (shared, divided) = parallel.both_complete(
    () => @shared.run_epoch((_, _) => {}),
    () => @divided.run_epoch((task, line) => @monitors[task].observe(line)),
  )

  var samples = List<Sample>()
  for task, edit outcome in @outcomes {
    outcome.shared.add(shared[task])
    outcome.divided.add(divided[task])
    samples.push(@monitors[task].take_sample(divided[task].accesses))
  }

  samples
}

// Lets the manager decide the next epoch's division, and puts it in force.
pub fn Simulation.redivide(edit self, samples: [Sample]) -> Decision {
  decision = @manager.end_epoch(samples)
  if decision is :changed(_) { @divided.apply(@manager.division) }
  decision
}
