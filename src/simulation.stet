// Runs a scenario on two machines at once: one whose cache is left shared, and one whose cache the
// manager divides. Each task reads the same sequence of lines on both, at whatever pace it can.
import parallel
import ./geometry { no_line }
import ./kernel/division { Division, ways_are_private }
import ./kernel/manager { Decision, Manager }
import ./kernel/monitor { Monitor, Sample }
import ./kernel/terms { TaskId }
import ./kernel/ways { has_way }
import ./machine/machine { Counters, Machine, changes_hands }
import ./machine/workload { owner_of }
import ./outcome { Outcome }
import ./scenario { Scenario }

pub type Simulation {
  shared: Machine,
  divided: Machine,
  monitors: List<Monitor>,
  pub readonly manager: Manager,
  pub readonly outcomes: List<Outcome>,
}
  // The manager's division is always the one that's in force.
  claim @divided.obeys(@manager.division)

// A promised task has its minimum on the machine, and nobody else's data is in those ways.
pub proof fn promise_is_kept(simulation: Simulation, task: TaskId) {
  require task < simulation.manager.division.terms.promises.size
  require simulation.manager.division.terms.promises[task] > 0
  claim simulation.divided.masks()[task].count_ones()
    >= simulation.manager.division.terms.promises[task]
  claim every set in 0..simulation.divided.cache.geometry.sets {
    every way in 0..32 {
      line = simulation.divided.cache.line_at(set, way)
      if has_way(simulation.divided.masks()[task], way) {
        line == no_line or owner_of(line) == task
      }
    }
  }

  division = simulation.manager.division
  masks = simulation.divided.masks()
  prove every other in 0..masks.size {
    if other != task {
      every way in 0..32 {
        not (has_way(masks[task], way) and has_way(masks[other], way))
      }
    }
  } by {
    ways_are_private(division, task, other)
  }
}

pub fn Simulation.new(scenario: Scenario) -> Simulation {
  // The manager goes by the scenario's own first division, promises, prices and targets.
  claim result.manager.division == scenario.first_division
    and result.manager.tariff == scenario.tariff
  claim result.manager.penalties() == scenario.workloads.map(workload => workload.penalty)
  claim result.manager.targets() == scenario.targets

  workloads = scenario.workloads
  penalties = workloads.map(workload => workload.penalty)
  manager = Manager(scenario.first_division, scenario.tariff, penalties, scenario.targets)
  shared = Machine(scenario.geometry, workloads, scenario.epoch_cycles, scenario.seed)
  var divided = copy shared
  divided.apply(manager.division)
  Simulation {
    shared,
    divided,
    monitors: List.filled(workloads.size, Monitor(scenario.geometry, scenario.sampled_sets)),
    manager,
    outcomes: List.filled_by(
      workloads.size,
      task => Outcome(scenario.targets[task], penalties[task]),
    ),
  }
}

// Runs one epoch, and returns what each task's monitor saw in it.
pub fn Simulation.run_epoch(edit self) -> List<Sample> {
  // Each sample is scaled by the accesses that its own task made on the divided machine.
  claim result.size == @outcomes.size
  claim every task, sample in result {
    sample.accesses == @outcomes[task].divided.accesses - (old @outcomes)[task].divided.accesses
  }

  // An epoch is unsampled just when the task worked and its monitor saw none of it.
  claim every task, sample in result {
    (now, before) = (@outcomes[task], (old @outcomes)[task])
    now.epochs_worked == before.epochs_worked + Int(sample.accesses > 0)
      and now.epochs_unsampled
        == before.epochs_unsampled + Int(sample.accesses > 0 and sample.seen == 0)
  }

  claim @manager == old @manager

  (shared, divided) = parallel.both_complete(
    () => @shared.run_epoch((_, _) => {}),
    () => @divided.run_epoch((task, line) => @monitors[task].observe(line)),
  )

  var samples = List<Sample>()
  for task, edit outcome in @outcomes {
    sample = @monitors[task].take_sample(divided[task].accesses)
    outcome.add_epoch(shared[task], divided[task], sample, @manager.division.terms.ways)
    samples.push(sample)
  }

  samples
}

// Lets the manager decide the next epoch's division, and puts it in force.
pub fn Simulation.redivide(edit self, samples: [Sample]) -> Decision {
  claim @manager.division.terms == old @manager.division.terms
    and @manager.tariff == old @manager.tariff
  claim @manager.penalties() == (old @manager).penalties()
  claim @manager.targets() == (old @manager).targets()

  // The ways that are emptied are exactly the ways that were priced.
  claim every set in 0..@divided.cache.geometry.sets {
    every way in 0..32 {
      @divided.cache.line_at(set, way)
        == if result is :changed(proposal) and has_way(proposal.moved, way) {
          no_line
        } else {
          (old @divided).cache.line_at(set, way)
        }
    }
  }

  decision = @manager.end_epoch(samples)
  if decision is :changed(_) {
    @divided.apply(@manager.division)
    proof moves_agree(old @divided, old @manager.division, @divided, @manager.division)
  }

  decision
}

// The machine and the manager each work out which ways move, and they find the same ones.
proof fn moves_agree(machine: Machine, division: Division, later: Machine, next: Division) {
  require machine.obeys(division), later.obeys(next), division.terms == next.terms
  claim every way in 0..32 {
    changes_hands(way, machine.masks(), later.masks()) == has_way(division.moved_ways(next), way)
  }

  prove every task in 0..division.class_of.size {
    machine.masks()[task] == division.mask_of(task) and later.masks()[task] == next.mask_of(task)
  }
}
