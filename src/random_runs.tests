// Small random scenarios for tests, and a record of what each task did in each epoch of a run.
import random
import ./geometry { Line }
import ./kernel/monitor { Sample }
import ./machine/machine { Counters }
import ./machine/plain { pattern_in }
import ./machine/workload { Generator }
import ./outcome { Outcome }
import ./scenario { Scenario }
import ./simulation { Simulation }

// The machine of a random scenario, and what its run and its tasks are drawn from.
pub data Mix {
  ways: Int,
  sets: Int,
  cycles: Int,
  fewest_epochs: Int,
  fewest_tasks: Int,
  works: List<Int>,
  most_lines: Int,  // in a buffer
}

// Up to four tasks that differ in every setting, and change what they do as they run. Their names
// aren't in alphabetical order. The first may have a minimum, and is given the lines in `extra`.
pub fn random_text(mix: Mix, seed: Int, extra: Str = "") -> Text {
  var rng = random.new(seed)
  var text = "ways {mix.ways}\nsets {mix.sets}\ncycles {mix.cycles}\nseed {seed}\n"
  text.add("sampled {1 << rng.below(3)}\nclasses {rng.between(2, 4)}\n")
  text.add("epochs {rng.between(mix.fewest_epochs, 6)}\nrefill {rng.below(2) * rng.below(200)}\n")
  for task in 0..rng.between(mix.fewest_tasks, 4) {
    text.add("task t{3 - task}\nwork {mix.works[rng.below(mix.works.size)]}\n")
    if task == 0 { text.add("minimum {rng.below(mix.ways)}\n{extra}") }
    if rng.below(3) > 0 { text.add("penalty {rng.below(100)}\n") }
    if rng.below(2) == 0 { text.add("target {rng.between(50, 100)}\n") }
    for _ in 0..2 {
      size = 64 * rng.between(1, mix.most_lines)
      phases: List<Text> = ["idle", "stream", "loop {size}", "random {size}", "skewed {size}"]
      text.add("{phases[rng.below(phases.size)]} for {rng.between(1, 3)}\n")
    }
  }

  text
}

// Runs an epoch. Returns its samples, and what each task did in it on the divided machine.
pub fn run_counted_epoch(edit simulation: Simulation) -> (List<Sample>, List<Counters>) {
  before = simulation.outcomes.map(outcome => outcome.divided)
  samples = simulation.run_epoch()
  counts = List.filled_by(before.size, task => {
    after = simulation.outcomes[task].divided
    Counters {
      accesses: after.accesses - before[task].accesses,
      misses: after.misses - before[task].misses,
    }
  })

  (samples, counts)
}

// One task's epoch on the divided machine. `sampled_lines` owes nothing to the task's monitor.
pub data TaskEpoch { counters: Counters, sample: Sample, sampled_lines: List<Line> }

pub data Replay { epochs_by_task: List<List<TaskEpoch>>, outcomes: List<Outcome> }

// Runs a scenario, and makes each task's accesses again to see which were in the sampled sets.
pub fn replay(scenario: Scenario) -> Replay {
  stride = u64(scenario.geometry.sets / scenario.sampled_sets)
  var simulation = Simulation(scenario)
  var generators = List.filled_by(scenario.names.size, task => Generator(task, scenario.seed))
  var epochs_by_task = List.filled(scenario.names.size, List<TaskEpoch>())
  for epoch in 0..scenario.epochs {
    (samples, counts) = run_counted_epoch(edit simulation)
    for task, counters in counts {
      var sampled_lines = List<Line>()
      for _ in 0..counters.accesses {
        pattern = pattern_in(scenario.workloads[task], epoch) else panic("an idle task ran")
        line = generators[task].next_line(pattern)
        if line % stride == 0 { sampled_lines.push(line) }
      }

      epochs_by_task[task].push(TaskEpoch { counters, sample: samples[task], sampled_lines })
    }

    _ = simulation.redivide(samples)
  }

  Replay { epochs_by_task, outcomes: simulation.outcomes }
}
