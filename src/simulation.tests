import ./geometry { Line }
import ./kernel/samples { misses_alone }
import ./machine/plain { PlainMachine }
import ./random_runs { Mix, random_text, replay, run_counted_epoch }

// A way of this cache is 1K.
const small_machine = "ways 8\nsets 16\nsampled 4\ncycles 60000\n"
const converter = "task convert\nwork 20\npenalty 20\nstream\n"

type Run { outcomes: List<Outcome>, ways: List<List<Int>>, changes: Int }

// `ways` has the number that each task holds after each epoch.
fn run(text: Str, machine: Str = small_machine) -> Run {
  scenario = Scenario.parse(machine + text)
  var simulation = Simulation(scenario), ways = List<List<Int>>(), changes = 0
  for _ in 0..scenario.epochs {
    samples = simulation.run_epoch()
    if simulation.redivide(samples) is :changed(_) { changes += 1 }
    division = simulation.manager.division
    ways.push(List.filled_by(samples.size, task => division.mask_of(task).count_ones()))
  }

  Run { outcomes: simulation.outcomes, ways, changes }
}

test "a renderer is rescued from a conversion, which loses nothing" {
  result = run("epochs 10\ntask render\nloop 6K\n{converter}")
  [render, convert] = result.outcomes else panic("two tasks")
  expect result.changes == 1 and result.ways[9] == [6, 2]
  expect render.divided.accesses > 4 * render.shared.accesses
  expect convert.divided == convert.shared
}

test "the ways follow the work from one task to another" {
  result = run("epochs 12\ntask a\nloop 7K for 6\nidle\ntask b\nidle for 6\nloop 7K")
  expect result.ways[5] == [7, 1] and result.ways[11] == [1, 7] and result.changes == 2
}

test "many small tasks aren't each given a way that the renderer needs" {
  small_tasks = List.filled_by(8, i => "task small{i}\nwork 200\nloop 64\n").join("")
  result = run("epochs 6\nclasses 3\ntask render\nloop 5K\n{converter}{small_tasks}")
  render = result.outcomes[0]
  expect render.divided.accesses > 3 * render.shared.accesses
}

// Only three ways aren't promised, so the large loop can never fit, and belongs with the stream.
test "a loop is rescued in the ways that a promise leaves" {
  loops = "task small\nloop 2K\ntask large\nloop 4K\n"
  result = run("epochs 10\nclasses 3\n{loops}task b\nstream\ntask render\nminimum 5\nloop 5K")
  small = result.outcomes[0].divided
  expect 10 * small.misses < small.accesses
}

fn loses_under_a_tenth(outcome: Outcome) -> Bool {
  10 * outcome.divided.accesses > 9 * outcome.shared.accesses
}

test "a loop isn't starved of ways that idle tasks hold" {
  tasks = "task render\nloop 1900K\ntask a\nidle\ntask b\nidle\ntask c\nidle"
  expect loses_under_a_tenth(run(tasks, machine: "").outcomes[0])
}

// The two loops only fit together, so all four tasks have come to share the cache by epoch 7.
test "a task that wakes as a stream is parted from its class as soon as that pays" {
  tasks = "task a\nloop 7503\ntask b\nidle for 7\nstream\ntask c\nloop 8998\ntask d\nidle"
  ways = run(tasks, machine: "sets 16\ncycles 78000\nepochs 8\nclasses 2\n").ways
  expect ways[6] == [16, 16, 16, 16] and ways[7] == [15, 1, 15, 15]
}

test "a loop isn't left a way short for a smaller gain elsewhere" {
  tasks = "task index\nwork 100\nskewed 800K\ntask render\nwork 20\nloop 1000K\ntask nap\nidle"
  expect loses_under_a_tenth(run(tasks, machine: "ways 12\n").outcomes[1])
}

test "a loop gets the one way that it lacks as soon as that pays" {
  tasks = "task render\nloop 1152K\ntask a\nidle\ntask b\nidle\ntask search\nrandom 64M"
  expect run(tasks, machine: "ways 32\nhorizon 1\nepochs 1\n").ways == [[9, 7, 8, 8]]
}

test "nothing moves if a refill is too dear" {
  expect run("epochs 6\nrefill 1000000\ntask render\nloop 6K\n{converter}").changes == 0
}

// The two tasks would have had four ways each anyway.
test "starts that give the usual first division change nothing in the run" {
  tasks = "epochs 9\ntask a\nloop 7K for 3\nidle for 3\ntask b\nskewed 9K for 4\nloop 6K\n"
  started = tasks.replace("task a\n", "task a\nstart 4\n") + each("", "start 4")
  expect run(started) == run(tasks) and run(tasks).changes > 1
}

test "a task that's alone runs the same on both machines" {
  outcome = run("epochs 3\ntask a\n{each("random 12K", "skewed 20K", "loop 3K")}").outcomes[0]
  expect outcome.divided == outcome.shared and outcome.shared.misses > 0
}

// The promised task's 48 lines are read once at the start, and at most once more for each change.
test "whatever its neighbors do, data that fits in a task's minimum stays there" {
  neighbor = each("stream", "loop 7K", "random 9K for 2\nidle for 2")
  others = "task b\nwork 10\n{neighbor}\ntask c\nloop 4K for 3\nstream for 3\n{converter}"
  result = run("epochs 8\nclasses {each(2, 3)}\ntask a\nminimum 3\nwork 400\nloop 3K\n{others}")
  expect result.ways.all(ways => ways[0] >= 3)
  expect result.outcomes[0].divided.misses <= 48 * (1 + result.changes)
}

type FewWays = Int where 2 <= it <= 8

// The tasks are busy, and a buffer may fill the cache. It's tried as it is, and with the greatest
// start that its first task can have.
fn random_scenario(ways: FewWays, seed: Int) -> Scenario {
  mix = Mix {
    ways,
    sets: 4,
    cycles: 5000,
    fewest_epochs: 5,
    fewest_tasks: 2,
    works: List.filled_by(41, more => 20 + more),
    most_lines: 4 * ways,
  }

  Scenario.parse(random_text(mix, seed, extra: each("", "start {ways - 1}\n")))
}

// Each task's sampled lines are read again, in a plain cache of each size that it has to itself.
test "the estimates are the misses that each task would have had alone" (ways: FewWays, seed: u16) {
  for epochs in replay(random_scenario(ways, seed)).epochs_by_task {
    var lines = List<Line>()
    for epoch in epochs {
      (earlier, seen, accesses) = (lines.size, epoch.sampled_lines.size, epoch.counters.accesses)
      lines.extend(epoch.sampled_lines)
      expect epoch.sample.seen == seen and epoch.sample.accesses == accesses
      estimates = epoch.sample.misses()
      for size in 0..=ways {
        misses = misses_alone(lines, 4, size) - misses_alone(lines[..earlier], 4, size)
        expect estimates[size] == if seen == 0 { 0 } else { misses * accesses / seen }
      }
    }
  }
}

// The plain machine empties the ways that the manager priced, and not those that it works out
// itself.
test "both machines hit and miss as plain ones do, through every change" (
  ways: FewWays,
  seed: u16,
) {
  scenario = random_scenario(ways, seed)
  task_count = scenario.names.size
  every_way = u32((1 << ways) - 1)
  var simulation = Simulation(scenario)
  var shared = PlainMachine(scenario.geometry, scenario.workloads, scenario.seed)
  var divided = PlainMachine(scenario.geometry, scenario.workloads, scenario.seed)
  for epoch in 0..scenario.epochs {
    masks = List.filled_by(task_count, task => simulation.manager.division.mask_of(task))
    shared.run_epoch(epoch, scenario.epoch_cycles, List.filled(task_count, every_way))
    divided.run_epoch(epoch, scenario.epoch_cycles, masks)
    samples = simulation.run_epoch()
    expect simulation.outcomes.map(outcome => outcome.shared) == shared.totals
    expect simulation.outcomes.map(outcome => outcome.divided) == divided.totals
    if simulation.redivide(samples) is :changed(proposal) { divided.cache.flush(proposal.moved) }
  }
}

// The two tests above vouch for the counts and the estimates.
test "a target is judged by the divided machine and each epoch's own estimate" (
  ways: FewWays,
  seed: u16,
) {
  scenario = random_scenario(ways, seed)
  replayed = replay(scenario)
  for task, workload in scenario.workloads {
    var times = List<(Int, Int)>()
    for epoch in replayed.epochs_by_task[task] {
      work = epoch.sample.accesses * workload.work
      alone = work + epoch.sample.misses()[ways] * workload.penalty
      if work > 0 {
        times.push((work + epoch.counters.misses * workload.penalty, alone))
      }
    }

    found = replayed.outcomes[task].attainment
    expect found.map(each => each.target) == scenario.targets[task]
    attainment = found else continue
    expect attainment.total.real == times.sum(epoch => epoch.0)
    expect attainment.total.alone == times.sum(epoch => epoch.1)
    expect replayed.outcomes[task].epochs_worked == times.size
    expect attainment.epochs_met
      == times.count(((time, alone)) => time <= alone * 100 / attainment.target.percent)
  }
}

// Both are the cycles saved in one epoch, on the accesses that the tasks made before the change.
type Savings { predicted: Int, real: Int }

// Runs an epoch to fill the cache, and returns the accesses that each task makes in the next.
fn Simulation.steady_accesses(edit self) -> List<Int> {
  _ = @run_epoch()
  (_, counts) = run_counted_epoch(edit self)
  counts.map(counters => counters.accesses)
}

// The real saving comes from the tasks' speeds alone, so it owes nothing to the manager's sums.
// The epochs are long, so that the luck of the random reads is small beside the saving.
fn savings_of_first_change(tasks: Str) -> Savings {
  scenario = Scenario.parse("ways 8\nsets 16\ncycles 6000000\nhorizon 3\nrefill 0\n{tasks}")
  var simulation = Simulation(scenario)
  before = simulation.steady_accesses()
  :changed(proposal) = simulation.redivide(simulation.run_epoch()) else panic("nothing changed")
  after = simulation.steady_accesses()

  cycles = scenario.epoch_cycles
  var real = 0
  for task, accesses in before { real += cycles - cycles * accesses / after[task] }

  // The manager has been told of one epoch, which counts for half.
  Savings { predicted: 2 * Int(proposal.saving) / 3, real }
}

test "a predicted saving is what the machine then saves, to within 1%" {
  tasks = each(
    "{converter}task render\npenalty 300\nloop 6K",
    "task render\npenalty 70\nloop 6K\n{converter}",
    // One task's loss is taken from the other's gain.
    "task a\npenalty 30\nrandom 8K\ntask b\npenalty 400\nloop 7K",
    "task a\npenalty 20\nrandom 6K\ntask b\npenalty 250\nrandom 7K",
    "task a\nminimum 2\npenalty 10\nloop 1K\ntask b\npenalty 150\nskewed 7K",
    // The renderer starts in the converter's class.
    "classes 2\ntask render\npenalty 90\nloop 6K\n{converter}task backup\npenalty 50\nstream",
  )

  savings = savings_of_first_change(tasks)
  expect (savings.predicted - savings.real).abs() * 100 <= savings.real
}

// The prediction has all the hits at one depth come after the same wait. Random reads come at any
// time, so beside a stream some of them hit that were expected to miss.
test "for random reads that shared a class with a stream, it's within 20%" {
  tasks = each(
    "classes 2\ntask a\nrandom 5K\n{converter}task b\npenalty 100\nrandom 2K",
    "classes 2\ntask a\nrandom 4K\ntask b\npenalty 100\nskewed 3K\n{converter}",
  )

  savings = savings_of_first_change(tasks)
  expect (savings.predicted - savings.real).abs() * 100 <= 20 * savings.real
}
