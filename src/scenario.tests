import ./kernel/terms { Terms }

fn refusal_of(text: Str) -> Text {
  _ = Scenario.parse(text) catch e { return "{e.line else 0}: {e.message}" }
  "accepted"
}

const full_scenario = """
  ways 12  # A comment.
  sets 64
  classes 3
  sampled 8
  epochs 9
  cycles 5000
  refill 77
  horizon 6
  fine 7
  seed 5

  task render
    minimum 2
    start 3
    target 85
    work 30
    penalty 150
    loop 1.5K for 4
    random 65 for 2
    skewed 1M
  task convert
    stream for 1
    idle for 3
  """

test "every setting and phase is read" {
  expect Scenario.parse(full_scenario) == Scenario {
    geometry: Geometry { sets: 64, ways: 12 },
    first_division: Division.of(Terms.new(12, 3, [2, 0]), [3, 9], [0, 1]) else panic("refused"),
    tariff: Tariff { refill: 77, horizon: 6 },
    sampled_sets: 8,
    epochs: 9,
    epoch_cycles: 5000,
    seed: 5,
    names: ["render", "convert"],
    workloads: [
      Workload {
        work: 30,
        penalty: 150,
        phases: [
          Phase { pattern: :cycle(24), epochs: 4 },
          Phase { pattern: :uniform(2), epochs: 2 },
          Phase { pattern: :skewed(16_384), epochs: max_epochs },
        ],
      },
      Workload {
        work: 40,
        penalty: 200,
        phases: [Phase { pattern: :stream, epochs: 1 }, Phase { pattern: none, epochs: 3 }],
      },
    ],
    targets: [Target { percent: 85, work: 30, fine: 7 }, none],
  }
}

test "the defaults are those in README.md" {
  machine = "ways 16\nsets 2048\nclasses 4\nsampled 32\nepochs 40\ncycles 10000000\n"
  rest = "refill 409600\nhorizon 4\nseed 1\ntask a\nminimum 0\nwork 40\npenalty 200\nidle"
  expect Scenario.parse("task a\nidle") == Scenario.parse(machine + rest)
}

test "a target is fined 100 cycles for each, unless a fine is given anywhere in the scenario" {
  expect Scenario.parse("task a\ntarget 9\nidle").targets
    == [Target { percent: 9, work: 40, fine: 100 }]
  expect Scenario.parse("task a\ntarget 9\nwork 5\nidle\nfine 0").targets
    == [Target { percent: 9, work: 5, fine: 0 }]
}

test "a mistake in a target or a fine is refused" {
  expect refusal_of("task a\ntarget {each("0", "101", "90%", "9.5", "", "9 9")}")
    == "2: target takes a whole number from 1 to 100"
  expect refusal_of("fine {each("-1", "1001")}") == "1: fine takes a whole number from 0 to 1000"
  expect refusal_of("target 90") == "1: target has to follow a task line"
  expect refusal_of("task a\ntarget 9\ntarget 9") == "3: target is given twice"
  expect refusal_of("fine 1\ntask a\nfine 1") == "3: fine is given twice"
}

test "a mistake in a start is refused" {
  expect refusal_of("task a\nstart {each("0", "33", "-1", "two", "2.5", "", "2 2")}")
    == "2: start takes a whole number from 1 to 32"
  expect refusal_of("start 2") == "1: start has to follow a task line"
  expect refusal_of("task a\nstart 2\nstart 2") == "3: start is given twice"
}

test "starts that would break a minimum, or leave ways unused, are refused" {
  expect refusal_of("task a\nidle\ntask b\nminimum 3\nstart 2\nidle")
    == "0: the start of b is below its minimum"
  expect refusal_of("task a\nstart 4\nidle\ntask b\nstart 9\nidle")
    == "0: every task has a start, and they leave 3 of the 16 ways in no class"
}

test "the sampled sets and the refill follow the number of sets, unless they're given" {
  scenario = Scenario.parse("sets 4\ntask a\nstream")
  expect scenario.sampled_sets == 4 and scenario.tariff.refill == 800
}

test "the ranges are those in README.md" {
  ranges = Setting.all.map(setting => "{setting.name} {setting.low} {setting.high}")
  expect ranges.join("\n") == """
    ways 1 32
    sets 1 1048576
    classes 1 9223372036854775807
    sampled 1 1024
    epochs 1 1000000
    cycles 1 1000000000
    refill 0 1000000000000000
    horizon 1 1000000
    fine 0 1000
    seed 0 9223372036854775807
    minimum 0 32
    start 1 32
    target 1 100
    work 1 1000000
    penalty 0 10000
    """
}

test "each setting takes both ends of its range, and nothing beyond them" {
  setting = each(Setting.all)
  (limit, step) = each((setting.low, -1), (setting.high, 1))
  start = match setting {
    :ways => "task a\nidle"
    :start => "ways {limit}\ntask a\nidle"  // A lone task's start has to fill the cache.
    else => "ways 32\ntask a\nidle"
  }

  expect refusal_of("{start}\n{setting.name} {limit}") == "accepted"
  expect refusal_of("{start}\n{setting.name} {i128(limit) + step}").contains("takes a whole number")
}

test "a bad line is refused, with its number" {
  expect refusal_of("\nway 3") == "2: way isn't a setting or a phase"
  expect refusal_of("ways 3 4") == "1: ways takes a whole number from 1 to 32"
  expect refusal_of("ways 3\nways 3") == "2: ways is given twice"
  expect refusal_of("sets 48") == "1: sets has to be a power of two"
  expect refusal_of("work 3") == "1: work has to follow a task line"
  expect refusal_of("stream") == "1: stream has to follow a task line"
  expect refusal_of("task a b") == "1: task takes a name of one word"
  expect refusal_of("task a\ntask a") == "2: there's already a task called a"
  expect refusal_of("task \u{1b}[2J") == "1: the name has a character that can't be printed"
  expect refusal_of("task a\nloop for 3") == "2: expected loop SIZE [for EPOCHS]"
  expect refusal_of("task a\nstream 1M") == "2: expected stream [for EPOCHS]"
  expect refusal_of("task a\nidle for 0") == "2: for takes a whole number from 1 to 1000000"
  expect refusal_of("task a\nidle\nstream") == "3: the phase before this one never ends"
  expect refusal_of("task a\nloop {each("0", "2T", "big", "9223372036854775807")}")
    == "2: a size is from 1 byte to 1T, as in 512K or 1.5M"
}

test "lines that don't fit together are refused" {
  expect refusal_of("") == "0: there are no tasks"
  expect refusal_of("task a") == "0: the task a has no phases"
  expect refusal_of("sets 4\nsampled 8") == "0: sampled is more than the cache's 4 sets"
  expect refusal_of("task a\nminimum 16\nidle\ntask b\nidle").contains("takes 17 ways")
  expect refusal_of("classes 1\ntask a\nminimum 1\nidle\ntask b\nidle").contains("takes 2 classes")
}

test "the 1,025th task is refused" {
  tasks = List.filled_by(1024, i => "task t{i}\nidle\n").join("")
  expect refusal_of("{tasks}task last\nidle") == "2049: there are more than 1024 tasks"
}

test "a damaged scenario is read or refused, and never causes a panic" (at: u16, byte: u8?) {
  var damaged = copy full_scenario.bytes
  index = Int(at) % damaged.size
  if byte is some(new_byte) { damaged[index] = new_byte } else { damaged.truncate(index) }
  _ = refusal_of(damaged.utf8_lossy())
}

test "a file from a Windows editor is read" {
  expect refusal_of("\u{feff}task a\r\n\tstream\r\n") == "accepted"
}
