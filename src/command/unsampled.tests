// The whole command, on tasks that touch no sampled set.
import server/scenarios { run_command }
import /src/main { expect_report, with_tool }
import /src/random_runs { Mix, random_text, replay }
import /src/scenario { Scenario }

test "the report ends with the tasks that worked unsampled, after any targets" with scenarios {
  scenario = """
    seed 2
    epochs 8
    task ui
      target 90
      work 10
      loop 2K for 2
      idle for 1
      stream for 1
    task backup
      idle
    task render
      loop 1M
    task clock
      minimum 1
      loop 64
    """

  expect_report(scenario, """
    At the start:
      class  mask                      ways  tasks
          0  0x000f  ............####     4  clock
          1  0x00f0  ........####....     4  ui
          2  0x0f00  ....####........     4  backup
          3  0xf000  ####............     4  render

    After epoch 1, changed: moving 5 ways saves 10,112,600 cycles and costs 2,048,000.
      class  mask                      ways  tasks
          0  0x000f  ............####     4  clock
          1  0x0070  .........###....     3  ui
          2  0x0080  ........#.......     1  backup
          3  0xff00  ########........     8  render

    task    misses shared  misses divided  speed
    ui               2.3%            2.3%   0.0%
    backup              -               -      -
    render           0.9%            2.8%  -8.7%
    clock            0.0%            0.0%   0.0%

    task  target  reached  epochs met
    ui       90%   100.0%      6 of 6

    task   epochs unsampled
    ui               4 of 6
    clock            8 of 8

    """)
}

test "a small task that's sampled and an idle one aren't called unsampled" with scenarios {
  scenario = """
    seed 2
    sampled 1024
    epochs 1
    task ui
    work 10
    loop 2K
    task backup
    idle
    """

  expect_report(scenario, """
    At the start:
      class  mask                      ways  tasks
          0  0x00ff  ........########     8  ui
          1  0xff00  ########........     8  backup

    task    misses shared  misses divided  speed
    ui               0.0%            0.0%   0.0%
    backup              -               -      -

    """)
}

// Few sets are sampled, buffers are small, and a task may be too slow to work in every epoch.
const barely_sampled = Mix {
  ways: 4,
  sets: 16,
  cycles: 1000,
  fewest_epochs: 1,
  fewest_tasks: 1,
  works: [20, 200, 2500],
  most_lines: 12,
}

// Returns the rows that the table should have, going by the sets that each task's accesses were in.
fn unsampled_rows(scenario: Scenario) -> List<Text> {
  var rows = List<Text>()
  for task, epochs in replay(scenario).epochs_by_task {
    worked = epochs.filter(epoch => epoch.counters.accesses > 0)
    unsampled = worked.count(epoch => epoch.sampled_lines.is_empty())
    if unsampled > 0 {
      rows.push("{scenario.names[task]} {unsampled} of {worked.size}")
    }
  }

  rows
}

test "a task is in the last table just when it worked through an epoch unsampled" (seed: u16)
    with scenarios {
  input = random_text(barely_sampled, seed)
  rows = unsampled_rows(Scenario.parse(input))
  options = each("", "--explain")
  with_tool(() => {
    result = run_command(options, input: input)
    expect result.exit_code == 0
    (_, table) = result.stdout.cut_text("\n\ntask  epochs unsampled\n")
    expect table.map(text => text.lines().map(line => line.words().list().join(" ")))
      == if rows.is_empty() { none } else { some(rows) }
  })
}
