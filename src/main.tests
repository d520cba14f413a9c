// These tests run the real main on a simulated machine.
import server/scenarios { CommandResult, run_command, start_command }
import ./random_runs { Mix, random_text, replay }

// A way is 1K, so the loop needs six of the eight.
const two_tasks = """
  ways 8
  sets 16
  epochs 4
  cycles 48000
  task render
    loop 6K
  task convert
    work 20
    penalty 20
    stream
  """

// The renderer makes 200 accesses in an epoch while it misses. In the first, 96 of those are first
// reads, so six ways would have saved 104 misses. They count for half, at 200 cycles, in 4 epochs.
// It keeps its four ways, so it then misses only 32 more times, in 3,440 more accesses.
const two_tasks_report = """
  At the start:
    class  mask            ways  tasks
        0  0x0f  ....####     4  render
        1  0xf0  ####....     4  convert

  After epoch 1, changed: moving 2 ways saves 41,600 cycles and costs 6,400.
    class  mask            ways  tasks
        0  0x3f  ..######     6  render
        1  0xc0  ##......     2  convert

  task     misses shared  misses divided    speed
  render          100.0%            6.4%  +355.0%
  convert         100.0%          100.0%     0.0%

  """

fn with_tool(scene: fn()) {
  scenarios.run(main, autostart: false, files: [("two", two_tasks)], scene)
}

test "it prints the masks and the speeds, from a file or from standard input" with scenarios {
  with_tool(() => {
    expect run_command("two") == CommandResult { stdout: two_tasks_report }
    expect run_command("", input: two_tasks) == CommandResult { stdout: two_tasks_report }
  })
}

test "without targets, the fine changes nothing" with scenarios {
  expect_report("fine {each(0, 1000)}\n{two_tasks}", two_tasks_report)
}

test "--explain adds the estimates, and each change that didn't pay" with scenarios {
  with_tool(() => {
    dear = "refill 30000\nsampled 16\n{two_tasks}\ntask nap\nidle"
    text = run_command("--explain", input: dear).stdout
    expect text.contains("""
      Estimated misses in epoch 1:
        ways        1     2     3     4     5     6     7     8
        render    200   200   200   200   200    96    96    96
        convert  1200  1200  1200  1200  1200  1200  1200  1200
        nap         -     -     -     -     -     -     -     -

      After epoch 1, kept: moving 4 ways saves 41,600 cycles and costs 120,000.
      """)
    expect run_command("--explain two").stdout.contains("After epoch 2, kept: no division that")
  })
}

test "no change is made after the last epoch" with scenarios {
  with_tool(() => {
    result = run_command("", input: two_tasks.replace("epochs 4", "epochs 1"))
    expect result.exit_code == 0 and not result.stdout.contains("changed")
  })
}

test "a bad scenario exits with 1, and one that can't be read with 2" with scenarios {
  with_tool(() => {
    expect run_command("", input: "\nsets 3")
      == CommandResult { exit_code: 1, stderr: "cachediv: line 2: sets has to be a power of two\n" }
    expect run_command("", input: "")
      == CommandResult { exit_code: 1, stderr: "cachediv: there are no tasks\n" }
    expect run_command("", input: [0xff])
      == CommandResult { exit_code: 1, stderr: "cachediv: the scenario isn't UTF-8\n" }
    expect run_command("--fast").exit_code == 2
    expect run_command("x")
      == CommandResult { exit_code: 2, stderr: "cachediv: \"x\": no such file or folder\n" }
    expect run_command("absent.txt") == CommandResult {
      exit_code: 2,
      stderr: "cachediv: \"absent.txt\": no such file or folder\n",
    }

    expect run_command("--help").stdout.contains("usage")
  })
}

test "a reader that goes away ends the tool with 141" with scenarios {
  with_tool(() => {
    process = start_command("two")
    process.close_output()
    expect process.wait_for_exit(1m) == 141
  })
}

fn expect_report(scenario: Str, stdout: Str, options: Str = "") {
  with_tool(() => {
    expect run_command(options, input: scenario) == CommandResult { stdout }
  })
}

test "a task that gains much isn't blocked by one that gains more for each way" with scenarios {
  scenario = """
    ways 6
    sets 1
    cycles 100000
    epochs 10
    task preview
      work 400
      loop 192
    task render
      work 20
      loop 320
    """

  expect_report(scenario, """
    At the start:
      class  mask          ways  tasks
          0  0x07  ...###     3  preview
          1  0x38  ###...     3  render

    After epoch 1, changed: moving 2 ways saves 81,600 cycles and costs 400.
      class  mask          ways  tasks
          0  0x01  .....#     1  preview
          1  0x3e  #####.     5  render

    task     misses shared  misses divided   speed
    preview          85.7%           85.9%   -0.1%
    render           10.0%            1.0%  +81.7%

    """)
}

test "a way that pays is moved without those that don't" with scenarios {
  scenario = """
    ways 8
    sets 1
    cycles 100000
    epochs 10
    refill 20000
    task render
      loop 192
    task a
      idle
    task b
      idle
    task index
      penalty 1
      loop 192
    """

  expect_report(scenario, """
    At the start:
      class  mask            ways  tasks
          0  0x03  ......##     2  render
          1  0x0c  ....##..     2  a
          2  0x30  ..##....     2  b
          3  0xc0  ##......     2  index

    After epoch 1, changed: moving 1 way saves 165,600 cycles and costs 20,000.
      class  mask            ways  tasks
          0  0x07  .....###     3  render
          1  0x08  ....#...     1  a
          2  0x30  ..##....     2  b
          3  0xc0  ##......     2  index

    task    misses shared  misses divided  speed
    render           0.0%            1.8%  -8.3%
    a                   -               -      -
    b                   -               -      -
    index            0.0%          100.0%  -2.4%

    """)
}

test "a loop that needs every way shares them with an idle task" with scenarios {
  scenario = """
    ways 4
    sets 1
    cycles 100000
    epochs 10
    task render
      loop 256
    task backup
      idle
    """

  expect_report(scenario, """
    At the start:
      class  mask        ways  tasks
          0  0x3   ..##     2  render
          1  0xc   ##..     2  backup

    After epoch 1, changed: moving 4 ways saves 165,200 cycles and costs 800.
      class  mask        ways  tasks
          0  0xf   ####     4  render backup

    task    misses shared  misses divided  speed
    render           0.0%            1.8%  -8.3%
    backup              -               -      -

    """)
}

test "two loops that only fit together share a class, once that pays" with scenarios {
  scenario = """
    task render
    loop 1050K
    task composite
    loop 950K
    """

  expect_report(scenario, """
    At the start:
      class  mask                      ways  tasks
          0  0x00ff  ........########     8  render
          1  0xff00  ########........     8  composite

    After epoch 3, changed: moving 16 ways saves 14,121,528 cycles and costs 6,553,600.
      class  mask                      ways  tasks
          0  0xffff  ################    16  render composite

    task       misses shared  misses divided  speed
    render              0.2%            1.1%  -4.3%
    composite           0.2%            0.3%  -0.8%

    """)
}

test "tasks aren't joined for a saving that only equals the cost" with scenarios {
  scenario = """
    ways 4
    sets 1
    cycles 100000
    epochs 2
    refill 41300
    task render
      loop 256
    task backup
      idle
    """

  expect_report(scenario, """
    At the start:
      class  mask        ways  tasks
          0  0x3   ..##     2  render
          1  0xc   ##..     2  backup

    task    misses shared  misses divided   speed
    render           0.1%          100.0%  -83.3%
    backup              -               -       -

    """)
}

test "streams are joined to free ways, though classes are left over" with scenarios {
  scenario = """
    ways 6
    sets 1
    cycles 100000
    epochs 10
    task render
      loop 320
    task a
      stream
    task b
      stream
    task c
      stream
    """

  expect_report(scenario, """
    At the start:
      class  mask          ways  tasks
          0  0x03  ....##     2  render
          1  0x0c  ..##..     2  a
          2  0x10  .#....     1  b
          3  0x20  #.....     1  c

    After epoch 1, changed: moving 4 ways saves 164,800 cycles and costs 800.
      class  mask          ways  tasks
          0  0x1f  .#####     5  render
          1  0x20  #.....     1  a b c

    task    misses shared  misses divided   speed
    render          20.0%            1.8%  +83.2%
    a              100.0%          100.0%    0.0%
    b              100.0%          100.0%    0.0%
    c              100.0%          100.0%    0.0%

    """)
}

test "a promised task is left out of a joining, even if it's idle" with scenarios {
  scenario = """
    ways 6
    sets 1
    cycles 100000
    epochs 10
    task audio
      minimum 2
      idle
    task render
      loop 256
    task backup
      idle
    """

  expect_report(scenario, """
    At the start:
      class  mask          ways  tasks
          0  0x03  ....##     2  audio
          1  0x0c  ..##..     2  render
          2  0x30  ##....     2  backup

    After epoch 1, changed: moving 4 ways saves 165,200 cycles and costs 800.
      class  mask          ways  tasks
          0  0x03  ....##     2  audio
          1  0x3c  ####..     4  render backup

    task    misses shared  misses divided  speed
    audio               -               -      -
    render           0.0%            1.8%  -8.3%
    backup              -               -      -

    """)
}

test "an idle task that wakes as a stream is parted from its neighbor" with scenarios {
  scenario = """
    ways 4
    sets 1
    cycles 100000
    epochs 10
    task render
      loop 256 for 2
      loop 192
    task convert
      work 20
      penalty 20
      idle for 6
      stream
    """

  expect_report(scenario, """
    At the start:
      class  mask        ways  tasks
          0  0x3   ..##     2  render
          1  0xc   ##..     2  convert

    After epoch 1, changed: moving 4 ways saves 165,200 cycles and costs 800.
      class  mask        ways  tasks
          0  0xf   ####     4  render convert

    After epoch 7, changed: moving 4 ways saves 1,296,364 cycles and costs 800.
      class  mask        ways  tasks
          0  0x7   .###     3  render
          1  0x8   #...     1  convert

    task     misses shared  misses divided  speed
    render            2.7%            2.6%  +0.7%
    convert         100.0%          100.0%   0.0%

    """)
}

test "a target that's met anyway changes no division" with scenarios {
  scenario = """
    ways 6
    sets 1
    cycles 100000
    epochs 10
    task render
      target 60
      work 400
      loop 320
    task batch
      work 20
      loop 192
    """

  expect_report(scenario, """
    At the start:
      class  mask          ways  tasks
          0  0x07  ...###     3  render
          1  0x38  ###...     3  batch

    task    misses shared  misses divided   speed
    render         100.0%          100.0%    0.0%
    batch            1.1%            0.0%  +11.1%

    task    target  reached  epochs met
    render     60%    66.8%    10 of 10

    """)
}

test "with no fine, a target is reported but not defended" with scenarios {
  scenario = """
    ways 6
    sets 1
    cycles 100000
    epochs 10
    fine 0
    task preview
      target 90
      work 400
      loop 192
    task render
      work 20
      loop 320
    """

  expect_report(scenario, """
    At the start:
      class  mask          ways  tasks
          0  0x07  ...###     3  preview
          1  0x38  ###...     3  render

    After epoch 1, changed: moving 2 ways saves 81,600 cycles and costs 400.
      class  mask          ways  tasks
          0  0x01  .....#     1  preview
          1  0x3e  #####.     5  render

    task     misses shared  misses divided   speed
    preview          85.7%           85.9%   -0.1%
    render           10.0%            1.0%  +81.7%

    task     target  reached  epochs met
    preview     90%    70.0%     1 of 10

    """)
}

test "a target takes no promised way, and --explain says when it's missed" with scenarios {
  scenario = """
    ways 6
    sets 1
    cycles 100000
    epochs 2
    task render
      target 90
      loop 320
    task audio
      minimum 3
      target 100
      loop 192
    """

  expect_report(
    scenario,
    """
      At the start:
        class  mask          ways  tasks
            0  0x07  ...###     3  audio
            1  0x38  ###...     3  render

      Estimated misses in epoch 1:
        ways       1     2    3    4  5  6
        render   417   417  417  417  5  5
        audio   2485  2485    3    3  3  3

      Missed targets in epoch 1: render 17.7%

      After epoch 1, kept: no division that was tried pays for its refill.

      Estimated misses in epoch 2:
        ways       1     2    3    4  5  6
        render   417   417  417  417  0  0
        audio   2500  2500    0    0  0  0

      Missed targets in epoch 2: render 16.7%

      task    misses shared  misses divided   speed
      render          20.0%          100.0%  -66.6%
      audio            8.6%            0.1%  +42.4%

      task    target  reached  epochs met
      render     90%    17.2%      0 of 2
      audio     100%   100.0%      2 of 2

      """,
    options: "--explain",
  )
}

test "each task in a shared class is judged by its own misses" with scenarios {
  scenario = """
    ways 4
    sets 1
    cycles 100000
    epochs 3
    classes 1
    task render
      target 95
      loop 64
    task convert
      target 100
      work 20
      penalty 20
      stream
    """

  expect_report(scenario, """
    At the start:
      class  mask        ways  tasks
          0  0xf   ####     4  render convert

    task     misses shared  misses divided  speed
    render            2.2%            2.2%   0.0%
    convert         100.0%          100.0%   0.0%

    task     target  reached  epochs met
    render      95%    90.1%      0 of 3
    convert    100%   100.0%      3 of 3

    """)
}

test "--explain lists an epoch's missed targets together, as the tasks are listed" with scenarios {
  with_tool(() => {
    machine = "ways 3\nsets 1\ncycles 24000\nepochs 2\nrefill 1000000000\n"
    tasks = "task z\ntarget 90\nloop 128\ntask m\ntarget 1\nloop 128\n"
      + "task a\ntarget 90\nwork 200\nloop 128 for 1\nidle"
    lines = run_command("--explain", input: machine + tasks).stdout.lines().map(line => Text(line))
    expect lines.filter(line => line.starts_with("Missed"))
      == ["Missed targets in epoch 1: z 18.3%, a 51.7%", "Missed targets in epoch 2: z 16.7%"]
  })
}

test "a target above 100 exits with 1" with scenarios {
  with_tool(() => {
    stderr = "cachediv: line 2: target takes a whole number from 1 to 100\n"
    expect run_command("", input: "task render\n  target 101\n  loop 1M\n")
      == CommandResult { exit_code: 1, stderr }
  })
}

test "a change may add stalls to avoid fines" with scenarios {
  scenario = """
    ways 6
    sets 1
    cycles 100000
    epochs 10
    task render
      target 90
      work 400
      loop 320
    task batch
      work 20
      loop 192
    """

  expect_report(scenario, """
    At the start:
      class  mask          ways  tasks
          0  0x07  ...###     3  render
          1  0x38  ###...     3  batch

    After epoch 1, changed: moving 2 ways saves 3,051,600 cycles (-1,922,000 in stalls, 4,973,600 in fines) and costs 400.
      class  mask          ways  tasks
          0  0x1f  .#####     5  render
          1  0x20  #.....     1  batch

    task    misses shared  misses divided   speed
    render         100.0%            7.0%  +44.9%
    batch            1.1%           45.2%  -79.9%

    task    target  reached  epochs met
    render     90%    96.7%     9 of 10

    """)
}

test "targets that can't both be met compete by their fines" with scenarios {
  scenario = """
    ways 6
    sets 1
    cycles 100000
    epochs 10
    task render
      target 90
      loop 256
    task preview
      target 50
      loop 256
    task backup
      target 100
      minimum 1
      idle
    """

  expect_report(scenario, """
    At the start:
      class  mask          ways  tasks
          0  0x03  ....##     2  backup
          1  0x0c  ..##..     2  render
          2  0x30  ##....     2  preview

    After epoch 1, changed: moving 2 ways saves 16,296,800 cycles (165,200 in stalls, 16,131,600 in fines) and costs 400.
      class  mask          ways  tasks
          0  0x01  .....#     1  backup
          1  0x1e  .####.     4  render
          2  0x20  #.....     1  preview

    task     misses shared  misses divided   speed
    render           13.3%            1.8%  +52.7%
    preview          13.3%          100.0%  -72.2%
    backup               -               -       -

    task     target  reached  epochs met
    render      90%    91.7%     9 of 10
    preview     50%    16.7%     0 of 10
    backup     100%        -      0 of 0

    """)
}

test "a saving that only equals the cost with its fines isn't taken" with scenarios {
  scenario = """
    ways 4
    sets 1
    cycles 100000
    epochs 2
    fine 1
    refill 296640
    task render
      target 50
      loop 192
    task convert
      minimum 1
      stream
    """

  expect_report(
    scenario,
    """
      At the start:
        class  mask        ways  tasks
            0  0x3   ..##     2  convert
            1  0xc   ##..     2  render

      Estimated misses in epoch 1:
        ways       1    2    3    4
        render   417  417    3    3
        convert  417  417  417  417

      Missed targets in epoch 1: render 17.3%

      After epoch 1, kept: moving 1 way saves 296,640 cycles (165,600 in stalls, 131,040 in fines) and costs 296,640.

      Estimated misses in epoch 2:
        ways       1    2    3    4
        render   417  417    0    0
        convert  417  417  417  417

      Missed targets in epoch 2: render 16.7%

      task     misses shared  misses divided   speed
      render            8.6%          100.0%  -76.2%
      convert         100.0%          100.0%    0.0%

      task    target  reached  epochs met
      render     50%    17.0%      0 of 2

      """,
    options: "--explain",
  )
}

test "a start that's already right is left alone" with scenarios {
  scenario = """
    ways 6
    sets 1
    cycles 100000
    epochs 10
    task render
      start 5
      target 90
      loop 320
    task convert
      work 20
      penalty 20
      stream
    """

  expect_report(scenario, """
    At the start:
      class  mask          ways  tasks
          0  0x1f  .#####     5  render
          1  0x20  #.....     1  convert

    task     misses shared  misses divided   speed
    render           20.0%            0.0%  +99.8%
    convert         100.0%          100.0%    0.0%

    task    target  reached  epochs met
    render     90%   100.0%    10 of 10

    """)
}

test "a start is left as soon as that pays" with scenarios {
  scenario = """
    ways 6
    sets 1
    cycles 100000
    epochs 10
    task render
      start 1
      loop 256
    task convert
      work 20
      penalty 20
      stream
    """

  expect_report(scenario, """
    At the start:
      class  mask          ways  tasks
          0  0x01  .....#     1  render
          1  0x3e  #####.     5  convert

    After epoch 1, changed: moving 3 ways saves 165,200 cycles and costs 600.
      class  mask          ways  tasks
          0  0x0f  ..####     4  render
          1  0x30  ##....     2  convert

    task     misses shared  misses divided   speed
    render           13.3%            1.8%  +52.7%
    convert         100.0%          100.0%    0.0%

    """)
}

test "the tasks without a start are spread above those that have one" with scenarios {
  scenario = """
    ways 12
    sets 1
    cycles 100000
    epochs 1
    task convert
      stream
    task render
      start 5
      loop 320
    task backup
      stream
    task audio
      start 2
      loop 128
    task preview
      loop 64
    """

  expect_report(scenario, """
    At the start:
      class  mask                 ways  tasks
          0  0x01f  .......#####     5  render
          1  0x060  .....##.....     2  audio
          2  0x380  ..###.......     3  convert backup
          3  0xc00  ##..........     2  preview

    task     misses shared  misses divided   speed
    convert         100.0%          100.0%    0.0%
    render           20.0%            0.2%  +98.0%
    backup          100.0%          100.0%    0.0%
    audio             5.0%            0.1%  +24.5%
    preview           2.2%            0.0%  +10.9%

    """)
}

test "a start is kept if leaving it costs more than it saves" with scenarios {
  scenario = """
    ways 6
    sets 1
    cycles 100000
    epochs 2
    refill 1000000
    task convert
      start 4
      stream
    task render
      start 2
      loop 256
    """

  expect_report(
    scenario,
    """
      At the start:
        class  mask          ways  tasks
            0  0x0f  ..####     4  convert
            1  0x30  ##....     2  render

      Estimated misses in epoch 1:
        ways       1    2    3    4    5    6
        convert  417  417  417  417  417  417
        render   417  417  417    4    4    4

      After epoch 1, kept: moving 2 ways saves 165,200 cycles and costs 2,000,000.

      Estimated misses in epoch 2:
        ways       1    2    3    4    5    6
        convert  417  417  417  417  417  417
        render   417  417  417    0    0    0

      task     misses shared  misses divided   speed
      convert         100.0%          100.0%    0.0%
      render           13.3%          100.0%  -72.2%

      """,
    options: "--explain",
  )
}

test "a task that had a start may be made to share" with scenarios {
  scenario = """
    ways 4
    sets 1
    cycles 100000
    epochs 4
    task render
      start 2
      loop 192
    task convert
      start 1
      stream
    task backup
      stream
    """

  expect_report(scenario, """
    At the start:
      class  mask        ways  tasks
          0  0x3   ..##     2  render
          1  0x4   .#..     1  convert
          2  0x8   #...     1  backup

    After epoch 1, changed: moving 2 ways saves 165,600 cycles and costs 400.
      class  mask        ways  tasks
          0  0x7   .###     3  render
          1  0x8   #...     1  convert backup

    task     misses shared  misses divided   speed
    render            8.6%            5.3%  +13.0%
    convert         100.0%          100.0%    0.0%
    backup          100.0%          100.0%    0.0%

    """)
}

fn expect_refusal(scenario: Str, message: Str) {
  with_tool(() => {
    expect run_command("", input: scenario)
      == CommandResult { exit_code: 1, stderr: "cachediv: {message}\n" }
  })
}

test "a start of no ways is refused" with scenarios {
  expect_refusal(
    "task render\n  start 0\n  loop 1M\n",
    "line 2: start takes a whole number from 1 to 32",
  )
}

test "starts that take too many ways are refused" with scenarios {
  expect_refusal(
    "ways 8\ntask render\n  start 6\n  loop 1M\ntask preview\n  start 3\n  loop 256K\n",
    "the starts and minimums take 9 ways, counting one for any tasks that have neither",
  )
}

test "starts that leave no class for another task are refused" with scenarios {
  expect_refusal(
    "classes 2\ntask render\n  start 6\n  loop 1M\ntask preview\n  start 3\n  loop 256K\ntask convert\n  stream\n",
    "the starts and minimums take 3 classes, since a task that has either can't share",
  )
}

test "streams aren't regrouped, even if refills are free" with scenarios {
  scenario = """
    refill 0
    classes 2
    task a
    stream
    task b
    stream
    task c
    stream
    """

  expect_report(scenario, """
    At the start:
      class  mask                      ways  tasks
          0  0x00ff  ........########     8  a b
          1  0xff00  ########........     8  c

    task  misses shared  misses divided  speed
    a            100.0%          100.0%   0.0%
    b            100.0%          100.0%   0.0%
    c            100.0%          100.0%   0.0%

    """)
}

test "streams aren't regrouped, however long the horizon" with scenarios {
  scenario = """
    horizon 1000000
    classes 3
    task r
    start 14
    loop 1792K
    task a
    stream
    task b
    stream
    task c
    stream
    """

  expect_report(scenario, """
    At the start:
      class  mask                      ways  tasks
          0  0x3fff  ..##############    14  r
          1  0x4000  .#..............     1  a b
          2  0x8000  #...............     1  c

    task  misses shared  misses divided    speed
    r            100.0%            0.3%  +491.4%
    a            100.0%          100.0%     0.0%
    b            100.0%          100.0%     0.0%
    c            100.0%          100.0%     0.0%

    """)
}

test "--explain finds no saving among streams" with scenarios {
  scenario = """
    ways 4
    sets 1
    classes 2
    cycles 1000
    epochs 2
    task a
      work 20
      penalty 1
      start 2
      stream
    task b
      penalty 1
      stream
    task c
      penalty 1
      stream
    """

  expect_report(
    scenario,
    """
      At the start:
        class  mask        ways  tasks
            0  0x3   ..##     2  a
            1  0xc   ##..     2  b c

      Estimated misses in epoch 1:
        ways   1   2   3   4
        a     48  48  48  48
        b     25  25  25  25
        c     25  25  25  25

      After epoch 1, kept: no division that was tried pays for its refill.

      Estimated misses in epoch 2:
        ways   1   2   3   4
        a     48  48  48  48
        b     24  24  24  24
        c     24  24  24  24

      task  misses shared  misses divided  speed
      a            100.0%          100.0%   0.0%
      b            100.0%          100.0%   0.0%
      c            100.0%          100.0%   0.0%

      """,
    options: "--explain",
  )
}

test "a real saving of 1 cycle counts" with scenarios {
  scenario = """
    ways 4
    sets 1
    classes 2
    cycles 100
    epochs 3
    horizon 1
    refill 0
    task render
      work 20
      penalty 1
      loop 192
    task convert
      work 20
      penalty 1
      stream
    task backup
      work 30
      penalty 1
      stream
    """

  expect_report(scenario, """
    At the start:
      class  mask        ways  tasks
          0  0x3   ..##     2  render convert
          1  0xc   ##..     2  backup

    After epoch 1, changed: moving 4 ways saves 1 cycle and costs 0.
      class  mask        ways  tasks
          0  0x7   .###     3  render
          1  0x8   #...     1  convert backup

    task     misses shared  misses divided  speed
    render           60.0%           53.3%   0.0%
    convert         100.0%          100.0%   0.0%
    backup          100.0%          100.0%   0.0%

    """)
}

test "the report ends with the tasks that worked unsampled, after any targets" with scenarios {
  scenario = """
    seed 2
    epochs 8
    task ui
      target 90
      work 10
      loop 2K for 2
      idle for 1
      stream for 1
    task backup
      idle
    task render
      loop 1M
    task clock
      minimum 1
      loop 64
    """

  expect_report(scenario, """
    At the start:
      class  mask                      ways  tasks
          0  0x000f  ............####     4  clock
          1  0x00f0  ........####....     4  ui
          2  0x0f00  ....####........     4  backup
          3  0xf000  ####............     4  render

    After epoch 1, changed: moving 5 ways saves 10,112,600 cycles and costs 2,048,000.
      class  mask                      ways  tasks
          0  0x000f  ............####     4  clock
          1  0x0070  .........###....     3  ui
          2  0x0080  ........#.......     1  backup
          3  0xff00  ########........     8  render

    task    misses shared  misses divided  speed
    ui               2.3%            2.3%   0.0%
    backup              -               -      -
    render           0.9%            2.8%  -8.7%
    clock            0.0%            0.0%   0.0%

    task  target  reached  epochs met
    ui       90%   100.0%      6 of 6

    task   epochs unsampled
    ui               4 of 6
    clock            8 of 8

    """)
}

test "a small task that's sampled and an idle one aren't called unsampled" with scenarios {
  scenario = """
    seed 2
    sampled 1024
    epochs 1
    task ui
    work 10
    loop 2K
    task backup
    idle
    """

  expect_report(scenario, """
    At the start:
      class  mask                      ways  tasks
          0  0x00ff  ........########     8  ui
          1  0xff00  ########........     8  backup

    task    misses shared  misses divided  speed
    ui               0.0%            0.0%   0.0%
    backup              -               -      -

    """)
}

// Few sets are sampled, buffers are small, and a task may be too slow to work in every epoch.
const barely_sampled = Mix {
  ways: 4,
  sets: 16,
  cycles: 1000,
  fewest_epochs: 1,
  fewest_tasks: 1,
  works: [20, 200, 2500],
  most_lines: 12,
}

// Returns the rows that the table should have, going by the sets that each task's accesses were in.
fn unsampled_rows(scenario: Scenario) -> List<Text> {
  var rows = List<Text>()
  for task, epochs in replay(scenario).epochs_by_task {
    worked = epochs.filter(epoch => epoch.counters.accesses > 0)
    unsampled = worked.count(epoch => epoch.sampled_lines.is_empty())
    if unsampled > 0 {
      rows.push("{scenario.names[task]} {unsampled} of {worked.size}")
    }
  }

  rows
}

test "a task is in the last table just when it worked through an epoch unsampled" (seed: u16)
    with scenarios {
  input = random_text(barely_sampled, seed)
  rows = unsampled_rows(Scenario.parse(input))
  options = each("", "--explain")
  with_tool(() => {
    result = run_command(options, input: input)
    expect result.exit_code == 0
    (_, table) = result.stdout.cut_text("\n\ntask  epochs unsampled\n")
    expect table.map(text => text.lines().map(line => line.words().list().join(" ")))
      == if rows.is_empty() { none } else { some(rows) }
  })
}

test "the widest cache's masks are printed whole, from a file in a folder" with scenarios {
  scenario = """
    # The widest cache.
    ways 32
    sets 1
    cycles 100000
    epochs 4
    task render
      loop 1.5K  # 24 lines
    task convert
      work 20
      penalty 20
      stream
    """

  stdout = """
    At the start:
      class  mask                                          ways  tasks
          0  0x0000ffff  ................################    16  render
          1  0xffff0000  ################................    16  convert

    After epoch 1, changed: moving 8 ways saves 157,200 cycles and costs 1,600.
      class  mask                                          ways  tasks
          0  0x00ffffff  ........########################    24  render
          1  0xff000000  ########........................     8  convert

    task     misses shared  misses divided    speed
    render          100.0%            5.4%  +372.4%
    convert         100.0%          100.0%     0.0%

    """

  scenarios.run(main, autostart: false, files: [("shots/wide.txt", scenario)], () => {
    expect run_command("shots/wide.txt") == CommandResult { stdout }
  })
}

test "tasks that take turns can both lose" with scenarios {
  scenario = """
    ways 6
    sets 1
    cycles 100000
    epochs 12
    task render
      loop 320 for 3
      idle for 3
    task composite
      idle for 3
      loop 320 for 3
    """

  expect_report(scenario, """
    At the start:
      class  mask          ways  tasks
          0  0x07  ...###     3  render
          1  0x38  ###...     3  composite

    After epoch 1, changed: moving 2 ways saves 164,800 cycles and costs 400.
      class  mask          ways  tasks
          0  0x1f  .#####     5  render
          1  0x20  #.....     1  composite

    After epoch 6, changed: moving 4 ways saves 98,648 cycles and costs 800.
      class  mask          ways  tasks
          0  0x01  .....#     1  render
          1  0x3e  #####.     5  composite

    After epoch 7, changed: moving 4 ways saves 117,476 cycles and costs 800.
      class  mask          ways  tasks
          0  0x1f  .#####     5  render
          1  0x20  #.....     1  composite

    task       misses shared  misses divided   speed
    render              0.1%            7.8%  -27.8%
    composite           0.1%          100.0%  -83.3%

    """)
}

test "a change may add fines to avoid more stalls" with scenarios {
  scenario = """
    ways 6
    sets 1
    cycles 100000
    epochs 6
    fine 1
    task preview
      target 90
      work 400
      loop 192
    task render
      work 20
      loop 320
    """

  expect_report(scenario, """
    At the start:
      class  mask          ways  tasks
          0  0x07  ...###     3  preview
          1  0x38  ###...     3  render

    After epoch 1, changed: moving 2 ways saves 5,464 cycles (81,600 in stalls, -76,136 in fines) and costs 400.
      class  mask          ways  tasks
          0  0x01  .....#     1  preview
          1  0x3e  #####.     5  render

    task     misses shared  misses divided   speed
    preview          85.7%           77.3%   +3.0%
    render           10.0%            1.8%  +69.5%

    task     target  reached  epochs met
    preview     90%    72.2%      1 of 6

    """)
}

test "an epoch in which a slow task makes no access isn't counted" with scenarios {
  scenario = """
    ways 4
    sets 1
    cycles 100
    epochs 8
    task clock
      target 100
      work 250
      penalty 10
      loop 64
    task backup
      idle
    """

  expect_report(scenario, """
    At the start:
      class  mask        ways  tasks
          0  0x3   ..##     2  clock
          1  0xc   ##..     2  backup

    task    misses shared  misses divided  speed
    clock           25.0%           25.0%   0.0%
    backup              -               -      -

    task   target  reached  epochs met
    clock    100%   100.0%      4 of 4

    """)
}

test "a task that overruns beside a stream swaps places with one that can't" with scenarios {
  scenario = """
    ways 4
    sets 1
    cycles 100000
    epochs 6
    classes 2
    task ui
      target 90
      loop 128
    task convert
      work 20
      penalty 20
      stream
    task backup
      target 100
      stream
    """

  expect_report(scenario, """
    At the start:
      class  mask        ways  tasks
          0  0x3   ..##     2  ui convert
          1  0xc   ##..     2  backup

    After epoch 1, changed: moving 4 ways saves 78,932,800 cycles (799,200 in stalls, 78,133,600 in fines) and costs 800.
      class  mask        ways  tasks
          0  0x3   ..##     2  ui
          1  0xc   ##..     2  convert backup

    task     misses shared  misses divided   speed
    ui                5.0%            0.7%  +20.8%
    convert         100.0%          100.0%    0.0%
    backup          100.0%          100.0%    0.0%

    task    target  reached  epochs met
    ui         90%    96.7%      5 of 6
    backup    100%   100.0%      6 of 6

    """)
}

test "minimums that leave no way for another task are refused" with scenarios {
  expect_refusal(
    "ways 8\ntask render\n  minimum 8\n  loop 1M\ntask convert\n  stream\n",
    "keeping the minimums takes 9 ways, counting one for any tasks that have none",
  )
}

test "a start below its task's minimum is refused" with scenarios {
  expect_refusal(
    "task render\n  minimum 4\n  start 3\n  loop 1M\ntask convert\n  stream\n",
    "the start of render is below its minimum",
  )
}
