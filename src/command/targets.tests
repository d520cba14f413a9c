// The whole command, on tasks that ask for a speed.
import server/scenarios { run_command }
import /src/main { expect_refusal, expect_report, two_tasks, two_tasks_report, with_tool }

test "a target above 100 exits with 1" with scenarios {
  expect_refusal(
    "task render\n  target 101\n  loop 1M\n",
    "line 2: target takes a whole number from 1 to 100",
  )
}

test "without targets, the fine changes nothing" with scenarios {
  expect_report("fine {each(0, 1000)}\n{two_tasks}", two_tasks_report)
}

test "with no fine, a target is reported but not defended" with scenarios {
  scenario = """
    ways 6
    sets 1
    cycles 100000
    epochs 10
    fine 0
    task preview
      target 90
      work 400
      loop 192
    task render
      work 20
      loop 320
    """

  expect_report(scenario, """
    At the start:
      class  mask          ways  tasks
          0  0x07  ...###     3  preview
          1  0x38  ###...     3  render

    After epoch 1, changed: moving 2 ways saves 81,600 cycles and costs 400.
      class  mask          ways  tasks
          0  0x01  .....#     1  preview
          1  0x3e  #####.     5  render

    task     misses shared  misses divided   speed
    preview          85.7%           85.9%   -0.1%
    render           10.0%            1.0%  +81.7%

    task     target  reached  epochs met
    preview     90%    70.0%     1 of 10

    """)
}

test "a target that's met anyway changes no division" with scenarios {
  scenario = """
    ways 6
    sets 1
    cycles 100000
    epochs 10
    task render
      target 60
      work 400
      loop 320
    task batch
      work 20
      loop 192
    """

  expect_report(scenario, """
    At the start:
      class  mask          ways  tasks
          0  0x07  ...###     3  render
          1  0x38  ###...     3  batch

    task    misses shared  misses divided   speed
    render         100.0%          100.0%    0.0%
    batch            1.1%            0.0%  +11.1%

    task    target  reached  epochs met
    render     60%    66.8%    10 of 10

    """)
}

test "a change may add stalls to avoid fines" with scenarios {
  scenario = """
    ways 6
    sets 1
    cycles 100000
    epochs 10
    task render
      target 90
      work 400
      loop 320
    task batch
      work 20
      loop 192
    """

  expect_report(scenario, """
    At the start:
      class  mask          ways  tasks
          0  0x07  ...###     3  render
          1  0x38  ###...     3  batch

    After epoch 1, changed: moving 2 ways saves 3,051,600 cycles (-1,922,000 in stalls, 4,973,600 in fines) and costs 400.
      class  mask          ways  tasks
          0  0x1f  .#####     5  render
          1  0x20  #.....     1  batch

    task    misses shared  misses divided   speed
    render         100.0%            7.0%  +44.9%
    batch            1.1%           45.2%  -79.9%

    task    target  reached  epochs met
    render     90%    96.7%     9 of 10

    """)
}

test "a change may add fines to avoid more stalls" with scenarios {
  scenario = """
    ways 6
    sets 1
    cycles 100000
    epochs 6
    fine 1
    task preview
      target 90
      work 400
      loop 192
    task render
      work 20
      loop 320
    """

  expect_report(scenario, """
    At the start:
      class  mask          ways  tasks
          0  0x07  ...###     3  preview
          1  0x38  ###...     3  render

    After epoch 1, changed: moving 2 ways saves 5,464 cycles (81,600 in stalls, -76,136 in fines) and costs 400.
      class  mask          ways  tasks
          0  0x01  .....#     1  preview
          1  0x3e  #####.     5  render

    task     misses shared  misses divided   speed
    preview          85.7%           77.3%   +3.0%
    render           10.0%            1.8%  +69.5%

    task     target  reached  epochs met
    preview     90%    72.2%      1 of 6

    """)
}

test "targets that can't both be met compete by their fines" with scenarios {
  scenario = """
    ways 6
    sets 1
    cycles 100000
    epochs 10
    task render
      target 90
      loop 256
    task preview
      target 50
      loop 256
    task backup
      target 100
      minimum 1
      idle
    """

  expect_report(scenario, """
    At the start:
      class  mask          ways  tasks
          0  0x03  ....##     2  backup
          1  0x0c  ..##..     2  render
          2  0x30  ##....     2  preview

    After epoch 1, changed: moving 2 ways saves 16,296,800 cycles (165,200 in stalls, 16,131,600 in fines) and costs 400.
      class  mask          ways  tasks
          0  0x01  .....#     1  backup
          1  0x1e  .####.     4  render
          2  0x20  #.....     1  preview

    task     misses shared  misses divided   speed
    render           13.3%            1.8%  +52.7%
    preview          13.3%          100.0%  -72.2%
    backup               -               -       -

    task     target  reached  epochs met
    render      90%    91.7%     9 of 10
    preview     50%    16.7%     0 of 10
    backup     100%        -      0 of 0

    """)
}

test "a task that overruns beside a stream swaps places with one that can't" with scenarios {
  scenario = """
    ways 4
    sets 1
    cycles 100000
    epochs 6
    classes 2
    task ui
      target 90
      loop 128
    task convert
      work 20
      penalty 20
      stream
    task backup
      target 100
      stream
    """

  expect_report(scenario, """
    At the start:
      class  mask        ways  tasks
          0  0x3   ..##     2  ui convert
          1  0xc   ##..     2  backup

    After epoch 1, changed: moving 4 ways saves 78,932,800 cycles (799,200 in stalls, 78,133,600 in fines) and costs 800.
      class  mask        ways  tasks
          0  0x3   ..##     2  ui
          1  0xc   ##..     2  convert backup

    task     misses shared  misses divided   speed
    ui                5.0%            0.7%  +20.8%
    convert         100.0%          100.0%    0.0%
    backup          100.0%          100.0%    0.0%

    task    target  reached  epochs met
    ui         90%    96.7%      5 of 6
    backup    100%   100.0%      6 of 6

    """)
}

test "a saving that only equals the cost with its fines isn't taken" with scenarios {
  scenario = """
    ways 4
    sets 1
    cycles 100000
    epochs 2
    fine 1
    refill 296640
    task render
      target 50
      loop 192
    task convert
      minimum 1
      stream
    """

  expect_report(
    scenario,
    """
      At the start:
        class  mask        ways  tasks
            0  0x3   ..##     2  convert
            1  0xc   ##..     2  render

      Estimated misses in epoch 1:
        ways       1    2    3    4
        render   417  417    3    3
        convert  417  417  417  417

      Missed targets in epoch 1: render 17.3%

      After epoch 1, kept: moving 1 way saves 296,640 cycles (165,600 in stalls, 131,040 in fines) and costs 296,640.

      Estimated misses in epoch 2:
        ways       1    2    3    4
        render   417  417    0    0
        convert  417  417  417  417

      Missed targets in epoch 2: render 16.7%

      task     misses shared  misses divided   speed
      render            8.6%          100.0%  -76.2%
      convert         100.0%          100.0%    0.0%

      task    target  reached  epochs met
      render     50%    17.0%      0 of 2

      """,
    options: "--explain",
  )
}

test "each task in a shared class is judged by its own misses" with scenarios {
  scenario = """
    ways 4
    sets 1
    cycles 100000
    epochs 3
    classes 1
    task render
      target 95
      loop 64
    task convert
      target 100
      work 20
      penalty 20
      stream
    """

  expect_report(scenario, """
    At the start:
      class  mask        ways  tasks
          0  0xf   ####     4  render convert

    task     misses shared  misses divided  speed
    render            2.2%            2.2%   0.0%
    convert         100.0%          100.0%   0.0%

    task     target  reached  epochs met
    render      95%    90.1%      0 of 3
    convert    100%   100.0%      3 of 3

    """)
}

test "an epoch in which a slow task makes no access isn't counted" with scenarios {
  scenario = """
    ways 4
    sets 1
    cycles 100
    epochs 8
    task clock
      target 100
      work 250
      penalty 10
      loop 64
    task backup
      idle
    """

  expect_report(scenario, """
    At the start:
      class  mask        ways  tasks
          0  0x3   ..##     2  clock
          1  0xc   ##..     2  backup

    task    misses shared  misses divided  speed
    clock           25.0%           25.0%   0.0%
    backup              -               -      -

    task   target  reached  epochs met
    clock    100%   100.0%      4 of 4

    """)
}

test "a target takes no promised way, and --explain says when it's missed" with scenarios {
  scenario = """
    ways 6
    sets 1
    cycles 100000
    epochs 2
    task render
      target 90
      loop 320
    task audio
      minimum 3
      target 100
      loop 192
    """

  expect_report(
    scenario,
    """
      At the start:
        class  mask          ways  tasks
            0  0x07  ...###     3  audio
            1  0x38  ###...     3  render

      Estimated misses in epoch 1:
        ways       1     2    3    4  5  6
        render   417   417  417  417  5  5
        audio   2485  2485    3    3  3  3

      Missed targets in epoch 1: render 17.7%

      After epoch 1, kept: no division that was tried pays for its refill.

      Estimated misses in epoch 2:
        ways       1     2    3    4  5  6
        render   417   417  417  417  0  0
        audio   2500  2500    0    0  0  0

      Missed targets in epoch 2: render 16.7%

      task    misses shared  misses divided   speed
      render          20.0%          100.0%  -66.6%
      audio            8.6%            0.1%  +42.4%

      task    target  reached  epochs met
      render     90%    17.2%      0 of 2
      audio     100%   100.0%      2 of 2

      """,
    options: "--explain",
  )
}

test "--explain lists an epoch's missed targets together, as the tasks are listed" with scenarios {
  with_tool(() => {
    machine = "ways 3\nsets 1\ncycles 24000\nepochs 2\nrefill 1000000000\n"
    tasks = "task z\ntarget 90\nloop 128\ntask m\ntarget 1\nloop 128\n"
      + "task a\ntarget 90\nwork 200\nloop 128 for 1\nidle"
    lines = run_command("--explain", input: machine + tasks).stdout.lines().map(line => Text(line))
    expect lines.filter(line => line.starts_with("Missed"))
      == ["Missed targets in epoch 1: z 18.3%, a 51.7%", "Missed targets in epoch 2: z 16.7%"]
  })
}
