// The whole command, on tasks that are given their first ways.
import server/scenarios
import /src/main { expect_refusal, expect_report }

test "the tasks without a start are spread above those that have one" with scenarios {
  scenario = """
    ways 12
    sets 1
    cycles 100000
    epochs 1
    task convert
      stream
    task render
      start 5
      loop 320
    task backup
      stream
    task audio
      start 2
      loop 128
    task preview
      loop 64
    """

  expect_report(scenario, """
    At the start:
      class  mask                 ways  tasks
          0  0x01f  .......#####     5  render
          1  0x060  .....##.....     2  audio
          2  0x380  ..###.......     3  convert backup
          3  0xc00  ##..........     2  preview

    task     misses shared  misses divided   speed
    convert         100.0%          100.0%    0.0%
    render           20.0%            0.2%  +98.0%
    backup          100.0%          100.0%    0.0%
    audio             5.0%            0.1%  +24.5%
    preview           2.2%            0.0%  +10.9%

    """)
}

test "a start that's already right is left alone" with scenarios {
  scenario = """
    ways 6
    sets 1
    cycles 100000
    epochs 10
    task render
      start 5
      target 90
      loop 320
    task convert
      work 20
      penalty 20
      stream
    """

  expect_report(scenario, """
    At the start:
      class  mask          ways  tasks
          0  0x1f  .#####     5  render
          1  0x20  #.....     1  convert

    task     misses shared  misses divided   speed
    render           20.0%            0.0%  +99.8%
    convert         100.0%          100.0%    0.0%

    task    target  reached  epochs met
    render     90%   100.0%    10 of 10

    """)
}

test "a start is left as soon as that pays" with scenarios {
  scenario = """
    ways 6
    sets 1
    cycles 100000
    epochs 10
    task render
      start 1
      loop 256
    task convert
      work 20
      penalty 20
      stream
    """

  expect_report(scenario, """
    At the start:
      class  mask          ways  tasks
          0  0x01  .....#     1  render
          1  0x3e  #####.     5  convert

    After epoch 1, changed: moving 3 ways saves 165,200 cycles and costs 600.
      class  mask          ways  tasks
          0  0x0f  ..####     4  render
          1  0x30  ##....     2  convert

    task     misses shared  misses divided   speed
    render           13.3%            1.8%  +52.7%
    convert         100.0%          100.0%    0.0%

    """)
}

test "a start is kept if leaving it costs more than it saves" with scenarios {
  scenario = """
    ways 6
    sets 1
    cycles 100000
    epochs 2
    refill 1000000
    task convert
      start 4
      stream
    task render
      start 2
      loop 256
    """

  expect_report(
    scenario,
    """
      At the start:
        class  mask          ways  tasks
            0  0x0f  ..####     4  convert
            1  0x30  ##....     2  render

      Estimated misses in epoch 1:
        ways       1    2    3    4    5    6
        convert  417  417  417  417  417  417
        render   417  417  417    4    4    4

      After epoch 1, kept: moving 2 ways saves 165,200 cycles and costs 2,000,000.

      Estimated misses in epoch 2:
        ways       1    2    3    4    5    6
        convert  417  417  417  417  417  417
        render   417  417  417    0    0    0

      task     misses shared  misses divided   speed
      convert         100.0%          100.0%    0.0%
      render           13.3%          100.0%  -72.2%

      """,
    options: "--explain",
  )
}

test "a task that had a start may be made to share" with scenarios {
  scenario = """
    ways 4
    sets 1
    cycles 100000
    epochs 4
    task render
      start 2
      loop 192
    task convert
      start 1
      stream
    task backup
      stream
    """

  expect_report(scenario, """
    At the start:
      class  mask        ways  tasks
          0  0x3   ..##     2  render
          1  0x4   .#..     1  convert
          2  0x8   #...     1  backup

    After epoch 1, changed: moving 2 ways saves 165,600 cycles and costs 400.
      class  mask        ways  tasks
          0  0x7   .###     3  render
          1  0x8   #...     1  convert backup

    task     misses shared  misses divided   speed
    render            8.6%            5.3%  +13.0%
    convert         100.0%          100.0%    0.0%
    backup          100.0%          100.0%    0.0%

    """)
}

test "a start of no ways is refused" with scenarios {
  expect_refusal(
    "task render\n  start 0\n  loop 1M\n",
    "line 2: start takes a whole number from 1 to 32",
  )
}

test "a start below its task's minimum is refused" with scenarios {
  expect_refusal(
    "task render\n  minimum 4\n  start 3\n  loop 1M\ntask convert\n  stream\n",
    "the start of render is below its minimum",
  )
}

test "starts that take too many ways are refused" with scenarios {
  expect_refusal(
    "ways 8\ntask render\n  start 6\n  loop 1M\ntask preview\n  start 3\n  loop 256K\n",
    "the starts and minimums take 9 ways, counting one for any tasks that have neither",
  )
}

test "starts that leave no class for another task are refused" with scenarios {
  expect_refusal(
    "classes 2\ntask render\n  start 6\n  loop 1M\ntask preview\n  start 3\n  loop 256K\ntask convert\n  stream\n",
    "the starts and minimums take 3 classes, since a task that has either can't share",
  )
}
