// The whole command, as it moves ways between classes.
import server/scenarios
import /src/main { expect_refusal, expect_report }

test "a task that gains much isn't blocked by one that gains more for each way" with scenarios {
  scenario = """
    ways 6
    sets 1
    cycles 100000
    epochs 10
    task preview
      work 400
      loop 192
    task render
      work 20
      loop 320
    """

  expect_report(scenario, """
    At the start:
      class  mask          ways  tasks
          0  0x07  ...###     3  preview
          1  0x38  ###...     3  render

    After epoch 1, changed: moving 2 ways saves 81,600 cycles and costs 400.
      class  mask          ways  tasks
          0  0x01  .....#     1  preview
          1  0x3e  #####.     5  render

    task     misses shared  misses divided   speed
    preview          85.7%           85.9%   -0.1%
    render           10.0%            1.0%  +81.7%

    """)
}

test "a way that pays is moved without those that don't" with scenarios {
  scenario = """
    ways 8
    sets 1
    cycles 100000
    epochs 10
    refill 20000
    task render
      loop 192
    task a
      idle
    task b
      idle
    task index
      penalty 1
      loop 192
    """

  expect_report(scenario, """
    At the start:
      class  mask            ways  tasks
          0  0x03  ......##     2  render
          1  0x0c  ....##..     2  a
          2  0x30  ..##....     2  b
          3  0xc0  ##......     2  index

    After epoch 1, changed: moving 1 way saves 165,600 cycles and costs 20,000.
      class  mask            ways  tasks
          0  0x07  .....###     3  render
          1  0x08  ....#...     1  a
          2  0x30  ..##....     2  b
          3  0xc0  ##......     2  index

    task    misses shared  misses divided  speed
    render           0.0%            1.8%  -8.3%
    a                   -               -      -
    b                   -               -      -
    index            0.0%          100.0%  -2.4%

    """)
}

test "tasks that take turns can both lose" with scenarios {
  scenario = """
    ways 6
    sets 1
    cycles 100000
    epochs 12
    task render
      loop 320 for 3
      idle for 3
    task composite
      idle for 3
      loop 320 for 3
    """

  expect_report(scenario, """
    At the start:
      class  mask          ways  tasks
          0  0x07  ...###     3  render
          1  0x38  ###...     3  composite

    After epoch 1, changed: moving 2 ways saves 164,800 cycles and costs 400.
      class  mask          ways  tasks
          0  0x1f  .#####     5  render
          1  0x20  #.....     1  composite

    After epoch 6, changed: moving 4 ways saves 98,648 cycles and costs 800.
      class  mask          ways  tasks
          0  0x01  .....#     1  render
          1  0x3e  #####.     5  composite

    After epoch 7, changed: moving 4 ways saves 117,476 cycles and costs 800.
      class  mask          ways  tasks
          0  0x1f  .#####     5  render
          1  0x20  #.....     1  composite

    task       misses shared  misses divided   speed
    render              0.1%            7.8%  -27.8%
    composite           0.1%          100.0%  -83.3%

    """)
}

test "minimums that leave no way for another task are refused" with scenarios {
  expect_refusal(
    "ways 8\ntask render\n  minimum 8\n  loop 1M\ntask convert\n  stream\n",
    "keeping the minimums takes 9 ways, counting one for any tasks that have none",
  )
}
