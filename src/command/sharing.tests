// The whole command, as it joins tasks in a class and parts them.
import server/scenarios
import /src/main { expect_report }

test "a loop that needs every way shares them with an idle task" with scenarios {
  scenario = """
    ways 4
    sets 1
    cycles 100000
    epochs 10
    task render
      loop 256
    task backup
      idle
    """

  expect_report(scenario, """
    At the start:
      class  mask        ways  tasks
          0  0x3   ..##     2  render
          1  0xc   ##..     2  backup

    After epoch 1, changed: moving 4 ways saves 165,200 cycles and costs 800.
      class  mask        ways  tasks
          0  0xf   ####     4  render backup

    task    misses shared  misses divided  speed
    render           0.0%            1.8%  -8.3%
    backup              -               -      -

    """)
}

test "two loops that only fit together share a class, once that pays" with scenarios {
  scenario = """
    task render
    loop 1050K
    task composite
    loop 950K
    """

  expect_report(scenario, """
    At the start:
      class  mask                      ways  tasks
          0  0x00ff  ........########     8  render
          1  0xff00  ########........     8  composite

    After epoch 3, changed: moving 16 ways saves 14,121,528 cycles and costs 6,553,600.
      class  mask                      ways  tasks
          0  0xffff  ################    16  render composite

    task       misses shared  misses divided  speed
    render              0.2%            1.1%  -4.3%
    composite           0.2%            0.3%  -0.8%

    """)
}

test "tasks aren't joined for a saving that only equals the cost" with scenarios {
  scenario = """
    ways 4
    sets 1
    cycles 100000
    epochs 2
    refill 41300
    task render
      loop 256
    task backup
      idle
    """

  expect_report(scenario, """
    At the start:
      class  mask        ways  tasks
          0  0x3   ..##     2  render
          1  0xc   ##..     2  backup

    task    misses shared  misses divided   speed
    render           0.1%          100.0%  -83.3%
    backup              -               -       -

    """)
}

test "streams are joined to free ways, though classes are left over" with scenarios {
  scenario = """
    ways 6
    sets 1
    cycles 100000
    epochs 10
    task render
      loop 320
    task a
      stream
    task b
      stream
    task c
      stream
    """

  expect_report(scenario, """
    At the start:
      class  mask          ways  tasks
          0  0x03  ....##     2  render
          1  0x0c  ..##..     2  a
          2  0x10  .#....     1  b
          3  0x20  #.....     1  c

    After epoch 1, changed: moving 4 ways saves 164,800 cycles and costs 800.
      class  mask          ways  tasks
          0  0x1f  .#####     5  render
          1  0x20  #.....     1  a b c

    task    misses shared  misses divided   speed
    render          20.0%            1.8%  +83.2%
    a              100.0%          100.0%    0.0%
    b              100.0%          100.0%    0.0%
    c              100.0%          100.0%    0.0%

    """)
}

test "a promised task is left out of a joining, even if it's idle" with scenarios {
  scenario = """
    ways 6
    sets 1
    cycles 100000
    epochs 10
    task audio
      minimum 2
      idle
    task render
      loop 256
    task backup
      idle
    """

  expect_report(scenario, """
    At the start:
      class  mask          ways  tasks
          0  0x03  ....##     2  audio
          1  0x0c  ..##..     2  render
          2  0x30  ##....     2  backup

    After epoch 1, changed: moving 4 ways saves 165,200 cycles and costs 800.
      class  mask          ways  tasks
          0  0x03  ....##     2  audio
          1  0x3c  ####..     4  render backup

    task    misses shared  misses divided  speed
    audio               -               -      -
    render           0.0%            1.8%  -8.3%
    backup              -               -      -

    """)
}

test "an idle task that wakes as a stream is parted from its neighbor" with scenarios {
  scenario = """
    ways 4
    sets 1
    cycles 100000
    epochs 10
    task render
      loop 256 for 2
      loop 192
    task convert
      work 20
      penalty 20
      idle for 6
      stream
    """

  expect_report(scenario, """
    At the start:
      class  mask        ways  tasks
          0  0x3   ..##     2  render
          1  0xc   ##..     2  convert

    After epoch 1, changed: moving 4 ways saves 165,200 cycles and costs 800.
      class  mask        ways  tasks
          0  0xf   ####     4  render convert

    After epoch 7, changed: moving 4 ways saves 1,296,364 cycles and costs 800.
      class  mask        ways  tasks
          0  0x7   .###     3  render
          1  0x8   #...     1  convert

    task     misses shared  misses divided  speed
    render            2.7%            2.6%  +0.7%
    convert         100.0%          100.0%   0.0%

    """)
}
