// The whole command, where rounding could make up a saving or lose one.
import server/scenarios
import /src/main { expect_report }

test "streams aren't regrouped, even if refills are free" with scenarios {
  scenario = """
    refill 0
    classes 2
    task a
    stream
    task b
    stream
    task c
    stream
    """

  expect_report(scenario, """
    At the start:
      class  mask                      ways  tasks
          0  0x00ff  ........########     8  a b
          1  0xff00  ########........     8  c

    task  misses shared  misses divided  speed
    a            100.0%          100.0%   0.0%
    b            100.0%          100.0%   0.0%
    c            100.0%          100.0%   0.0%

    """)
}

test "streams aren't regrouped, however long the horizon" with scenarios {
  scenario = """
    horizon 1000000
    classes 3
    task r
    start 14
    loop 1792K
    task a
    stream
    task b
    stream
    task c
    stream
    """

  expect_report(scenario, """
    At the start:
      class  mask                      ways  tasks
          0  0x3fff  ..##############    14  r
          1  0x4000  .#..............     1  a b
          2  0x8000  #...............     1  c

    task  misses shared  misses divided    speed
    r            100.0%            0.3%  +491.4%
    a            100.0%          100.0%     0.0%
    b            100.0%          100.0%     0.0%
    c            100.0%          100.0%     0.0%

    """)
}

test "--explain finds no saving among streams" with scenarios {
  scenario = """
    ways 4
    sets 1
    classes 2
    cycles 1000
    epochs 2
    task a
      work 20
      penalty 1
      start 2
      stream
    task b
      penalty 1
      stream
    task c
      penalty 1
      stream
    """

  expect_report(
    scenario,
    """
      At the start:
        class  mask        ways  tasks
            0  0x3   ..##     2  a
            1  0xc   ##..     2  b c

      Estimated misses in epoch 1:
        ways   1   2   3   4
        a     48  48  48  48
        b     25  25  25  25
        c     25  25  25  25

      After epoch 1, kept: no division that was tried pays for its refill.

      Estimated misses in epoch 2:
        ways   1   2   3   4
        a     48  48  48  48
        b     24  24  24  24
        c     24  24  24  24

      task  misses shared  misses divided  speed
      a            100.0%          100.0%   0.0%
      b            100.0%          100.0%   0.0%
      c            100.0%          100.0%   0.0%

      """,
    options: "--explain",
  )
}

test "a real saving of 1 cycle counts" with scenarios {
  scenario = """
    ways 4
    sets 1
    classes 2
    cycles 100
    epochs 3
    horizon 1
    refill 0
    task render
      work 20
      penalty 1
      loop 192
    task convert
      work 20
      penalty 1
      stream
    task backup
      work 30
      penalty 1
      stream
    """

  expect_report(scenario, """
    At the start:
      class  mask        ways  tasks
          0  0x3   ..##     2  render convert
          1  0xc   ##..     2  backup

    After epoch 1, changed: moving 4 ways saves 1 cycle and costs 0.
      class  mask        ways  tasks
          0  0x7   .###     3  render
          1  0x8   #...     1  convert backup

    task     misses shared  misses divided  speed
    render           60.0%           53.3%   0.0%
    convert         100.0%          100.0%   0.0%
    backup          100.0%          100.0%   0.0%

    """)
}
