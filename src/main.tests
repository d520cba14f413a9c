// These tests run the real main on a simulated machine, for its input, options and exit codes.
// Those in command/ use the same helpers, with a file for each subject.
import server/scenarios { CommandResult, run_command, start_command }

// A way is 1K, so the loop needs six of the eight.
pub const two_tasks = """
  ways 8
  sets 16
  epochs 4
  cycles 48000
  task render
    loop 6K
  task convert
    work 20
    penalty 20
    stream
  """

// The renderer makes 200 accesses in an epoch while it misses. In the first, 96 of those are first
// reads, so six ways would have saved 104 misses. They count for half, at 200 cycles, in 4 epochs.
// It keeps its four ways, so it then misses only 32 more times, in 3,440 more accesses.
pub const two_tasks_report = """
  At the start:
    class  mask            ways  tasks
        0  0x0f  ....####     4  render
        1  0xf0  ####....     4  convert

  After epoch 1, changed: moving 2 ways saves 41,600 cycles and costs 6,400.
    class  mask            ways  tasks
        0  0x3f  ..######     6  render
        1  0xc0  ##......     2  convert

  task     misses shared  misses divided    speed
  render          100.0%            6.4%  +355.0%
  convert         100.0%          100.0%     0.0%

  """

pub fn with_tool(scene: fn()) {
  scenarios.run(main, autostart: false, files: [("two", two_tasks)], scene)
}

pub fn expect_report(scenario: Str, stdout: Str, options: Str = "") {
  with_tool(() => {
    expect run_command(options, input: scenario) == CommandResult { stdout }
  })
}

pub fn expect_refusal(scenario: Str, message: Str) {
  with_tool(() => {
    expect run_command("", input: scenario)
      == CommandResult { exit_code: 1, stderr: "cachediv: {message}\n" }
  })
}

test "it prints the masks and the speeds, from a file or from standard input" with scenarios {
  with_tool(() => {
    expect run_command("two") == CommandResult { stdout: two_tasks_report }
    expect run_command("", input: two_tasks) == CommandResult { stdout: two_tasks_report }
  })
}

test "the widest cache's masks are printed whole, from a file in a folder" with scenarios {
  scenario = """
    # The widest cache.
    ways 32
    sets 1
    cycles 100000
    epochs 4
    task render
      loop 1.5K  # 24 lines
    task convert
      work 20
      penalty 20
      stream
    """

  stdout = """
    At the start:
      class  mask                                          ways  tasks
          0  0x0000ffff  ................################    16  render
          1  0xffff0000  ################................    16  convert

    After epoch 1, changed: moving 8 ways saves 157,200 cycles and costs 1,600.
      class  mask                                          ways  tasks
          0  0x00ffffff  ........########################    24  render
          1  0xff000000  ########........................     8  convert

    task     misses shared  misses divided    speed
    render          100.0%            5.4%  +372.4%
    convert         100.0%          100.0%     0.0%

    """

  scenarios.run(main, autostart: false, files: [("shots/wide.txt", scenario)], () => {
    expect run_command("shots/wide.txt") == CommandResult { stdout }
  })
}

test "--explain adds the estimates, and each change that didn't pay" with scenarios {
  with_tool(() => {
    dear = "refill 30000\nsampled 16\n{two_tasks}\ntask nap\nidle"
    text = run_command("--explain", input: dear).stdout
    expect text.contains("""
      Estimated misses in epoch 1:
        ways        1     2     3     4     5     6     7     8
        render    200   200   200   200   200    96    96    96
        convert  1200  1200  1200  1200  1200  1200  1200  1200
        nap         -     -     -     -     -     -     -     -

      After epoch 1, kept: moving 4 ways saves 41,600 cycles and costs 120,000.
      """)
    expect run_command("--explain two").stdout.contains("After epoch 2, kept: no division that")
  })
}

test "no change is made after the last epoch" with scenarios {
  with_tool(() => {
    result = run_command("", input: two_tasks.replace("epochs 4", "epochs 1"))
    expect result.exit_code == 0 and not result.stdout.contains("changed")
  })
}

test "a bad scenario exits with 1, and one that can't be read with 2" with scenarios {
  with_tool(() => {
    expect run_command("", input: "\nsets 3")
      == CommandResult { exit_code: 1, stderr: "cachediv: line 2: sets has to be a power of two\n" }
    expect run_command("", input: "")
      == CommandResult { exit_code: 1, stderr: "cachediv: there are no tasks\n" }
    expect run_command("", input: [0xff])
      == CommandResult { exit_code: 1, stderr: "cachediv: the scenario isn't UTF-8\n" }
    expect run_command("--fast").exit_code == 2
    expect run_command("x")
      == CommandResult { exit_code: 2, stderr: "cachediv: \"x\": no such file or folder\n" }
    expect run_command("absent.txt") == CommandResult {
      exit_code: 2,
      stderr: "cachediv: \"absent.txt\": no such file or folder\n",
    }

    expect run_command("--help").stdout.contains("usage")
  })
}

test "a reader that goes away ends the tool with 141" with scenarios {
  with_tool(() => {
    process = start_command("two")
    process.close_output()
    expect process.wait_for_exit(1m) == 141
  })
}
