# cachediv

A streaming conversion can push a renderer's data out of the cache that they share. `cachediv`
simulates a kernel resource manager that stops this by dividing the cache's ways among the tasks.
It runs generated memory accesses, and prints the masks chosen and each task's change in speed,
compared with the same machine left undivided.

    stet build
    tmp/main scenarios/studio.txt
    tmp/main --explain scenarios/studio.txt   # also estimates, missed targets and unpaid changes

With no file, it reads the scenario from standard input:

    $ printf 'task render\nloop 1536K\ntask convert\nwork 20\npenalty 20\nstream\n' | tmp/main
    At the start:
      class  mask                      ways  tasks
          0  0x00ff  ........########     8  render
          1  0xff00  ########........     8  convert

    After epoch 1, changed: moving 4 ways saves 6,835,600 cycles and costs 1,638,400.
      class  mask                      ways  tasks
          0  0x0fff  ....############    12  render
          1  0xf000  ####............     4  convert

    task     misses shared  misses divided    speed
    render          100.0%            0.5%  +485.0%
    convert         100.0%          100.0%     0.0%

It exits with 1 for a scenario that's wrong or whose minimums or starts can't be kept, 2 for a bad
option or a file that can't be read, 3 if output was lost, and 141 if its reader stopped early, as
`head` does.

## Scenarios

Each line is a setting, a `task NAME`, or one of that task's phases. `#` starts a comment.

| Setting | Meaning | Default | Range |
|-|-|-|-|
| `ways` | the cache's equal slices | 16 | 1 to 32 |
| `sets` | the 64-byte lines in each way | 2048 | a power of two, to 2^20 |
| `classes` | the hardware's classes | 4 | 1 or more |
| `sampled` | the sets that are watched | 32, or all if fewer | a power of two, to 1024 |
| `epochs` | the length of the run. The manager decides between epochs | 40 | 1 to 10^6 |
| `cycles` | the length of an epoch | 10000000 | 1 to 10^9 |
| `refill` | the cycles that it costs to refill one moved way | 200 for each set | 0 to 10^15 |
| `horizon` | the epochs over which a saving is counted | 4 | 1 to 10^6 |
| `fine` | the cycles that each cycle of a target's overrun is fined | 100 | 0 to 1000 |
| `seed` | for the random accesses | 1 | 0 or more |

There can be up to 1,024 tasks, each on its own core. These follow a `task` line:

| Setting | Meaning | Default | Range |
|-|-|-|-|
| `minimum` | the ways promised to it, which it never shares | 0 | 0 to 32 |
| `start` | the ways that it has to itself in the first division | none | 1 to 32 |
| `target` | the speed that it asks for, as a percentage of its speed alone | none | 1 to 100 |
| `work` | the cycles that an access takes if it hits | 40 | 1 to 10^6 |
| `penalty` | the further cycles that a miss takes | 200 | 0 to 10^4 |

| Phase | The task |
|-|-|
| `loop SIZE` | reads a buffer in order, over and over. A size is like `512K` or `1.5M`, up to `1T` |
| `random SIZE` | reads anywhere in the buffer |
| `skewed SIZE` | reads the start of the buffer far more often than its end |
| `stream` | never reads a line twice |
| `idle` | does nothing |

A phase that ends in `for 20` lasts 20 epochs, and after its last phase a task starts again. A phase
without `for` lasts to the end of the run.

## Starting from your own division

A run usually begins from an even spread. With `start`, it shows whether the manager would leave
your own division alone, or what it predicts that moving away would save and cost. Being left alone
doesn't make a division a good one, as the limits below say. This render is two ways short, and with
`start 12` nothing would change:

    $ printf 'task render\nstart 10\nloop 1536K\ntask convert\nwork 20\npenalty 20\nstream\n' | tmp/main
    At the start:
      class  mask                      ways  tasks
          0  0x03ff  ......##########    10  render
          1  0xfc00  ######..........     6  convert

    After epoch 1, changed: moving 2 ways saves 6,835,600 cycles and costs 819,200.
      class  mask                      ways  tasks
          0  0x0fff  ....############    12  render
          1  0xf000  ####............     4  convert

    task     misses shared  misses divided    speed
    render          100.0%            0.5%  +486.3%
    convert         100.0%          100.0%     0.0%

Each task with a start gets exactly that many ways in a class of its own, from the lowest way up, in
the order listed. The other tasks divide the ways and classes that are left, as they would a cache
of that size. This first division costs nothing. A start isn't a promise: from the first decision
on, the manager may resize or move that class, or have the task share one, whenever that pays.

A scenario is refused if:

- the starts and the other tasks' minimums take more ways or classes than there are, or leave no way
  or no class for the remaining tasks. The message says which is short, and names the ways if both
  are.
- a start is below its own task's `minimum`.
- every task has a start, and they don't add up to the whole cache. To keep some ways spare, give
  them to an `idle` task.

## Asking for a speed

`target 90` asks for 90% of the speed that a task would have alone in the whole cache. Without that
line, this render would stay in 8 ways, since the batch job has more to lose:

    $ printf 'task render\ntarget 90\nwork 400\nloop 1664K\ntask batch\nwork 20\nloop 900K\n' | tmp/main
    At the start:
      class  mask                      ways  tasks
          0  0x00ff  ........########     8  render
          1  0xff00  ########........     8  batch

    After epoch 3, changed: moving 5 ways saves 175,239,004 cycles (-326,140,196 in stalls, 501,379,200 in fines) and costs 2,048,000.
      class  mask                      ways  tasks
          0  0x1fff  ...#############    13  render
          1  0xe000  ###.............     3  batch

    task    misses shared  misses divided   speed
    render         100.0%            6.2%  +45.5%
    batch            0.1%           55.8%  -84.7%

    task    target  reached  epochs met
    render     90%    98.3%    37 of 40

A task's *time* in an epoch is its accesses times `work`, plus its *stalls*, which are its misses
times `penalty`. Its *time alone* is the same, with its estimated misses in all the ways. It's
allowed its time alone times 100, divided by the target and rounded down, and any more is *overrun*.
The manager fines each cycle of predicted overrun `fine` cycles, and a saving is the fall in stalls
plus the fall in fines. So a change may add stalls to avoid fines, and targets that can't all be met
compete by their fines. Beating a target earns only the stalls saved.

`reached` is the whole run's time alone as a percentage of its time, and sampling may put it above
100%. An epoch is met if it had no overrun, and isn't counted if the task made no access.
`--explain` lists the targets that were missed in each epoch.

**Only a `minimum` is a guarantee.** A target is never refused for lack of room, its task may share
a class, and the first division ignores it. A run that misses one still exits with 0. A task may
have both.

## A task that isn't seen

The manager takes a task that touches no sampled set to have no misses, so it may put it in with any
other. Here `ui` is put in one way with a very fast stream:

    $ printf 'seed 2\ntask ui\nwork 10\nloop 2K\ntask convert\nwork 1\npenalty 0\nstream\ntask render\nloop 1920K\n' | tmp/main
    …
    task     misses shared  misses divided    speed
    ui                0.0%           47.5%   -90.5%
    convert         100.0%          100.0%     0.0%
    render          100.0%            1.1%  +468.9%

    task  epochs unsampled
    ui            40 of 40

That last table lists each task that had an unsampled epoch, and is left out if there's none. An
epoch is counted if the task made an access on the divided machine, and is unsampled if none of
those was in a sampled set. The run still exits with 0.

**If a task is listed, raise `sampled` or give it a `minimum`.** With `sampled 1024`, `ui` is seen
and loses nothing. A `minimum` keeps it in ways of its own even if it's never seen. A `target`
doesn't help, since no misses are predicted for it.

## How it decides

The manager is in src/kernel/, and the simulated hardware in src/machine/. After each epoch:

1. **monitor:** the depth of each hit in the sampled sets gives a task's misses at every size.
2. **demand, grouping:** there's a grouping for every possible number of classes, down to one for
   all the tasks that have no minimum. The tasks that would harm each other least are joined first.
   If there's room for another class, each task that shares is also tried in one of its own.
3. **lookahead:** for classes in a given order, it finds the sizes that keep the minimums and gain
   the most. The gain is the predicted saving, with fines, less the refill of the ways that move.
4. **layout, order:** classes are put elsewhere in the order, for as long as that gains more.
5. **manager:** the new division is used only if its saving exceeds the cost of the refill.

These are its limits:

- The choice of partners and of the order are heuristics, so a better division may be missed.
- Predictions for a shared class can be too hopeful, so a target may be missed even when there was
  room to meet it.
- A promised task never shares a class, since a neighbor there could push out all of its data. So it
  keeps its minimum even while it's idle, and promises that need more classes than there are get
  refused.
- A refill is paid once, and a saving is counted over `horizon` epochs. A change that would take
  longer to pay isn't made, and one may be made for a workload that doesn't last that long.
- A task that touches no sampled set is taken to have no misses, so it may be put in with any other,
  even when classes are left over, and can lose nearly all of its speed. "A task that isn't seen"
  says how to tell, and what to do.
- A change that undoes a recent one isn't held back, and a task's speed changes the next prediction.
  At the usual `cycles`, about 1 in 100 random steady workloads never settle, and the worst change
  in most epochs.
- Short epochs unsettle far more: about 1 in 6 kept changing at `cycles 100000` and `horizon 400`,
  and in one of them a task lost 73%. Sampling more sets helps, and `sampled 1024` settled that one.
- A target can keep two steady tasks joining and parting, to the good of neither: one pair changed
  24 times in 40 epochs, missed the target and cost the other task 64%. A `minimum` on either
  settles it, but protects its task only if it's large enough for that task's data.
- Tasks that take turns can all lose, since the ways go to the one that has just worked. Two loops
  that alternate in every epoch each lose 67%, where `classes 1` costs them nothing.
- A prediction keeps each task's accesses fixed, so it favors whoever is fast now, and may count
  more cycles than there are. So a start that's left alone may still be a poor one: run other starts
  too, and compare the speeds.
- A promised task's run may be moved and emptied again and again for the others' sake, which cost
  one 32% though its data fit in its minimum. Starting it at an end of the cache helps, so give it a
  `start` and list it first.

## How long it takes

Two tasks run at about 150 million accesses a second. With 16 or more classes in 32 ways, a decision
that ends in a change can take from 50 ms to about half a second. These are the seconds that an
epoch and its decision took for 1,024 tasks in 32 ways and classes, on four cores:

| The tasks | Usual sampling | `sampled 1024` |
|-|-|-|
| each `loop 1M` | 1.0 | 14 |
| each `loop 1M`, with `target 90` | 1.0 | 15 |
| streams, loops, random and skewed reads of up to 256K | 1.6 | 27 |
| each `skewed 1M` | 1.9 | 42 |

With the usual sampling, the slowest equal tasks that were tried took 2.5 seconds, since tiny
buffers hit, and so make more accesses. Targets added up to 0.2 seconds, and `--explain` up to 0.5.
One core takes two or three times as long. `sampled 1024` needs 1.2 GB.

## What's proved

- **Every division is sound.** Each class holds a contiguous, nonempty run of ways and has at least
  one task, the runs cover the cache exactly once, and each task is in one of no more classes than
  the hardware has. A promised task has at least its minimum, in a class of its own, whatever the
  targets. The manager never even proposes a division that breaks these rules.
- **A run begins with the starts.** In the first division, each task with a start has exactly that
  many ways, alone, just above the starts listed before it. Starts are refused just when "Starting
  from your own division" says so. The rules below hold for leaving that division as for any other.
  The reason in a refusal, and how the other tasks divide what's left, are only tested.
- **Promises hold on the machine.** The divided machine always has the manager's masks. An access
  changes no line outside its task's mask, and a promised task's ways never hold another task's
  data. Whether an access hits, and which line a miss replaces, are only tested.
- **A change has to pay, by the manager's prediction.** The division changes only when the predicted
  fall in stalls and fines over the horizon exceeds the stated cost of the ways that move. Those are
  exactly the ways that some task gains or loses.
- **A change is never made, or said to save cycles, unless some task is predicted to stall less.**
  That a task's predicted stalls are its own predicted misses times its penalty, rounded down, is
  only tested.
- **An epoch counts as unsampled just when the task made an access on the divided machine and its
  sample says that none was seen.** That the sample counts just the accesses in the sampled sets,
  and that the table lists just the tasks with such an epoch, are only tested.
- **A change empties exactly the ways that were priced,** and keeping the division empties none.
- **The manager takes the best of its proposals,** after their refills, whenever that one pays. It
  considers a grouping of the tasks for every possible number of classes.
- **The search for sizes finds the best ones,** for the order, predictions and present ways that
  it's given. No other sizes that keep the minimums gain more. Of those that gain the same, none
  keep more ways in place, and of those, none are more even.
- **A class is never fined if none of its tasks has a target, or if `fine` is 0.** That targets then
  change no division is only tested.
- **An epoch counts as met just when the task made an access and had the speed that it asked for,**
  going by its estimated time alone. So even a task that has the whole cache can miss `target 100`.
  If every counted epoch is met, the run's totals reach the target too. That it's judged by its own
  target, counts and estimate, and that those add up to the totals, is only tested.
- **The monitor is exact for the sets that it samples.** At every size up to the cache's, it counts
  the misses that a plain cache would have had on the reads that it was shown. That it's shown all
  of its task's reads, and the scaling of a sample up to the whole cache, are only tested.

Three things that these rules depend on are only tested:

- **That a prediction is right.** It's made from each task's own penalty and target, but it can show
  a saving that the machine never gets. REVIEWS.md has examples.
- **That the manager finds a change when one would pay.** A manager that always proposed no change
  would pass every proof. Only tests show that it skips no grouping that could pay, gives the search
  for sizes the right figures, and proposes the groups and sizes that it found.
- **The command around them,** which reads the scenario, asks for a decision after each epoch and
  prints the report.

The proofs trust Stet's libraries, and assume that running the two machines, or several forecasts,
on separate threads gives the same result as running one after the other.

The compiler also checks that a run uses nothing but its scenario and standard output, so no clock
or outside randomness can change the report.

## What's only tested

- Whole runs hit and miss exactly as a plain machine does, through every change of division, and
  their estimates are what each task would have missed alone. Those are small random scenarios.
- A sample of the sets is close for the whole cache.
- A predicted saving is compared with what the machine then saves, on eight steady workloads. Six
  are within 1%. In the other two, random reads shared a class with a stream, and the prediction is
  12% and 16% too high.
- Minimums are refused only if no layout could keep them, for up to three tasks and five ways.
- Starts are refused only if no division has them, for up to three tasks and five ways. Above them,
  the other tasks have the masks that they'd have in a cache of just what's left.
- No other sizes gain more, for the classes and order that the manager chose or those that it had.
  Nor does putting all the unpromised tasks in one class, or giving one task a class of its own.
  That's tried on up to five tasks and eleven ways, as are the order of classes that part and what
  `--explain` says of a kept division. Each is tried with targets and without, and from starts and
  from an even spread.
- A forecast for a shared class is exactly what a plain model gives, which takes no short cuts.
  That's tried on up to 70 tasks.
- 1,024 equal tasks take no more than 3 seconds an epoch, or 4 with targets. slow/equal.sh tries
  twelve kinds, and test/large.sh times the loops against an epoch with no decision.
- Predicted fines follow the rule above for tasks that don't share. In a shared class, the tasks'
  own stalls add up to the class's.
- No sizes that are as good for every class would move fewer ways, in the order that's chosen or
  with any one class put elsewhere. That's tried on up to five classes and eleven ways.
- A saving in stalls is the sum of the tasks' own, and tasks that miss as much at every size are
  never moved. That's tried on up to five tasks, with targets and without.
- The table of unsampled tasks agrees with the sets that their accesses fell in, on small random
  scenarios.
- Beside promises, the other tasks are grouped as in a cache of just the ways that are left.
- The choice of partners and order, the generated accesses, the reading of scenarios and the
  printed report.

## What's checked at run time

Overflow and indexing are checked wherever they aren't proved safe, as in the predictions. So is a
stream's staying inside its own task's addresses, which the longest run is too short to leave. A
check that failed would stop the program.
