# cachediv

The tasks on a machine share its processor's cache, so a streaming conversion can push a renderer's
data out of it and slow the renderer down. `cachediv` simulates a kernel resource manager that stops
this by dividing the cache among the tasks. You describe a machine and its tasks in a *scenario*.
The program runs their memory accesses on two simulated machines, one whose cache is left shared and
one whose cache is divided. It prints each division that the manager chooses, and how much speed
each task gains or loses. It doesn't touch your computer's own cache settings.

## The words that it uses

A cache holds data in *lines* of 64 bytes. An access *hits* if its line is in the cache, and
otherwise it *misses*, and the task waits for memory. Time is counted in the processor's *cycles*.

- A **way** is one of the cache's equal slices, and is the unit that the manager hands out. Unless a
  scenario says otherwise, the cache has 16 ways of 128K each.
- A **set** is a row across the ways, with room for one line in each. A line's address decides its
  set. The manager watches only a few *sampled* sets, and estimates from them how often each task
  would miss in any number of ways.
- A **class** is a group of tasks with one unbroken run of ways, which are the only ones that they
  may use. The hardware has only a few classes, so tasks may have to share one. A *division* gives
  each task a class, and each class its ways.
- An **epoch** is a fixed number of cycles, for which the division stays as it is. Between epochs,
  the manager decides whether to change it. A way that changes hands is emptied, and the tasks then
  have to *refill* it.

## Running it

Build the program, and give it a scenario's file:

    stet build
    tmp/main scenarios/studio.txt

With `--explain`, it also prints each epoch's estimates, the targets that were missed, and why a
division was kept. With no file, it reads the scenario from standard input. In this one, `render`
reads 1536K of data over and over, while `convert` quickly reads data that it never uses again:

    $ printf 'task render\nloop 1536K\ntask convert\nwork 20\npenalty 20\nstream\n' | tmp/main
    At the start:
      class  mask                      ways  tasks
          0  0x00ff  ........########     8  render
          1  0xff00  ########........     8  convert

    After epoch 1, changed: moving 4 ways saves 6,835,600 cycles and costs 1,638,400.
      class  mask                      ways  tasks
          0  0x0fff  ....############    12  render
          1  0xf000  ####............     4  convert

    task     misses shared  misses divided    speed
    render          100.0%            0.5%  +485.0%
    convert         100.0%          100.0%     0.0%

Each row of a division is a class. Its `mask` names its ways, with a bit for each, and is printed in
hexadecimal and then as a picture. A `#` is a way that the class has, and way 0 is on the right. So
`0x0fff` is ways 0 to 11.

The two tasks begin with 8 ways each. After one epoch, the manager sees that the data of `render`
would fit in 12, and that `convert` misses however many it has. It moves 4 ways, because the cycles
that it expects to save in the next four epochs are more than the cost of refilling them.

The last table compares the two machines over the whole run:

- `misses shared` is the percentage of the task's accesses that missed in the shared cache.
- `misses divided` is the percentage that missed in the divided cache.
- `speed` is how many more accesses the task made with the divided cache, in the same time. At
  `+485.0%`, `render` ran 5.85 times as fast, and a negative figure means that a task was slowed.

A task that made no access on a machine has `-` for its misses there. If that's the shared one, it
has `-` for its speed too.

The program exits with 1 for a scenario that's wrong or whose minimums or starts can't be kept, 2
for a bad option or a file that can't be read, 3 if output was lost, and 141 if its reader stopped
early, as `head` does.

## Scenarios

Each line is a setting, a `task NAME`, or one of that task's *phases*, which say what it reads. `#`
starts a comment. These settings are for the machine and the manager:

| Setting | Meaning | Default | Range |
|-|-|-|-|
| `ways` | the cache's equal slices | 16 | 1 to 32 |
| `sets` | the cache's sets, and so the lines in each way | 2048 | a power of two, to 2^20 |
| `classes` | the hardware's classes | 4 | 1 or more |
| `sampled` | the sets that are watched | 32, or all if fewer | a power of two, to 1024 |
| `epochs` | the length of the run | 40 | 1 to 10^6 |
| `cycles` | the length of an epoch | 10000000 | 1 to 10^9 |
| `refill` | the cycles that it costs to refill one moved way | 200 for each set | 0 to 10^15 |
| `horizon` | the epochs over which a saving is counted | 4 | 1 to 10^6 |
| `fine` | the cycles that each cycle of a target's overrun is fined | 100 | 0 to 1000 |
| `seed` | for the random accesses | 1 | 0 or more |

There can be up to 1,024 tasks, each on its own core. These settings follow a `task` line:

| Setting | Meaning | Default | Range |
|-|-|-|-|
| `minimum` | the ways promised to it, which it never shares | 0 | 0 to 32 |
| `start` | the ways that it has to itself in the first division | none | 1 to 32 |
| `target` | the speed that it asks for, as a percentage of its speed alone | none | 1 to 100 |
| `work` | the cycles that an access takes if it hits | 40 | 1 to 10^6 |
| `penalty` | the further cycles that a miss takes | 200 | 0 to 10^4 |

Each task needs at least one phase:

| Phase | The task |
|-|-|
| `loop SIZE` | reads a buffer in order, over and over. A size is like `512K` or `1.5M`, up to `1T` |
| `random SIZE` | reads anywhere in the buffer |
| `skewed SIZE` | reads the start of the buffer far more often than its end |
| `stream` | never reads a line twice |
| `idle` | does nothing |

A phase that ends in `for 20` lasts 20 epochs, and after its last phase a task starts again. A phase
without `for` lasts to the end of the run.

## Starting from your own division

A run usually begins from an even spread. With `start`, it shows whether the manager would leave
your own division alone, or what it predicts that moving away would save and cost. Being left alone
doesn't make a division a good one, as "Its limits" says. This render is two ways short, and with
`start 12` nothing would change:

    $ printf 'task render\nstart 10\nloop 1536K\ntask convert\nwork 20\npenalty 20\nstream\n' | tmp/main
    At the start:
      class  mask                      ways  tasks
          0  0x03ff  ......##########    10  render
          1  0xfc00  ######..........     6  convert

    After epoch 1, changed: moving 2 ways saves 6,835,600 cycles and costs 819,200.
      class  mask                      ways  tasks
          0  0x0fff  ....############    12  render
          1  0xf000  ####............     4  convert

    task     misses shared  misses divided    speed
    render          100.0%            0.5%  +486.3%
    convert         100.0%          100.0%     0.0%

Each task with a start gets exactly that many ways in a class of its own, from the lowest way up, in
the order listed. The other tasks divide the ways and classes that are left, as they would a cache
of that size. This first division costs nothing. A start isn't a promise: from the first decision
on, the manager may resize or move that class, or have the task share one, whenever that pays.

A scenario is refused if:

- the starts and the other tasks' minimums take more ways or classes than there are, or leave no way
  or no class for the remaining tasks. The message says which is short, and names the ways if both
  are.
- a start is below its own task's `minimum`.
- every task has a start, and they don't add up to the whole cache. To keep some ways spare, give
  them to an `idle` task.

## Asking for a speed

`target 90` asks for 90% of the speed that a task would have alone in the whole cache. Without that
line, this render would stay in 8 ways, since the batch job has more to lose:

    $ printf 'task render\ntarget 90\nwork 400\nloop 1664K\ntask batch\nwork 20\nloop 900K\n' | tmp/main
    At the start:
      class  mask                      ways  tasks
          0  0x00ff  ........########     8  render
          1  0xff00  ########........     8  batch

    After epoch 3, changed: moving 5 ways saves 175,239,004 cycles (-326,140,196 in stalls, 501,379,200 in fines) and costs 2,048,000.
      class  mask                      ways  tasks
          0  0x1fff  ...#############    13  render
          1  0xe000  ###.............     3  batch

    task    misses shared  misses divided   speed
    render         100.0%            6.2%  +45.5%
    batch            0.1%           55.8%  -84.7%

    task    target  reached  epochs met
    render     90%    98.3%    37 of 40

A task's *time* in an epoch is its accesses times `work`, plus its *stalls*, which are its misses
times `penalty`. Its *time alone* is the same, with its estimated misses in all the ways. It's
allowed its time alone times 100, divided by the target and rounded down, and any more is *overrun*.
The manager fines each cycle of predicted overrun `fine` cycles, and a saving is the fall in stalls
plus the fall in fines. So a change may add stalls to avoid fines, and targets that can't all be met
compete by their fines. Beating a target earns only the stalls saved.

`reached` is the whole run's time alone as a percentage of its time, and sampling may put it above
100%. An epoch is met if it had no overrun, and isn't counted if the task made no access. That goes
by the estimated time alone, so even a task that has the whole cache can miss `target 100`.
`--explain` lists the targets that were missed in each epoch.

**Only a `minimum` is a guarantee.** A target is never refused for lack of room, its task may share
a class, and the first division ignores it. A run that misses one still exits with 0. A task may
have both.

## A task that isn't seen

The manager takes a task that touches no sampled set to have no misses, so it may put it in with any
other. Here `ui` is put in one way with a very fast stream:

    $ printf 'seed 2\ntask ui\nwork 10\nloop 2K\ntask convert\nwork 1\npenalty 0\nstream\ntask render\nloop 1920K\n' | tmp/main
    …
    task     misses shared  misses divided    speed
    ui                0.0%           47.5%   -90.5%
    convert         100.0%          100.0%     0.0%
    render          100.0%            1.1%  +468.9%

    task  epochs unsampled
    ui            40 of 40

That last table lists each task that had an unsampled epoch, and is left out if there's none. An
epoch is counted if the task made an access on the divided machine, and is unsampled if none of
those was in a sampled set. The run still exits with 0.

**If a task is listed, raise `sampled` or give it a `minimum`.** With `sampled 1024`, `ui` is seen
and loses nothing. A `minimum` keeps it in ways of its own even if it's never seen. A `target`
doesn't help, since no misses are predicted for it.

## How it decides

After each epoch, the manager takes these steps. Each names its modules in src/kernel/.

1. It works out each task's misses at every size, from the depth of each hit in the sampled sets
   (`monitor`), and averages them over the recent epochs (`demand`).
2. It predicts the stalls and fines of tasks that would share a class (`filling`, `sharing` and
   `prediction`).
3. It makes a grouping of the tasks for every possible number of classes, down to one class for all
   those that have no minimum (`grouping`). The tasks that would harm each other least are joined
   first. If there's room for another class, each task that shares is also tried in one of its own.
4. For classes in a given order, it finds the sizes that keep the minimums and gain the most
   (`lookahead`). The gain is the predicted saving, with fines, less the refill of the ways that
   move.
5. It puts classes elsewhere in the order, for as long as that gains more (`layout` and `order`).
6. It uses the best division only if its saving exceeds the cost of the refill (`manager`).

The simulated hardware is in src/machine/, and NOTES.md has the finer rules.

## Its limits

- The choice of partners and of the order are heuristics, so a better division may be missed.
- Predictions for a shared class can be too hopeful, so a target may be missed even when there was
  room to meet it.
- A promised task never shares a class, since a neighbor there could push out all of its data. So it
  keeps its minimum even while it's idle, and promises that need more classes than there are get
  refused.
- A refill is paid once, and a saving is counted over `horizon` epochs. A change that would take
  longer to pay isn't made, and one may be made for a workload that doesn't last that long.
- A task that touches no sampled set is taken to have no misses, so it may be put in with any other,
  even when classes are left over, and can lose nearly all of its speed. "A task that isn't seen"
  says how to tell, and what to do.
- A change that undoes a recent one isn't held back, and a task's speed changes the next prediction.
  At the usual `cycles`, about 1 in 100 random steady workloads never settle, and the worst change
  in most epochs.
- Short epochs unsettle far more: about 1 in 6 kept changing at `cycles 100000` and `horizon 400`,
  and in one of them a task lost 73%. Sampling more sets helps, and `sampled 1024` settled that one.
- A target can keep two steady tasks joining and parting, to the good of neither: one pair changed
  24 times in 40 epochs, missed the target and cost the other task 64%. A `minimum` on either
  settles it, but protects its task only if it's large enough for that task's data.
- Tasks that take turns can all lose, since the ways go to the one that has just worked. Two loops
  that alternate in every epoch each lose 67%, though every change is predicted to save millions of
  cycles. `classes 1` costs them nothing.
- A prediction keeps each task's accesses fixed, so it favors whoever is fast now, and may count
  more cycles than there are. So a start that's left alone may still be a poor one: run other starts
  too, and compare the speeds.
- A promised task's run may be moved and emptied again and again for the others' sake, which cost
  one 32% though its data fit in its minimum. Starting it at an end of the cache helps, so give it a
  `start` and list it first.

## How long it takes

Two tasks run at about 150 million accesses a second. With 16 or more classes in 32 ways, a decision
that ends in a change can take from 50 ms to about half a second. These are the seconds that an
epoch and its decision took for 1,024 tasks in 32 ways and classes, on four cores:

| The tasks | Usual sampling | `sampled 1024` |
|-|-|-|
| each `loop 1M` | 1.0 | 14 |
| each `loop 1M`, with `target 90` | 1.0 | 15 |
| streams, loops, random and skewed reads of up to 256K | 1.6 | 27 |
| each `skewed 1M` | 1.9 | 42 |

With the usual sampling, the slowest equal tasks that were tried took 2.5 seconds, since tiny
buffers hit, and so make more accesses. Targets added up to 0.2 seconds, and `--explain` up to 0.5.
One core takes two or three times as long. `sampled 1024` needs 1.2 GB.

## What's proved

`stet prove` proves these rules. They depend on some jobs that aren't proved, which the next section
lists.

- **Every division is sound.** Each class holds a contiguous, nonempty run of ways and has at least
  one task, the runs cover the cache exactly once, and each task is in one of no more classes than
  the hardware has. A promised task has at least its minimum, in a class of its own, whatever the
  targets. The manager never even proposes a division that breaks these rules.
- **A run begins with the starts.** In the first division, each task with a start has exactly that
  many ways, alone, just above the starts listed before it. Starts are refused just when "Starting
  from your own division" says so. The rules below hold for leaving that division as for any other.
- **Promises hold on the machine.** The divided machine always has the manager's masks. An access
  changes no line outside its task's mask, and a promised task's ways never hold another task's
  data.
- **A change has to pay, by the manager's prediction.** The division changes only when the predicted
  fall in stalls and fines over the horizon exceeds the stated cost of the ways that move. Those are
  exactly the ways that some task gains or loses.
- **A change is never made, or said to save cycles, unless some task is predicted to stall less.**
- **A change empties exactly the ways that were priced,** and keeping the division empties none.
- **The manager takes the best of its proposals,** after their refills, whenever that one pays. It
  considers a grouping of the tasks for every possible number of classes.
- **The search for sizes finds the best ones,** for the order, predictions and present ways that
  it's given. No other sizes that keep the minimums gain more. Of those that gain the same, none
  keep more ways in place, and of those, none are more even.
- **A class is never fined if none of its tasks has a target, or if `fine` is 0.**
- **An epoch counts as met just when the task made an access and had the speed that it asked for,**
  going by the counts and the estimated time alone that it's judged on. If every counted epoch is
  met, the totals of those times reach the target too.
- **An epoch counts as unsampled just when the task made an access on the divided machine and its
  sample says that none was seen.**
- **The monitor is exact for the sets that it samples.** At every size up to the cache's, it counts
  the misses that a plain cache would have had on the reads that it was shown.

The proofs trust Stet's libraries, and assume that running the two machines, or several forecasts,
on separate threads gives the same result as running one after the other.

The compiler also checks that a run uses nothing but its scenario and standard output, so no clock
or outside randomness can change the report.

## What's only tested

`stet test --scripts` checks the rest on examples and on random cases.

**That the machine is right.** The tests cover the generated accesses, whether an access hits, and
which line a miss replaces. On small random scenarios, whole runs hit and miss exactly as a plain
machine does, through every change of division.

**That the estimates are right.** On the same scenarios, a monitor is shown all of its task's reads,
a sample counts just the accesses in the sampled sets, and its estimates are what the task would
have missed alone, scaled up to the whole cache. Another test shows that a sample of the sets is
close for the whole cache.

**That a prediction is right.** It's made from each task's own penalty and target, but it can show a
saving that the machine never gets, as it does for the tasks that take turns in "Its limits".

- A predicted saving is compared with what the machine then saves, on eight steady workloads. Six
  are within 1%. In the other two, random reads shared a class with a stream, and the prediction is
  12% and 16% too high.
- A forecast for a shared class is exactly what a plain model gives, which takes no short cuts.
  That's tried on up to 70 tasks.
- A task's predicted stalls are its own predicted misses times its penalty, rounded down. They add
  up to its class's, a saving in stalls is the sum of the tasks' own, and tasks that miss as much at
  every size are never moved. That's tried on up to five tasks, with targets and without.
- Predicted fines follow the rule in "Asking for a speed" for tasks that don't share. With `fine 0`,
  targets change no division.

**That the manager finds a change when one would pay.** A manager that always proposed no change
would pass every proof. Only tests show that it skips no grouping that could pay, gives the search
for sizes the right figures, and proposes the groups and sizes that it found. They also cover its
choice of partners and order.

- No other sizes gain more, for the classes and order that the manager chose or those that it had.
  Nor does putting all the unpromised tasks in one class, or giving one task a class of its own.
  That's tried on up to five tasks and eleven ways, as are the order of classes that part and what
  `--explain` says of a kept division. Each is tried with targets and without, and from starts and
  from an even spread.
- No sizes that are as good for every class would move fewer ways, in the order that's chosen or
  with any one class put elsewhere. That's tried on up to five classes and eleven ways.
- Beside promises, the other tasks are grouped as in a cache of just the ways that are left.

**That refusals are fair, and the rest of the first division is right.** Minimums and starts are
refused only if no layout could keep them, which is tried on up to three tasks and five ways. A
refusal gives the right reason. Above the starts, the other tasks have the masks that they'd have in
a cache of just what's left.

**That the command puts it all together.** It reads the scenario, asks for a decision after each
epoch and prints the report. On small random scenarios, each task is judged by its own target,
counts and estimate, and those add up to its totals. The table of unsampled tasks agrees with the
sets that their accesses fell in.

**That it's fast enough.** 1,024 equal tasks take no more than 3 seconds an epoch, or 4 with
targets. test/large.sh times the loops against an epoch with no decision, and slow/equal.sh, which
is run by hand, tries twelve kinds.

## What's checked at run time

Overflow and indexing are checked wherever they aren't proved safe, as in the predictions. So is a
stream's staying inside its own task's addresses, which the longest run is too short to leave. A
check that failed would stop the program.
