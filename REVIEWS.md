# Reviews

## 2027-01-09, at 0991717

Each input below is an argument for `printf '…' | tmp/main`.

### Bug: it changes the division for a saving that its own estimates rule out

    refill 0\nclasses 2\ntask a\nstream\ntask b\nstream\ntask c\nstream\n

- **Right:** no change. A stream misses every time, and `--explain` shows the same misses at every
  size for each task in all 40 epochs. So no division saves anything, and SPEC.md allows a change
  only when the saving exceeds the cost.
- **Seen:** six changes, after epochs 10, 12, 25, 26, 32 and 36. Each regroups the tasks and says
  `moving 16 ways saves 4 cycles and costs 0`.

It's a small bug at the usual prices: without `refill 0` nothing moves, though `--explain` still
reports the saving five times, as in `kept: moving 16 ways saves 4 cycles`. But it grows with the
horizon. This leaves its first division six times at the usual refill, with `saves 1,000,000 cycles
and costs 819,200`, and only regroups the streams:

    horizon 1000000\nclasses 3\ntask r\nstart 14\nloop 1792K\ntask a\nstream\ntask b\nstream\ntask c\nstream\n

Such a change can cost a task real speed. After epoch 11, this empties all 16 ways for `4 cycles`,
puts `d` back with the stream, and takes four more changes to recover. `d` ends at +392.6%, where
with `refill 1` nothing moves after epoch 1 and it ends at +483.8%:

    refill 0\nclasses 2\ntask a\nloop 512K\ntask b\nwork 400\nloop 768K\ntask c\nstream\ntask d\nloop 768K\n

### For the owner to decide

README.md or NOTES.md allows each of these, but they could hurt a user.

1. **Should a target be able to leave every task worse off?** With
   `task a\ntarget 90\nrandom 1093K\ntask b\nloop 1012K\n`, the division changes 24 times in 40
   epochs, joining and parting the two tasks. `a` loses 4.4% and reaches 76.2%, and `b` loses 63.8%.
   Without the target nothing changes, and they get -4.2% and +0.7%. Nothing in the report warns
   that it never settled.
2. **Should the report warn of a task that's never sampled?** With
   `seed 2\ntask ui\nwork 10\nloop 2K\ntask convert\nwork 1\npenalty 0\nstream\ntask render\nloop 1920K\n`,
   `ui` loses 90.5% of its speed, which is more than README.md's 75%. With `sampled 1024` it loses
   nothing. Only `--explain` shows that it wasn't seen.
3. **Should sampling error count as a missed target?** `task a\ntarget 100\nrandom 3M\n` is alone in
   the whole cache, and yet meets its target in only 16 of 40 epochs.
4. **Should a printed saving be able to exceed the time that there is?** README.md's example of a
   target prints `-326,140,196 in stalls`, though its two cores have only 80,000,000 cycles in the
   horizon. A prediction keeps a task's accesses fixed, however much it would slow down. So the
   figure isn't the real cost of leaving a division, which is what `start` was asked for to show.
5. **Should a `start` below its minimum, or starts that leave ways over, be refused?** Both are, as
   the top of NOTES.md says. So a hand-made division with unused ways needs an extra `idle` task.
6. **Is the largest sampling fast enough?** With 1,024 tasks, 32 classes and `sampled 1024`, two
   epochs with one decision took 97 s. At that rate, the usual 40 would take about an hour.

### Also tried, with nothing wrong

- 8,000 random scenarios with starts, minimums, targets and extreme settings, of which 5,029 ran.
  A separate checker went through the masks, minimums, starts, moved ways, costs and refusals. It
  compared the tasks above the starts with a smaller cache, `--explain` with a plain run, and
  `fine 0` with no targets. Where every set was sampled and no task shared or had a target, it also
  worked out the saving and the best sizes from the printed estimates, to within rounding.
- 2,450 steady workloads of two to four tasks in the usual cache, for lost speed and for divisions
  that never settle. Three changed six or more times in 16 epochs.
- 1,024 tasks in 2 to 32 classes, at under 5 s an epoch with the usual sampling, and the longest
  epoch at the greatest penalty, fine and horizon. Nothing panicked.
- Odd sizes, numbers and names, CR LF, bad UTF-8, an empty, cut or doubled scenario, a link, a
  folder, a full or closed output, and a report piped back in. README.md's examples of `start` and
  `target` print what it shows.

## 2027-01-09, second review, at e69b6e2

The code is as it was above, so that bug and those six questions still stand. This review looked at
phases, short epochs, the predictions for shared classes and targets, and the time that a decision
takes. Each input is again an argument for `printf '…' | tmp/main`, apart from the bug's.

### Bug: 1,024 equal loops take six times as long as README.md says

    { printf 'ways 32\nclasses 32\n'; for i in $(seq 1024); do printf "task t$i\nloop 1M\n"; done; } | tmp/main

- **Right:** about 2 minutes. README.md says that an epoch of 1,024 tasks in 32 classes takes about
  3 seconds, and that a target on each adds up to about a second.
- **Seen:** 12 minutes, or 18 s an epoch, though the division changes only once. With `target 90` on
  each task it's 15.5 minutes, so the targets add 5 s an epoch. Those two ran side by side.

It isn't just a slow machine. Run alone, five epochs take 59 s, or 89 s with the targets, and 153 s
with `--explain` as well. Five of the first workload in test/large.sh, at the usual `cycles` and
`refill`, take 23 s. The time goes on the decisions, since `epochs 1` takes 1 s. No wrong answer was
seen.

### For the owner to decide

README.md or NOTES.md allows each of these too, but they could hurt a user.

7. **Should tasks that take turns come to share the cache?** With
   `task a\nloop 1536K for 1\nidle for 1\ntask b\nidle for 1\nloop 1536K for 1\n`, the division changes
   after all 39 epochs, each time giving 12 ways to the task that's about to go idle. Both miss every
   read and lose 67.2%, while the changes claim to save about 11 million cycles each. Turns of 5
   epochs, which outlast the horizon, still lose 41.7% and 51.8%.
8. **Should a starved task be able to win its ways?** With
   `task a\nstart 12\nwork 10\npenalty 20\nloop 1536K\ntask b\nwork 10\nloop 1536K\n`, nothing changes
   and both get 0.0%. With `start 4` nothing changes either, but `b` gets +1974.2% for `a`'s -66.6%.
   As in question 4, a prediction keeps a task's accesses fixed, so it favors whoever is fast now.
   That the manager leaves a hand-made division alone doesn't show that it's a good one.
9. **Should short epochs be able to unsettle a steady workload?** With
   `task a\nrandom 1024K\ntask b\nloop 768K\ntask c\nloop 512K\n`, there's one change and nobody loses
   more than 1.1%. Put `cycles 100000\nepochs 4000\nhorizon 400\n` first, which is the same run and
   horizon in cycles, and there are 181 changes. `a` loses 39.8% and `b` 73.0%. With `sampled 1024`
   as well, it settles. At that `cycles` and `horizon`, 98 of 600 steady workloads changed ten or
   more times in 2,000 epochs, where README.md says that about 1 in 100 never settle.
10. **Should a promised task's own refill count when it's moved?** With
    `task a\nstart 6\nloop 1280K for 5\nloop 256K for 5\ntask p\nminimum 4\nstart 4\npenalty 2000\nloop 512K\ntask c\nloop 256K for 5\nloop 1280K for 5\n`,
    `p`'s data fits in its minimum, and yet it loses 32.5%. Its run is moved and emptied for the
    others' sake, at a price that ignores its `penalty`. At the usual penalty it loses 3.3%.
11. **Should the report warn that a cache is too small for the cores' turns?** With
    `ways 8\nsets 16\ncycles 2000000\nepochs 4\ntask a\nwork 4\npenalty 20\nloop 1K\ntask b\nwork 2\npenalty 0\nstream\n`,
    `a` gains 19.0%. With `cycles` and each `work` and `penalty` 500 times as large, it gains 500.0%.

### Also tried, with nothing wrong

- 8,000 random scenarios with one set, and loops, streams and idling in phases, of which 5,966 ran.
  A separate model replayed both machines, and matched every estimate, miss rate, speed and target
  row. It also worked out each saving, with shared classes and fines, and checked NOTES.md's rules 8
  and 9 against every size, all to within rounding. In 24 runs, a division was kept although some
  other grouping or order would have paid, as README.md says may happen.
- 2,400 workloads of two to four tasks, with phases, minimums, short epochs or a 32 MB cache, and 40
  of up to 64 tasks in 12 to 32 classes. Nothing panicked, and those 40 took at most about 0.6 s a
  decision.
- Names that are wide, combining or the same as keywords, a scenario that comes slowly through a
  named pipe, one that's overwritten during its run, a report appended to its own scenario, and a
  closed standard input.

## 2027-01-09, what came of both reviews

Both bugs are fixed. The report now names a task that isn't sampled (question 2), and README.md's
limits give questions 1 and 7 to 10. The owner settled the other questions as built.
