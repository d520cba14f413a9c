# Reviews

## 2027-01-09, at 0991717

Each input below is an argument for `printf '…' | tmp/main`.

### Bug: it changes the division for a saving that its own estimates rule out

    refill 0\nclasses 2\ntask a\nstream\ntask b\nstream\ntask c\nstream\n

- **Right:** no change. A stream misses every time, and `--explain` shows the same misses at every
  size for each task in all 40 epochs. So no division saves anything, and SPEC.md allows a change
  only when the saving exceeds the cost.
- **Seen:** six changes, after epochs 10, 12, 25, 26, 32 and 36. Each regroups the tasks and says
  `moving 16 ways saves 4 cycles and costs 0`.

It's a small bug at the usual prices: without `refill 0` nothing moves, though `--explain` still
reports the saving five times, as in `kept: moving 16 ways saves 4 cycles`. But it grows with the
horizon. This leaves its first division six times at the usual refill, with `saves 1,000,000 cycles
and costs 819,200`, and only regroups the streams:

    horizon 1000000\nclasses 3\ntask r\nstart 14\nloop 1792K\ntask a\nstream\ntask b\nstream\ntask c\nstream\n

Such a change can cost a task real speed. After epoch 11, this empties all 16 ways for `4 cycles`,
puts `d` back with the stream, and takes four more changes to recover. `d` ends at +392.6%, where
with `refill 1` nothing moves after epoch 1 and it ends at +483.8%:

    refill 0\nclasses 2\ntask a\nloop 512K\ntask b\nwork 400\nloop 768K\ntask c\nstream\ntask d\nloop 768K\n

### For the owner to decide

README.md or NOTES.md allows each of these, but they could hurt a user.

1. **Should a target be able to leave every task worse off?** With
   `task a\ntarget 90\nrandom 1093K\ntask b\nloop 1012K\n`, the division changes 24 times in 40
   epochs, joining and parting the two tasks. `a` loses 4.4% and reaches 76.2%, and `b` loses 63.8%.
   Without the target nothing changes, and they get -4.2% and +0.7%. Nothing in the report warns
   that it never settled.
2. **Should the report warn of a task that's never sampled?** With
   `seed 2\ntask ui\nwork 10\nloop 2K\ntask convert\nwork 1\npenalty 0\nstream\ntask render\nloop 1920K\n`,
   `ui` loses 90.5% of its speed, which is more than README.md's 75%. With `sampled 1024` it loses
   nothing. Only `--explain` shows that it wasn't seen.
3. **Should sampling error count as a missed target?** `task a\ntarget 100\nrandom 3M\n` is alone in
   the whole cache, and yet meets its target in only 16 of 40 epochs.
4. **Should a printed saving be able to exceed the time that there is?** README.md's example of a
   target prints `-326,140,196 in stalls`, though its two cores have only 80,000,000 cycles in the
   horizon. A prediction keeps a task's accesses fixed, however much it would slow down. So the
   figure isn't the real cost of leaving a division, which is what `start` was asked for to show.
5. **Should a `start` below its minimum, or starts that leave ways over, be refused?** Both are, as
   the top of NOTES.md says. So a hand-made division with unused ways needs an extra `idle` task.
6. **Is the largest sampling fast enough?** With 1,024 tasks, 32 classes and `sampled 1024`, two
   epochs with one decision took 97 s. At that rate, the usual 40 would take about an hour.

### Also tried, with nothing wrong

- 8,000 random scenarios with starts, minimums, targets and extreme settings, of which 5,029 ran.
  A separate checker went through the masks, minimums, starts, moved ways, costs and refusals. It
  compared the tasks above the starts with a smaller cache, `--explain` with a plain run, and
  `fine 0` with no targets. Where every set was sampled and no task shared or had a target, it also
  worked out the saving and the best sizes from the printed estimates, to within rounding.
- 2,450 steady workloads of two to four tasks in the usual cache, for lost speed and for divisions
  that never settle. Three changed six or more times in 16 epochs.
- 1,024 tasks in 2 to 32 classes, at under 5 s an epoch with the usual sampling, and the longest
  epoch at the greatest penalty, fine and horizon. Nothing panicked.
- Odd sizes, numbers and names, CR LF, bad UTF-8, an empty, cut or doubled scenario, a link, a
  folder, a full or closed output, and a report piped back in. README.md's examples of `start` and
  `target` print what it shows.
