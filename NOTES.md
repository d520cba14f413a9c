# Notes

## What must always hold
1. Every class holds one unbroken, nonempty run of ways. Every way of the cache belongs to exactly
   one class, and no mask names a way that isn't there.
2. Every task is in exactly one class, every class has a task, and no more classes are used than the
   hardware has.
3. A task that was promised some ways always has at least that many, in a class of its own, so
   nobody else can put data in them. A promise that can't be kept is refused at the start. No target
   or start takes one away.
4. The division changes only when the predicted saving, over the stated `horizon`, is more than the
   stated cost of refilling the ways that move. A saving is the fall in stalls plus the fall in
   fines for missed targets. No change is made, or said to save cycles, unless some task is
   predicted to miss less.
5. The manager never keeps a division while it would pay to resize its classes, or to put all the
   unpromised tasks in one class, at any place among the promised ones in their present order. No
   other sizes that keep the minimums would gain more, for the classes and order that it settles on
   or for those that it had. A gain is the predicted saving less the refill.
6. The estimates are honest: for the sets that are sampled, they're the misses that the task would
   really have had alone in that many ways.
7. The same scenario always prints the same report.
8. Without targets, `fine` changes nothing in the report. With `fine 0`, targets change no division.
9. Every run that goes ahead begins with the starts that were given. Each of those tasks has exactly
   that many ways in a class of its own, from the lowest way up, in the order listed. A start counts
   only there: the manager weighs leaving the first division just as it weighs leaving any other.
10. A task is in the table of unsampled epochs just when it worked through an epoch unsampled: it
    made an access on the divided machine, and none of them was in a sampled set.

## Other rules
- Apart from the starts, the first division has as many classes as it can. The minimums are given,
  and the other ways are spread to make those classes as even as they can be.
- A shortage of ways or classes is reported before a start below its minimum, or ways that are left
  over.
- The tasks pay for a refill in misses, and `refill` is only the price that the manager goes by.
- Regrouping a class moves all of its ways.
- The manager regroups tasks only if that gains more than resizing their present classes. Of
  groupings that gain the same, the one with more classes wins.
- Of sizes that gain the same, the fewest ways move, so a class that grows may take all that its
  neighbor can spare.
- When a division is kept, `--explain` prices each grouping at the sizes that would save the most.
  Of those that would save any cycles, it shows the one that came closest to paying.
- A task is tried in a class of its own, with the others grouped as they are, only while there's a
  class and a way to spare. If more than 32 tasks share, the manager tries the 32 whose parting
  could gain the most. With nothing to spare, a task leaves its class only by the grouping for some
  number of classes, which may move more ways.
- Where a class parts and the order makes no difference, the task listed first gets the lower ways.
- The latest epoch counts for half of a prediction, the one before it for a quarter, and so on.
  `--explain` prints each epoch's own estimates, with `-` for a task that touched no sampled set.
- Stalls are predicted in whole cycles for each task, and a saving counts however small it is.
- A target's predicted work comes from the task's real accesses, even those in an epoch when it
  touched no sampled set. They're averaged as its misses are, in 256ths. Its work and its stalls
  alone are also rounded down to whole cycles before its overrun is worked out.
- In an epoch when a task touched no sampled set, its time alone has no misses. So any real miss
  counts against its target.
- Whether an epoch is met goes by whole cycles and not by the printed percentage, so a target of 90
  can be missed at `90.0%`. A task's first reads and its refills count toward its time.
- No division is chosen after the last epoch.
- The cores take turns of 2,000 cycles. In a cache so small that one turn's reads can fill it, tasks
  disturb each other less than they would if they really ran at once.
- Tasks share no data. A task's phases all read the start of one buffer, apart from its stream.
- A setting can't be given twice, and two tasks can't have the same name.
