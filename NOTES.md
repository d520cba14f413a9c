# Notes

## Open questions
None.

## What must always hold
1. Every class holds one unbroken run of ways, and never an empty one.
2. Every way of the cache belongs to exactly one class, and no mask names a way that isn't there.
3. Every task is in exactly one class, every class has a task, and no more classes are used than the
   hardware has.
4. A task that was promised some ways always has at least that many, in a class of its own, so nobody
   else can put data in them. A promise that can't be kept is refused at the start. No target
   or start takes one away.
5. The division changes only when the predicted saving, over the stated `horizon`, is more than the
   stated cost of refilling the ways that move. A saving, here and in every rule below, is the fall
   in stalls plus the fall in fines for missed targets.
6. The estimates are honest: for the sets that are sampled, they're the misses that the task would
   really have had alone in that many ways.
7. The same scenario always prints the same report.
8. No other sizes that keep the minimums would gain more, where gain is the predicted saving less
   the refill. That goes for the classes and order that the manager settles on, and for those that
   it had. So it never keeps a division while resizing its classes would pay.
9. Nor does it keep one while putting all the unpromised tasks in one class would pay. That class is
   tried at every place among the promised ones, in their present order.
10. Without targets, `fine` changes nothing in the report. With `fine 0`, targets change no
    division.
11. Every run that goes ahead begins with the starts that were given. Each of those tasks has exactly
    that many ways in a class of its own, from the lowest way up, in the order listed.
12. A start counts only in the first division. The manager weighs leaving that division just as it
    weighs leaving any other, and a scenario without starts is run as if there were no such setting.
13. A change is never made, or said to save cycles, unless some task is predicted to miss less.
14. A task is in the table of unsampled epochs just when it worked through an epoch unsampled: it
    made an access on the divided machine, and none of them was in a sampled set.

## Other rules
- Before anything is measured, the tasks without a start divide the ways and classes that the starts
  leave, as they would a cache of that size. The minimums are given, and the other ways are spread
  to make the classes as even as they can be. That first division costs nothing.
- Starts have to leave room for the other tasks' minimums too, or the scenario is short of ways or
  of classes. A shortage is reported before a start below its minimum, or ways that are left over.
- A way has moved if any task gains or loses it, so regrouping a class moves all of its ways.
- A moved way is emptied, and the tasks then pay for the refill in misses. `refill` is only the
  price that the manager goes by.
- A minimum is a number of ways and not a place, so a promised task's run may be moved. It keeps its
  minimum while it's idle.
- Of the changes that it tries, the manager takes the one that gains the most after its refill. It
  regroups tasks only if that gains more than resizing their present classes.
- Of sizes that gain the same, the fewest ways move, so a class that grows may take all that its
  neighbor can spare. If that leaves a choice, the classes are made even.
- When a division is kept, `--explain` prices each grouping at the sizes that would save the most.
  Of those that would save any cycles, it shows the one that came closest to paying.
- Tasks without a promise may share a class even when classes are left over. The manager weighs a
  grouping for every possible number of classes. Of those that gain the same, the one with more
  classes wins. The first division has as many classes as it can.
- While there's a class and a way to spare, it also weighs parting any one task into a class of its
  own, with the others grouped as they are. If more than 32 tasks share, it takes the 32 whose
  parting could gain the most. With nothing to spare, a task leaves its class only by one of the
  groupings above, which may move more ways.
- Where a class parts and the order makes no difference, the task listed first gets the lower ways.
- The latest epoch counts for half of a prediction, the one before it for a quarter, and so on.
  `--explain` prints each epoch's own estimates, with `-` for a task that touched no sampled set.
- Each task's own predicted stalls are rounded down to whole cycles, and a division's stalls are
  their sum. A saving counts however small it is.
- A target's predicted work comes from the task's real accesses, even those in an epoch when it
  touched no sampled set. They're averaged as its misses are, in 256ths. Its work and its stalls
  alone are also rounded down to whole cycles before its overrun is worked out.
- In an epoch when a task touched no sampled set, its time alone has no misses. So any real miss
  counts against its target.
- Whether an epoch is met goes by whole cycles and not by the printed percentage, so a target of 90
  can be missed at `90.0%`. A task's first reads and its refills count toward its time.
- No division is chosen after the last epoch.
- A task's speed is the number of accesses that it made in the whole run. One that made none on the
  undivided machine has `-`.
- The cores take turns of 2,000 cycles. In a cache so small that one turn's reads can fill it, tasks
  disturb each other less than they would if they really ran at once.
- Tasks share no data. A task's phases all read the start of one buffer, apart from its stream.
- A setting can't be given twice, and two tasks can't have the same name.
