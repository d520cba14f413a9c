// A speed that a task asks for. Unlike a minimum, it isn't a promise.

pub const max_work = 1_000_000
pub const max_percent = 100
pub const max_fine = 1000

// The cycles from one access to the next, if the first one hits.
pub type Work = Int where 1 <= it <= max_work

pub type Percent = Int where 1 <= it <= max_percent
pub type Fine = Int where 0 <= it <= max_fine

// The task asks for `percent` of the speed that it would have alone in the whole cache. `work` is
// the task's own, and `fine` is the cycles that each cycle of overrun is fined.
pub data Target { percent: Percent, work: Work, fine: Fine }

// Returns how far a time goes beyond what the target allows, for accesses that would have taken
// `time_alone` in the whole cache.
pub fn Target.overrun(self, time: Size, time_alone: Size) -> Size {
  claim result == max(time - time_alone * 100 / @percent, 0)

  // There's none just when the task has the speed that it asked for, however the division rounds.
  claim (result == 0) == (time_alone * 100 >= time * @percent)

  allowed = time_alone * 100 / @percent
  if time > allowed { time - allowed } else { 0 }
}

test "the time allowed is rounded down, and beating it earns nothing" {
  target = Target { percent: 90, work: 1, fine: 100 }
  expect [1000, 1111, 1112, 2000].map(time => target.overrun(time, 1000)) == [0, 0, 1, 889]
}
