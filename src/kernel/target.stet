// A speed that a task asks for. Unlike a minimum, it isn't a promise.

// The cycles from one access to the next, if the first one hits.
pub type Work = Int where 1 <= it <= 1_000_000

pub type Percent = Int where 1 <= it <= 100
pub type Fine = Int where 0 <= it <= 1000

// The task asks for `percent` of the speed that it would have alone in the whole cache. `work` is
// the task's own, and `fine` is the cycles that each cycle of overrun is fined.
pub data Target { percent: Percent, work: Work, fine: Fine }
