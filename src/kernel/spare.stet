// Shares out the spare ways, which nobody would gain from, so that as few ways as possible move.
//
// It matters whose they are. A class that grows into its neighbor's spare ways moves just those,
// but taking them from a distant class shifts every class in between.
import ./ways { Mask, WayCount, max_ways, run_of_ways }

// A group's run, and the ways that it needs. `held` is the mask of the class that has exactly the
// same tasks now, or 0 if there's none. Those are the only ways that it could keep without a
// refill.
pub data Run { group: Size, needs: WayCount, held: Mask }

// Returns the size of each run, from the lowest. Of the sizes that keep the most ways in place,
// they're the most even.
pub fn share_spare(runs: [Run], cache_ways: WayCount) -> List<WayCount> {
  proved require not runs.is_empty() and runs.sum(run => run.needs) <= cache_ways
  claim result.size == runs.size and result.sum() == cache_ways
  claim every at, run in runs { result[at] >= run.needs }
  claim never panics

  var sizes: List<WayCount> = runs.map(run => run.needs)
  var spare = cache_ways - sizes.sum()
  for at in reverse 1..runs.size {
    start = runs[..at].sum(run => run.needs)
    below = best_split(best_scores(runs[..at], spare), runs[at], start, spare).below
    sizes[at] += spare - below
    spare = below
  }

  sizes[0] += spare
  sizes
}

// Returns the score of the sizes that share_spare would give runs in this order. More is better.
pub fn score_of_order(runs: [Run], cache_ways: WayCount) -> Int {
  proved require not runs.is_empty() and runs.sum(run => run.needs) <= cache_ways
  claim result <= 32 * 65_536
  claim never panics

  spare = cache_ways - runs.sum(run => run.needs)
  best_scores(runs, spare)[spare]
}

// Item n is the best score for some of the lowest runs, if they have n spare ways between them.
type Scores = [Int; max_ways + 1]

fn best_scores(runs: [Run], most_spare: Size) -> Scores {
  proved require not runs.is_empty() and runs.sum(run => run.needs) + most_spare <= 32
  claim every score in result { is_small(score, runs.sum(run => run.needs)) }
  claim never panics

  var scores: Scores = [0; max_ways + 1], start: Int = runs[0].needs
  for spare in 0..=most_spare { scores[spare] = runs[0].score(0, start + spare) }
  for at in 1..runs.size {
    (lower, run) = (scores, runs[at])
    for spare in 0..=most_spare { scores[spare] = best_split(lower, run, start, spare).score }
    start += run.needs
  }

  scores
}

data Split { below: Size, score: Int }

// Splits some spare ways between a run and those below it, which need the ways up to `start`.
fn best_split(lower: Scores, run: Run, start: Size, spare: Size) -> Split {
  proved require start + run.needs + spare <= 32
  proved require every score in lower { is_small(score, start) }
  claim result.below <= spare and is_small(result.score, start + run.needs)
  claim never panics

  var best = Split { below: 0, score: lower[0] + run.score(start, run.needs + spare) }
  for below in 1..=spare {
    score = lower[below] + run.score(start + below, run.needs + spare - below)
    if score >= best.score { best = Split { below, score } }
  }

  best
}

// The squares of the sizes add up to the least when they're even, and never to this much.
const points_per_kept_way = max_ways * max_ways + 1

inline fn Run.score(self, first: Int, ways: WayCount) -> Int {
  (run_of_ways(first, ways) & @held).count_ones() * points_per_kept_way - ways * ways
}

// A loose limit on the score of runs that need this many ways, which shows that no sum overflows.
spec fn is_small(score: Int, needs: Int) -> Bool { -needs * 65_536 <= score <= needs * 65_536 }
