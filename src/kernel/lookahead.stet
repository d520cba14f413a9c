// Sizes classes that are in a given order, for the greatest gain: the saving less the refill.
//
// Handing ways to the highest bidder would starve a task that gains nothing until all of its data
// fits. So this looks ahead over every size, working up from the lowest class. A run's place, and
// so its refill, depends only on how many ways those below it have.
import ./curve { Curve }
import ./tariff { Tariff }
import ./ways { Mask, WayCount, max_ways, run_of_ways }

// A group's run, which has at least `floor` ways. `held` is the mask of the class that has exactly
// the same tasks now, or 0 if there's none. Those are the only ways that it could keep without a
// refill.
pub data Run { group: Size, floor: WayCount, held: Mask, stalls: Curve }

// Returns the size of each run, from the lowest. Of sizes that gain the same, they keep the most
// ways in place, and of those, they're the most even.
pub fn best_sizes(runs: [Run], cache_ways: WayCount, tariff: Tariff) -> List<WayCount> {
  proved require not runs.is_empty() and runs.sum(run => run.floor) <= cache_ways
  claim result.size == runs.size and result.sum() == cache_ways
  claim every at, run in runs { result[at] >= run.floor }
  claim never panics

  var sizes: List<WayCount> = runs.map(run => run.floor)
  var spare = cache_ways - sizes.sum()
  scores = best_scores(runs, spare, tariff)
  for at in reverse 1..runs.size {
    start = runs[..at].sum(run => run.floor)
    below = best_split(scores[at - 1], runs[at], start, spare, tariff).below
    sizes[at] += spare - below
    spare = below
  }

  sizes[0] += spare
  sizes
}

// Returns the score of the best sizes for runs in this order. More is better.
pub fn score_of_order(runs: [Run], cache_ways: WayCount, tariff: Tariff) -> i128 {
  proved require not runs.is_empty() and runs.sum(run => run.floor) <= cache_ways
  claim is_small(result, max_ways)
  claim never panics

  spare = cache_ways - runs.sum(run => run.floor)
  best_scores(runs, spare, tariff)[runs.size - 1][spare]
}

// Returns a score that no order of the runs can beat, since it has each of them keep as many of its
// ways as its size allows.
pub fn score_limit(runs: [Run], cache_ways: WayCount, tariff: Tariff) -> i128 {
  proved require not runs.is_empty() and runs.sum(run => run.floor) <= cache_ways
  claim is_small(result, max_ways)
  claim never panics

  most_spare = cache_ways - runs.sum(run => run.floor)
  var scores = runs[0].scores_in_place(most_spare, tariff)
  for at in 1..runs.size {
    invariant every score in scores { is_small(score, at) }

    (lower, own) = (scores, runs[at].scores_in_place(most_spare, tariff))
    for spare in 0..=most_spare {
      invariant every score in scores { is_small(score, at + 1) }

      var best = lower[0] + own[spare]
      for below in 1..=spare { best = max(best, lower[below] + own[spare - below]) }
      scores[spare] = best
    }
  }

  scores[most_spare]
}

fn Run.scores_in_place(self, most_spare: Size, tariff: Tariff) -> Scores {
  proved require @floor + most_spare <= 32
  claim every score in result { is_small(score, 1) }

  var scores: Scores = [0; max_ways + 1]
  for spare in 0..=most_spare {
    ways = @floor + spare
    scores[spare] = @score_keeping(min(ways, @held.count_ones()), ways, tariff)
  }

  scores
}

// Returns the cycles that a score stands for: the runs' stalls over the horizon, and their refill.
pub fn cycles_of(score: i128, cache_ways: WayCount, tariff: Tariff) -> i128 {
  cache_ways * tariff.refill - ((score + max_ways * max_ways) >> cycle_bits)
}

// Item n is the best score for some of the lowest runs, if they have n ways beyond their floors.
type Scores = [i128; max_ways + 1]

// Returns the scores for the lowest run, the lowest two, and so on.
fn best_scores(runs: [Run], most_spare: Size, tariff: Tariff) -> List<Scores> {
  proved require not runs.is_empty() and runs.sum(run => run.floor) + most_spare <= 32
  claim result.size == runs.size
  claim every at, scores in result {
    every score in scores { is_small(score, runs[..at + 1].sum(run => run.floor)) }
  }

  claim never panics

  var found = List<Scores>(), start = 0
  for run in runs {
    var scores: Scores = [0; max_ways + 1]
    for spare in 0..=most_spare {
      scores[spare] = if found.last() is some(lower) {
        best_split(lower, run, start, spare, tariff).score
      } else {
        run.score(0, run.floor + spare, tariff)
      }
    }

    found.push(scores)
    start += run.floor
  }

  found
}

data Split { below: Size, score: i128 }

// Splits some spare ways between a run and those below it, whose floors add up to `start`.
fn best_split(lower: Scores, run: Run, start: Size, spare: Size, tariff: Tariff) -> Split {
  proved require start + run.floor + spare <= 32
  proved require every score in lower { is_small(score, start) }
  claim result.below <= spare and is_small(result.score, start + run.floor)
  claim never panics

  var best = Split { below: 0, score: lower[0] + run.score(start, run.floor + spare, tariff) }
  for below in 1..=spare {
    score = lower[below] + run.score(start + below, run.floor + spare - below, tariff)
    if score >= best.score { best = Split { below, score } }
  }

  best
}

// The squares of the sizes add up to the least when they're even, and never to this much.
const points_per_kept_way = max_ways * max_ways + 1

// One cycle outweighs keeping every way.
const cycle_bits = 16

fn Run.score(self, first: Int, ways: WayCount, tariff: Tariff) -> i128 {
  proved require 0 <= first <= max_ways - ways
  claim is_small(result, 1)
  claim never panics

  @score_keeping((run_of_ways(first, ways) & @held).count_ones(), ways, tariff)
}

fn Run.score_keeping(self, kept: Int, ways: WayCount, tariff: Tariff) -> i128 {
  proved require 0 <= kept <= max_ways
  claim is_small(result, 1)
  claim never panics

  stalls = i128(@stalls[ways]) * tariff.horizon
  prove -(1 << 63) * 1_000_000 <= stalls <= (1 << 63) * 1_000_000
  cycles = i128(kept * tariff.refill) - stalls
  cycles * (1 << cycle_bits) + (kept * points_per_kept_way - ways * ways)
}

// A loose limit on the score of runs whose floors add up to this, which shows that no sum
// overflows.
spec fn is_small(score: Int, floors: Int) -> Bool {
  -floors * (1 << 100) <= score <= floors * (1 << 100)
}
