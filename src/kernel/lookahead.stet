// Divides ways among classes by looking ahead for the greatest gain, as in Qureshi and Patt's
// "Utility-Based Cache Partitioning" (2006).
//
// Handing out one way at a time would starve a task that gains nothing until all of its data fits.
// So each class bids for the number of further ways that gains it the most per way.
import ./curve { Curve }
import ./ways { WayCount, max_ways }

pub type Held = Int where 0 <= it <= max_ways

pub data Bidder {
  stalls: Curve,  // the cycles that the class would lose to misses
  floor: WayCount,
  held: Held,  // the ways that it has now
}

// The difference of any two Ints.
type Gain = i128 where -(1 << 64) < it < 1 << 64

data Bid { bidder: Size, ways: WayCount, gain: Gain }

// Returns the number of ways for each bidder.
pub fn divide_ways(bidders: [Bidder], ways: WayCount) -> List<WayCount> {
  require not bidders.is_empty(), bidders.sum(bidder => bidder.floor) <= ways
  claim result.size == bidders.size and result.sum() == ways
  claim every i, bidder in bidders { result[i] >= bidder.floor }
  claim never panics

  var sizes: List<WayCount> = bidders.map(bidder => bidder.floor)
  var spare = ways - sizes.sum()
  while spare > 0 {
    bid = best_bid(bidders, sizes, spare)
    sizes[bid.bidder] += bid.ways
    spare -= bid.ways
  }

  sizes
}

// Returns the bid that gains the most per way. Of equal bids, the first and smallest wins.
fn best_bid(bidders: [Bidder], sizes: [WayCount], spare: WayCount) -> Bid {
  proved require sizes.size == bidders.size > 0 and sizes.sum() + spare <= 32
  claim result.ways <= spare and result.bidder < bidders.size
  claim never panics

  var best = Bid { bidder: furthest_below_held(bidders, sizes), ways: 1, gain: 0 }
  for i, bidder in bidders {
    for ways in 1..=spare {
      gain = i128(bidder.stalls[sizes[i]]) - bidder.stalls[sizes[i] + ways]
      if gain * best.ways > best.gain * ways { best = Bid { bidder: i, ways, gain } }
    }
  }

  best
}

// A way that nobody would gain from stays with a class that has it now, which saves a refill. If
// nothing is held yet, this spreads the ways evenly.
fn furthest_below_held(bidders: [Bidder], sizes: [WayCount]) -> Size {
  var furthest = 0
  for i, bidder in bidders {
    if bidder.held - sizes[i] > bidders[furthest].held - sizes[furthest] { furthest = i }
  }

  furthest
}
