// Divides ways among classes by looking ahead for the greatest gain, as in Qureshi and Patt's
// "Utility-Based Cache Partitioning" (2006).
//
// Handing out one way at a time would starve a task that gains nothing until all of its data fits.
// So each class bids for the number of further ways that gains it the most per way.
import ./curve { Curve }
import ./ways { WayCount }

pub data Bidder {
  stalls: Curve,  // the cycles that the class would lose to misses
  floor: WayCount,
}

// The difference of any two Ints.
type Gain = i128 where -(1 << 64) < it < 1 << 64

data Bid { bidder: Size, ways: WayCount, gain: Gain }

// Returns the number of ways for each bidder. Ways that nobody would gain from are left over.
pub fn divide_ways(bidders: [Bidder], ways: WayCount) -> List<WayCount> {
  require not bidders.is_empty(), bidders.sum(bidder => bidder.floor) <= ways
  claim result.size == bidders.size and result.sum() <= ways
  claim every i, bidder in bidders { result[i] >= bidder.floor }
  claim every i, bidder in bidders { gains_nothing(bidder, result[i], ways - result.sum()) }
  claim never panics

  var sizes: List<WayCount> = bidders.map(bidder => bidder.floor)
  var spare = ways - sizes.sum()
  while spare > 0 {
    bid = best_bid(bidders, sizes, spare)
    if bid.gain == 0 { break }
    sizes[bid.bidder] += bid.ways
    spare -= bid.ways
  }

  sizes
}

spec fn gains_nothing(bidder: Bidder, size: Int, spare: Int) -> Bool {
  every larger in 0..=32 {
    if 0 <= size < larger <= size + spare { bidder.stalls[larger] >= bidder.stalls[size] }
  }
}

// Returns the bid that gains the most per way. Of equal bids, the first and smallest wins. Its gain
// is 0 if nobody would gain.
fn best_bid(bidders: [Bidder], sizes: [WayCount], spare: WayCount) -> Bid {
  proved require sizes.size == bidders.size > 0 and sizes.sum() + spare <= 32
  claim result.ways <= spare and result.bidder < bidders.size
  claim if result.gain == 0 {
    every i, bidder in bidders { gains_nothing(bidder, sizes[i], spare) }
  }

  claim never panics

  var best = Bid { bidder: 0, ways: 1, gain: 0 }
  for i, bidder in bidders {
    for ways in 1..=spare {
      invariant if best.gain == 0 {
        every j in 0..i { gains_nothing(bidders[j], sizes[j], spare) }
      }

      invariant if best.gain == 0 { gains_nothing(bidder, sizes[i], ways - 1) }

      gain = i128(bidder.stalls[sizes[i]]) - bidder.stalls[sizes[i] + ways]
      if gain * best.ways > best.gain * ways { best = Bid { bidder: i, ways, gain } }
    }
  }

  best
}
