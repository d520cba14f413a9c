import ./curve { curve_of }

fn bidder(stalls_at: fn(Int) -> Int, floor: WayCount = 1) -> Bidder {
  Bidder { stalls: curve_of(stalls_at), floor }
}

test "a stream is left with one way" {
  expect divide_ways([bidder(_ => 9000), bidder(ways => 100 - ways)], 8) == [1, 7]
}

test "it looks past a plateau to the size where a loop fits" {
  looping = bidder(ways => if ways < 6 { 1000 } else { 0 })
  gradual = bidder(ways => 4000 - 100 * ways)
  expect divide_ways([gradual, looping], 8) == [2, 6]
}

test "a loop gets nothing if it can't fit, or if its gain per way is smaller" {
  gradual = bidder(ways => 4000 - 100 * ways)
  expect divide_ways([gradual, bidder(ways => if ways < 8 { 9000 } else { 0 })], 8) == [7, 1]
  expect divide_ways([gradual, bidder(ways => if ways < 6 { 499 } else { 0 })], 8) == [7, 1]
}

test "a floor is given even to a class that gains nothing" {
  expect divide_ways([bidder(_ => 0, floor: 5), bidder(ways => 100 - ways)], 8) == [5, 3]
}

test "ways that nobody gains from are left over" {
  expect divide_ways([bidder(_ => 7), bidder(ways => max(3 - ways, 0))], 8) == [1, 3]
}

test "if each further way gains less, no division is better" (gains: [[u8; 7]; 3]) {
  bidders = gains.map(each_way => {
    ascending = each_way.map(gain => Int(gain)).sorted()
    bidder(ways => ascending[..max(7 - ways, 0)].sum())
  })

  sizes = divide_ways(bidders, 9)
  chosen = [0, 1, 2].sum(i => bidders[i].stalls[sizes[i]])
  for a in 1..=7 {
    for b in 1..9 - a {
      expect chosen <= bidders[0].stalls[a] + bidders[1].stalls[b] + bidders[2].stalls[9 - a - b]
    }
  }
}
