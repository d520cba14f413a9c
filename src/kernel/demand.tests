import ./samples { looping, streaming }

test "a task alone stalls for each of its misses" (misses: [u16; 33], penalty: Penalty) {
  demand = Demand { misses: curve_of(ways => misses[ways]), penalty }
  expect shared_stalls([0], [demand]) == curve_of(ways => Int(misses[ways]) * penalty)
}

test "two loops both hit once there's room for both" {
  stalls = shared_stalls([0, 1], [looping(1000, fits_in: 3), looping(1000, fits_in: 4)])
  expect stalls[4] == 2000 and stalls[6] == 1000 and stalls[7] == 0
}

test "beside a stream that's twice as fast, a loop needs three times the room" {
  stalls = shared_stalls([0, 1], [looping(1000, fits_in: 4), streaming(2010)])
  expect stalls[11] == 3010 and stalls[12] == 2010
}

test "an idle task takes no room" {
  demands = [streaming(0), looping(1000, fits_in: 4)]
  expect shared_stalls([0, 1], demands) == shared_stalls([1], demands)
}

test "old epochs fade by half each time" {
  var demand = streaming(800)
  demand.learn(zero_curve)
  expect demand.misses[3] == 400
  demand.learn(curve_of(_ => 100))
  expect demand.misses[3] == 250
}
