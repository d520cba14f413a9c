import ./samples { cliff, demand_of, exact_sample, flat, looping, streaming }

test "a task alone stalls for each of its misses" (counts: [u16; 33], penalty: Penalty) {
  misses = counts.sorted().reversed()
  demand = demand_of([curve_of(ways => misses[ways])], penalty)
  expect shared_stalls([0], [demand]) == curve_of(ways => Int(misses[ways]) * penalty)
}

test "two loops both hit once there's room for both" {
  stalls = shared_stalls([0, 1], [looping(1000, fits_in: 3), looping(1000, fits_in: 4)])
  expect stalls[4] == 2000 and stalls[6] == 1000 and stalls[7] == 0
}

test "beside a stream that's twice as fast, a loop needs three times the room" {
  stalls = shared_stalls([0, 1], [looping(1000, fits_in: 4), streaming(2000)])
  expect stalls[11] == 3000 and stalls[12] == 2000
}

test "in one way, a slow stream takes a share of a small task's hits" {
  stalls = shared_stalls([0, 1], [looping(1000, fits_in: 1), streaming(250)])
  expect stalls[1] == 250 + 250 and stalls[2] == 250
}

test "an idle task takes no room" {
  demands = [streaming(0), looping(1000, fits_in: 4)]
  expect shared_stalls([0, 1], demands) == shared_stalls([1], demands)
}

test "tasks in different sets can share one way, and tasks in the same set can't" {
  small = cliff(1000, fits_in: 1)
  demands = [demand_of([small, zero_curve]), demand_of([zero_curve, small])]
  expect shared_stalls([0, 1], demands)[..3] == [2000, 0, 0]
  expect shared_stalls([0, 1], [demands[0], demands[0]])[..3] == [2000, 2000, 0]
}

test "old epochs fade by half each time" {
  var demand = streaming(800)
  demand.learn(exact_sample([zero_curve]))
  expect shared_stalls([0], [demand])[3] == 400
  demand.learn(exact_sample([flat(100)]))
  expect shared_stalls([0], [demand])[3] == 250
}

test "one miss in each epoch isn't rounded away" {
  var demand = Demand(256)
  for _ in 0..10 { demand.learn(exact_sample([flat(1)])) }
  expect shared_stalls([0], [demand])[3] == 255
}

test "a sample is scaled to all of the task's accesses, even if that's not a whole multiple" {
  var demand = Demand(10)
  demand.learn(Sample { misses_by_set: [flat(400), flat(200)], seen: 800, accesses: 2000 })
  expect shared_stalls([0], [demand])[3] == 1500 * 10 / 2
}

test "a share of a way counts at the top of the largest cache too" {
  stalls = shared_stalls([0, 1], [looping(1000, fits_in: 25), streaming(250)])
  expect stalls[30..] == [1000 + 250, 250 + 250, 250]
}
