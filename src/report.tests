fn change_from(before: Int, after: Int) -> Text {
  speed_change(Outcome {
    shared: Counters { accesses: before },
    divided: Counters { accesses: after },
  })
}

test "a change in speed has a sign, unless it rounds to nothing" {
  expect change_from(200, 500) == "+150.0%" and change_from(200, 199) == "-0.5%"
  expect change_from(200, 200) == "0.0%" and change_from(100_000, 99_999) == "0.0%"
}

test "a task that never ran has no miss rate and no speed" {
  expect miss_rate(Counters {}) == "-" and change_from(0, 0) == "-"
}
