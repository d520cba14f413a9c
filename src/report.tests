import random
import ./kernel/samples { cliff, exact_sample }
import ./kernel/terms { Terms }

fn change_from(before: Int, after: Int) -> Text {
  speed_change(Counters { accesses: before }, Counters { accesses: after })
}

test "a change in speed has a sign, unless it rounds to nothing" {
  expect change_from(200, 500) == "+150.0%" and change_from(200, 199) == "-0.5%"
  expect change_from(200, 200) == "0.0%" and change_from(100_000, 99_999) == "0.0%"
}

test "a task that never ran has no miss rate and no speed" {
  expect miss_rate(Counters {}) == "-" and change_from(0, 0) == "-"
}

test "each class is printed with its own mask and all of its tasks" (ways: WayCount, seed: u16) {
  var rng = random.new(seed), sizes = List<WayCount>()
  while sizes.sum() < ways { sizes.push(rng.between(1, ways - sizes.sum())) }
  var class_of: List<Size> = List.filled_by(sizes.size + 3, task => task % sizes.size)
  rng.shuffle(edit class_of)
  terms = Terms.new(ways, sizes.size, List.filled(class_of.size, 0))
  division = Division.of(terms, sizes, class_of) else panic("refused")

  text = classes(division, List.filled_by(class_of.size, task => "t{task}"))
  rows = text.lines()
  expect rows.size == 1 + sizes.size
  for class, size in sizes {
    below = sizes[..class].sum()
    digits = (((1 << size) - 1) << below).to_radix(16, (ways + 3) / 4)
    drawing = ".".repeat(ways - below - size) + "#".repeat(size) + ".".repeat(below)
    var expected = "{class} 0x{digits} {drawing} {size}"
    for task, own in class_of {
      if own == class { expected.add(" t{task}") }
    }

    expect rows[1 + class].words().list().join(" ") == expected
  }
}

test "an estimate of no misses is printed as 0, and not as unknown" {
  text = estimates(1, [exact_sample([cliff(7, fits_in: 2)])], ["a"], 3)
  expect text == "Estimated misses in epoch 1:\n  ways  1  2  3\n  a     7  0  0\n\n"
}

test "sampling may put what was reached above 100%" {
  expect reached(Times { real: 2000, alone: 2102 }) == "105.1%" and reached(Times {}) == "-"
}

// A tie, such as 105.05%, goes the way of the nearest float in all of them.
test "what was reached is rounded like a miss rate" (part: u16, whole: u16) {
  (alone, real) = each((Int(part), Int(whole)), (2101, 2000))
  expect reached(Times { real, alone }) == miss_rate(Counters { accesses: real, misses: alone })
}

test "either part of a saving may be negative or zero" {
  division = Division.of(Terms.new(2, 1, [0]), [2], [0]) else panic("refused")
  proposal = Proposal { division, moved: 0b11, saving: 5000, in_fines: -123_000, cost: 9 }
  expect bargain(proposal)
    == "moving 2 ways saves 5,000 cycles (128,000 in stalls, -123,000 in fines) and costs 9."
  expect bargain(Proposal { ..proposal, in_fines: 5000 })
    == "moving 2 ways saves 5,000 cycles (0 in stalls, 5,000 in fines) and costs 9."
}
