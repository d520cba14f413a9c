import ./curve { Loss }
import ./tariff { free_refills }

fn run(loss_at: fn(Int) -> i128, floor: WayCount = 1, held: Mask = 0) -> Run {
  var losses: LossCurve = [0; 33]
  for ways, edit loss in losses { loss = Loss(loss_at(ways)) }
  Run { group: 0, floor, held, losses }
}

// The run of a loop, which stalls until it has enough ways.
fn loop_run(stalls: Int, fits_in: Int) -> Run {
  run(ways => if ways < fits_in { stalls } else { 0 })
}

fn gradual() -> Run { run(ways => 4000 - 100 * ways) }

test "a stream is left with one way" {
  expect best_sizes([run(_ => 9000), gradual()], 8, free_refills) == [1, 7]
}

test "it looks past a plateau to the size where a loop fits" {
  expect best_sizes([gradual(), loop_run(1000, fits_in: 6)], 8, free_refills) == [2, 6]
}

test "a loop gets nothing if it can't fit, or if the ways would save more elsewhere" {
  expect best_sizes([gradual(), loop_run(9000, fits_in: 8)], 8, free_refills) == [7, 1]
  expect best_sizes([gradual(), loop_run(499, fits_in: 6)], 8, free_refills) == [7, 1]
}

test "a loop gets its ways even if one of them would save more than its share elsewhere" {
  expect best_sizes([loop_run(300, fits_in: 2), loop_run(900, fits_in: 7)], 8, free_refills)
    == [1, 7]
}

test "a floor is given even to a class that gains nothing" {
  expect best_sizes([run(_ => 0, floor: 5), gradual()], 8, free_refills) == [5, 3]
}

test "ways that nobody gains from stay where they are, or else are spread evenly" {
  expect best_sizes([run(_ => 7, held: 0b1), run(_ => 7, held: 0xfe)], 8, free_refills) == [1, 7]
  expect best_sizes([run(_ => 7), run(ways => max(3 - ways, 0))], 8, free_refills) == [4, 4]
}

// The lower run's fifth way saves 300 cycles in each epoch, its sixth 200 and its seventh 100.
test "a way moves only if it pays for its own refill" {
  lower = run(ways => [600, 300, 100, 0][(ways - 4).clamp(0, 3)], held: 0x0f)
  runs = [lower, run(_ => 0, held: 0xf0)]
  expect best_sizes(runs, 8, Tariff { refill: 399, horizon: 2 }) == [6, 2]
  expect best_sizes(runs, 8, Tariff { refill: 400, horizon: 2 }) == [5, 3]
}

test "one cycle outweighs all the ways that would stay, and the largest prices don't overflow" {
  runs = [loop_run(1, fits_in: 31), run(_ => Loss.max_value(), held: 0xffff_fffe)]
  expect best_sizes(runs, 32, free_refills) == [31, 1]
  expect best_sizes(runs, 32, Tariff { refill: 10.pow(15), horizon: 1_000_000 }) == [1, 31]
}

test "whatever the curves, no sizes save more" (stalls: [[u8; 33]; 3]) {
  runs = stalls.map(curve => run(ways => curve[ways]))
  sizes = best_sizes(runs, 9, free_refills)
  chosen = [0, 1, 2].sum(i => runs[i].losses[sizes[i]])
  for a in 1..=7 {
    for b in 1..9 - a {
      expect chosen <= runs[0].losses[a] + runs[1].losses[b] + runs[2].losses[9 - a - b]
    }
  }
}
