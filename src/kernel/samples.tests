// Typical demands, for the kernel's tests.
import ./curve { curve_of }
import ./demand { Demand }

pub fn streaming(misses: Int) -> Demand { Demand { misses: curve_of(_ => misses), penalty: 1 } }

// It always misses, until it has enough ways.
pub fn looping(misses: Int, fits_in: Int) -> Demand {
  Demand { misses: curve_of(ways => if ways < fits_in { misses } else { 0 }), penalty: 1 }
}
