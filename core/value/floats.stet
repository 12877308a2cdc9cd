// What the rest of the package needs to know about plain floats.

// The most that one rounding can alter a float, as a fraction of its size.
pub const rounding_unit = 1.1102230246251565e-16

// Multiplies by a slope that may have overflowed, which still has no effect on nothing.
pub fn scaled(amount: F64, slope: F64) -> F64 {
  if amount == 0.0 { 0.0 } else { amount * slope }
}

pub fn largest_size(amounts: [F64]) -> F64 {
  var largest = 0.0
  for amount in amounts { largest = max(largest, amount.abs()) }

  largest
}
