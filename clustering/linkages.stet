// The linkages that do arithmetic. Each gives a new cluster's distance to another one, which has c
// items. The new one's parts have a and b items, are d apart, and are x and y from the other.

// Scaling by a power of two changes no rounding. This one brings the largest and smallest floats to
// where they can be squared and multiplied by a size.
const rescale = 2.0.powi(600)

pub inline fn mean(x: F64, y: F64, a: F64, b: F64) -> F64 {
  claim result.is_nan() or x.is_nan() or y.is_nan() or x <= result <= y or y <= result <= x

  var average = (a * x + b * y) / (a + b)

  // The products can overflow, though the mean of finite numbers can't.
  if not average.is_finite() {
    average = (a * (x / rescale) + b * (y / rescale)) / (a + b) * rescale
  }

  // Rounding may have put it outside x and y. A NaN is neither below nor above them, so it stays.
  (low, high) = if y < x { (y, x) } else { (x, y) }
  if average < low { low } else if average > high { high } else { average }
}

// This compares in T and not in F64, so that its claims can be proved for F32 too.
pub inline fn ward<T: Float + Ordered>(x: T, y: T, d: T, a: Int, b: Int, c: Int) -> T {
  claim not (result < x and result < y)
  claim if x == d and y == d { result == d }

  // The formula could round a tie either way.
  if x == d and y == d { return d }

  distance = T(ward_formula(F64(x), F64(y), F64(d), F64(a), F64(b), F64(c)))

  // Near a tie, rounding may have put it below both x and y, and so below this step's distance.
  smallest = if y < x { y } else { x }
  if distance < smallest { smallest } else { distance }
}

// The parts were the closest pair, so d is at most x and y, and the sum is never negative.
inline fn ward_formula(x: F64, y: F64, d: F64, a: F64, b: F64, c: F64) -> F64 {
  largest = max(x, y)
  scale = if largest > 1e140 { 1.0 / rescale } else if largest < 1e-140 { rescale } else { 1.0 }
  sum = (a + c) * squared(x * scale) + (b + c) * squared(y * scale) - c * squared(d * scale)
  (sum / (a + b + c)).sqrt() / scale
}

inline fn squared(x: F64) -> F64 { x * x }
