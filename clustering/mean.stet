// The mean linkage.

// Scaling by a power of two changes no rounding. This one brings the largest floats down to where
// they can be multiplied by a size.
const rescale = 2.0.powi(600)

// A new cluster's distance to another one, if its parts have a and b items, and are x and y from
// the other.
pub inline fn weighted(x: F64, y: F64, a: F64, b: F64) -> F64 {
  claim result.is_nan() or x.is_nan() or y.is_nan() or x <= result <= y or y <= result <= x

  var average = (a * x + b * y) / (a + b)

  // The products can overflow, though the mean of finite numbers can't.
  if not average.is_finite() {
    average = (a * (x / rescale) + b * (y / rescale)) / (a + b) * rescale
  }

  // Rounding may have put it outside x and y. A NaN is neither below nor above them, so it stays.
  (low, high) = if y < x { (y, x) } else { (x, y) }
  if average < low { low } else if average > high { high } else { average }
}
