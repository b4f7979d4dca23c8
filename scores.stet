// A score is the natural logarithm of a reading's likelihood, given a state.

part of particles

// The score of a state that couldn't have produced the reading. It's -infinity, or `0.0.ln()`.
pub const impossible: F64 = weights.impossible

// Returns the score of a reading that's off by `error`, if errors are normally distributed with
// this standard deviation. It's NaN, and so a `bad_score`, unless `deviation` is positive. If both
// are finite, it stops at the lowest F64, so that overflow rules no guess out.
pub fn normal_score(error: F64, deviation: F64) -> F64 {
  claim if error.is_finite() and deviation.is_finite() { result != impossible }

  // One factor is halved first, so the square only overflows if the score does.
  ratio = error / deviation
  score = -0.5 * ratio * ratio - 0.5 * math.tau.ln() - deviation.ln()
  has_overflowed = score == impossible and error.is_finite() and deviation.is_finite()
  if has_overflowed { F64.min_value() } else { score }
}
