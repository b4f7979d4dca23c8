// What the filter believes about the hidden state. Ruled-out guesses are never passed to a caller's
// function, so their states can't spoil an estimate, even if they hold NaN.

part of particles

// Returns the weighted mean of some measure of the state. If there are several explanations, it can
// fall between them, where no guess is. `probability` tells them apart.
pub fn Filter.mean(self, measure: fn(State) -> F64) -> F64 {
  var sum = math.ExactSum.new(), lowest = F64.infinity(), highest = -F64.infinity()
  for guess, weight in @weights() {
    if weight == 0.0 { continue }
    value = measure(@state(guess))
    if @weights.log_if_rounded_up(guess) is some(log) {
      sum.add((log + value.abs().ln()).exp().copysign(value))
    } else {
      sum.add_product(weight, value)
    }

    lowest = min(lowest, value)
    highest = max(highest, value)
  }

  // Products that underflow aren't exact, so a mean of tiny values could fall outside them.
  max(lowest, min(normalized(sum, @excess_weight()), highest))
}

// Returns the weighted variance of a measure. It calls `measure` twice for each guess.
pub fn Filter.variance(self, measure: fn(State) -> F64) -> F64 {
  mean = @mean(measure)
  var sum = math.ExactSum.new()
  for guess, weight in @weights() {
    if weight == 0.0 { continue }

    // The distance is halved, and weighted before it's squared, so it only overflows if the
    // variance does.
    half = 0.5 * measure(@state(guess)) - 0.5 * mean
    if @weights.log_if_rounded_up(guess) is some(log) {
      sum.add(4.0 * (log + 2.0 * half.abs().ln()).exp())
    } else {
      sum.add_product(4.0 * weight * half, half)
    }
  }

  normalized(sum, @excess_weight())
}

// Returns the total weight of the guesses that pass a test. Like a weight, it's only 0 if all of
// them are ruled out.
pub fn Filter.probability(self, holds: fn(State) -> Bool) -> F64 {
  var sum = math.ExactSum.new()
  for guess, weight in @weights() {
    if weight != 0.0 and holds(@state(guess)) { sum.add(weight) }
  }

  normalized(sum, @excess_weight())
}

// Returns the lowest value of a measure that has at least `fraction` of the weight at or below it.
// So 0.5 gives the median, and 0.05 and 0.95 a 90% interval. It's NaN if any value is.
pub fn Filter.quantile(self, fraction: Fraction, measure: fn(State) -> F64) -> F64 {
  var samples = List<Sample>()
  for guess, weight in @weights() {
    if weight == 0.0 { continue }
    value = measure(@state(guess))
    if value.is_nan() { return value }
    samples.push(Sample { value, weight })
  }

  samples.sort_by(sample => sample.value)

  // The highest value may be too light to change a sum, so a fraction of 1 doesn't search for it.
  if fraction == 1.0 { return samples[samples.size - 1].value }

  // The weights are added up just as in `probability`, so that a tie stays a tie. Reading an exact
  // sum is slow, so this is a binary search, in which `below` is the weight before `low`.
  excess = @excess_weight()
  var low = 0, high = samples.size - 1, below = math.ExactSum.new()
  while low < high {
    middle = (low + high) / 2
    var through_middle = copy below
    for sample in samples[low..=middle] { through_middle.add(sample.weight) }
    if normalized(through_middle, excess) >= fraction {
      high = middle
    } else {
      low = middle + 1
      below = through_middle
    }
  }

  samples[low].value
}

type Sample { value: F64, weight: F64 }

// Returns the number of the guess with the most weight, or the first of them if there's a tie.
pub fn Filter.heaviest(self) -> Size {
  claim result < @size()
  claim every weight in @weights() { not (weight > @weights()[result]) }

  @weights().find_max_by(weight => weight) else panic("there's at least one guess")
}

// How far rounding has left the sum of the weights above 1. It's tiny, and may be negative.
fn Filter.excess_weight(self) -> F64 {
  var excess = math.ExactSum.new()
  excess.add_all(@weights())
  excess.add(-1.0)
  excess.value()
}

// Divides a weighted sum by the total weight, `1 + excess`. A plain division would round three
// times, and make 3 guesses of 5 weigh more than 0.6. This takes the excess out while it's exact.
fn normalized(sum: math.ExactSum, excess: F64) -> F64 {
  // The excess alone can make the sum overflow. A sum that's really infinite stays so.
  rough = sum.value().clamp(F64.min_value(), F64.max_value())
  var corrected = copy sum
  corrected.add(-rough * (excess / (1.0 + excess)))
  corrected.value()
}
