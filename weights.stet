// A population's weights, and the two rules that work on scores: Bayes' rule for updating the
// weights, and the Metropolis-Hastings rule for taking a candidate state.

import math
import ./resampling { Tickets }

pub type Rejection = ruled_out | bad_score

pub Rejection is Shown {
  fn text(self) -> Text {
    match self {
      :ruled_out => "the reading rules out every guess"
      :bad_score => "a score is NaN or +infinity"
    }
  }
}

// The score of a guess that couldn't have produced the reading: the logarithm of 0.
pub const impossible: F64 = -F64.infinity()

// About this many tickets are shared out, which leaves room in an Int for rounding errors.
const ticket_pool: F64 = F64(1 << 62)

pub type Weights {
  // These add up to 1. A share is 0 only if a reading has ruled its guess out.
  pub readonly shares: List<F64>,
  pub readonly effective_size: F64,

  // Each weight's logarithm, where the heaviest weight is 1. Unlike the shares, these remember how
  // far behind a very unlikely guess is, so that it can catch up.
  logs: List<F64>,

  // The sum of the weights on that scale.
  mass: F64,
}
  claim @logs.size == @shares.size
  claim @shares.any(share => share != 0.0)

// The surprise is -ln of the reading's likelihood, averaged by the weights from before it.
pub data Update { weights: Weights, surprise: F64 }

pub fn Weights.equal(size: Size) -> Weights {
  require size >= 1

  claim result.shares.size == size and result.effective_size == F64(size)
  claim every share in result.shares { share != 0.0 }

  Weights {
    shares: List.filled(size, 1.0 / F64(size)),
    effective_size: F64(size),
    logs: List.filled(size, 0.0),
    mass: F64(size),
  }
}

pub fn Weights.is_alive(self, guess: Size) -> Bool {
  require guess < @shares.size

  @shares[guess] != 0.0
}

// If a live guess's share is too small for an F64, returns the logarithm of its true size. Use that
// to weigh a value, since a huge one would magnify the rounding.
pub fn Weights.log_if_rounded_up(self, guess: Size) -> F64? {
  require guess < @shares.size

  if @shares[guess] == F64.smallest_normal() { @logs[guess] - @mass.ln() } else { none }
}

// Multiplies each weight by the likelihood of a reading. The scores are those likelihoods'
// logarithms.
pub fn Weights.updated(self, scores: [F64]) -> Update fails Rejection {
  require scores.size == @shares.size

  claim if scores.any(is_bad) {
    fails :bad_score
  } else if any i, score in scores { @is_alive(i) and score != impossible } {
    succeeds
  } else {
    fails :ruled_out
  }

  claim if succeeds {
    result.weights.shares.size == @shares.size and every i, score in scores {
      result.weights.is_alive(i) == (@is_alive(i) and score != impossible)
    }
  }

  if scores.any(is_bad) { fail :bad_score }
  possible = List.filled_by(scores.size, i => if @is_alive(i) { scores[i] } else { impossible })
  if possible.all(score => score == impossible) { fail :ruled_out }

  var heaviest = product(impossible, impossible)
  for i, score in possible { heaviest = max(heaviest, product(@logs[i], score)) }

  logs = List.filled_by(scores.size, i => log_ratio(product(@logs[i], possible[i]), heaviest))
  relative = logs.map(log => log.exp())
  mass = math.sum(relative)

  // A share that's too small for an F64 is rounded up, so that 0 always means "ruled out".
  shares = List.filled_by(scores.size, i => {
    if possible[i] == impossible { 0.0 } else { max(relative[i] / mass, F64.smallest_normal()) }
  })

  // In this order, equal weights give exactly their number. Nearly equal ones can round to more.
  effective_size = min(mass * (mass / math.dot(relative, relative)), F64(scores.size))

  Update {
    weights: Weights { shares, effective_size, logs, mass },
    surprise: (@mass / mass).ln() - 2.0 * heaviest.half_log,
  }
}

// Returns the shares as whole numbers, for resampling.
pub fn Weights.tickets(self) -> List<Tickets> {
  claim result.size == @shares.size
  claim every i, held in result { @is_alive(i) or held == 0 }

  // Each share is rounded down to a multiple of 2^-62, and isn't bent in any other way.
  claim every i, held in result { some(held) == (@shares[i] * F64(1 << 62)).to_int() }

  @shares.map(share => {
    if share == 0.0 { return 0 }
    (share * ticket_pool).to_int(0) else panic("a share is from 0 to 1")
  })
}

// Returns the chance that a guess takes a candidate in place of its own state.
pub fn chance_of_taking(own_fit: F64, candidate_fit: F64, correction: F64) -> F64 fails Rejection {
  claim if own_fit < F64.infinity()
      and candidate_fit < F64.infinity()
      and correction < F64.infinity() {
    succeeds
  } else {
    fails :bad_score
  }

  claim if succeeds {
    if candidate_fit == impossible or correction == impossible {
      result == 0.0
    } else if own_fit == impossible {
      result == 1.0
    }
  }

  if is_bad(own_fit) or is_bad(candidate_fit) or is_bad(correction) { fail :bad_score }
  if candidate_fit == impossible or correction == impossible { return 0.0 }
  if own_fit == impossible { return 1.0 }

  // Any two of the three can be huge and cancel, and a plain sum could round the third away.
  log = log_ratio(product(candidate_fit, correction), product(own_fit, 0.0))
  if log >= 0.0 { 1.0 } else { log.exp() }
}

fn is_bad(score: F64) -> Bool { score.is_nan() or score == F64.infinity() }

// A weight times a likelihood. Its logarithm is halved so that it can't overflow, and is kept with
// its rounding error. Otherwise a huge score would round an old weight away, or a tiny weight a
// score.
type Product { half_log: F64, error: F64 }

// The error only breaks a tie, so it has to be the second field.
Product is Ordered

// This is Knuth's two-sum, in which `half_log + error` is exact.
fn product(log: F64, score: F64) -> Product {
  if score == impossible { return Product { half_log: impossible, error: 0.0 } }
  (a, b) = (0.5 * log, 0.5 * score)
  half_log = a + b
  from_b = half_log - a
  Product { half_log, error: (a - (half_log - from_b)) + (b - from_b) }
}

// Returns the logarithm of `part / whole`. It stops at the lowest F64, so that overflow rules no
// guess out.
fn log_ratio(part: Product, whole: Product) -> F64 {
  if part.half_log == impossible { return impossible }
  max(2.0 * ((part.half_log - whole.half_log) + (part.error - whole.error)), F64.min_value())
}
