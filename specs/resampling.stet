// The terms in which resampling's claims are written. No program runs these.

part of resampling

pub data Draw { counts: List<Int>, rng: Rng }

// Returns the result of `child_counts`, and the generator as it leaves it. This is for claims,
// which can't make a call that edits its argument.
pub fn draw(scheme: Scheme, tickets: [Tickets], take rng: Rng) -> Draw {
  counts = child_counts(scheme, tickets, edit rng)
  Draw { counts, rng }
}

// A guess's fair share is `tickets.size * tickets[guess] / tickets.sum()` children. Each scheme
// limits how far from that it can end up.
pub spec fn is_within_bounds(scheme: Scheme, tickets: [Tickets], guess: Int, count: Int) -> Bool {
  require 0 <= guess < tickets.size

  match scheme {
    :systematic => excess(tickets, guess, count).abs() < tickets.sum()
    :stratified => excess(tickets, guess, count).abs() < 2 * tickets.sum()
    :residual => excess(tickets, guess, count) > -tickets.sum()
  }
}

// How many children a guess has beyond its fair share, times the total of all the tickets.
spec fn excess(tickets: [Tickets], guess: Int, count: Int) -> Int {
  require 0 <= guess < tickets.size

  count * tickets.sum() - tickets.size * tickets[guess]
}

// Whether exactly `count` of the strata's points lie before `edge`.
spec fn are_points_before(edge: Int, count: Int, total: Int, offsets: [Int]) -> Bool {
  0 <= count <= offsets.size
    and (count == 0 or (count - 1) * total + offsets[count - 1] < edge)
    and (count == offsets.size or edge <= count * total + offsets[count])
}
