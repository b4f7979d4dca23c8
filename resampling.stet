// Decides how many children each guess gets when the population is resampled.
//
// Weights come in as whole numbers of tickets, and all the arithmetic is exact. With floats, a
// running total can fall just short of 1, and the last child is then lost or goes to a guess that
// has no weight.

part specs/resampling

import random { Rng }

pub type Scheme = systematic | stratified | residual

pub type Tickets = Int where it >= 0

// Returns how many children each guess gets. There are as many children as guesses.
pub fn child_counts(scheme: Scheme, tickets: [Tickets], edit rng: Rng) -> List<Int> {
  claim result.size == tickets.size and result.sum() == tickets.size
  claim every i, count in result { count >= 0 and (tickets[i] > 0 or count == 0) }
  claim every i, count in result { is_within_bounds(scheme, tickets, i, count) }

  total = tickets.sum()
  if total <= 0 { panic("some guess has tickets") }

  match scheme {
    :systematic => by_strata(tickets, total, List.filled(tickets.size, rng.below(total)))
    :stratified => by_strata(tickets, total, List.filled_by(tickets.size, _ => rng.below(total)))
    :residual => by_residuals(tickets, total, edit rng)
  }
}

// Lays the guesses along a line, each as wide as its fair share, and cuts the line into one stratum
// of width `total` for each child. Stratum k has a point at `offsets[k]`, and its child goes to the
// guess that lies there.
fn by_strata(tickets: [Tickets], total: Int, offsets: [Int]) -> List<Int> {
  proved require total == tickets.sum() and total > 0 and offsets.size == tickets.size
  proved require every offset in offsets { 0 <= offset < total }

  claim result.size == tickets.size and result.sum() == tickets.size
  claim every i, count in result { count >= 0 and (tickets[i] > 0 or count == 0) }
  claim every i, count in result { excess(tickets, i, count).abs() < 2 * total }
  claim if offsets.all(offset => offset == offsets[0]) {
    every i, count in result { excess(tickets, i, count).abs() < total }
  }

  var counts = List<Int>(), edge: i128 = 0, given = 0
  for i, held in tickets {
    invariant counts.size == i and counts.sum() == given
    invariant edge == tickets.size * tickets[..i].sum()
    invariant are_points_before(edge, given, total, offsets)
    invariant every j, count in counts { count >= 0 and (tickets[j] > 0 or count == 0) }

    edge += i128(tickets.size) * held
    reached = points_before(edge, total, offsets)
    counts.push(reached - given)
    given = reached
  }

  counts
}

fn points_before(edge: i128, total: Int, offsets: [Int]) -> Int {
  proved require total > 0 and 0 <= edge <= offsets.size * total
  proved require every offset in offsets { 0 <= offset < total }

  claim are_points_before(edge, result, total, offsets)

  stratum = Int(edge / total)
  if stratum < offsets.size and offsets[stratum] < edge % total { stratum + 1 } else { stratum }
}

// Gives each guess the whole part of its fair share. The children that are left are then drawn
// independently, in proportion to the fractional parts.
fn by_residuals(tickets: [Tickets], total: Int, edit rng: Rng) -> List<Int> {
  proved require total == tickets.sum() and total > 0

  claim result.size == tickets.size and result.sum() == tickets.size
  claim every i, count in result { count >= 0 and (tickets[i] > 0 or count == 0) }
  claim every i, count in result { excess(tickets, i, count) > -total }

  // The fractional parts lie along a line, on which one child is `total` wide.
  var counts = List<Int>(), edges = List<i128>(), edge: i128 = 0
  for i, held in tickets {
    invariant edge == if i == 0 { 0 } else { edges[i - 1] }
    invariant edge >= 0 and counts.sum() * total + edge == tickets.size * tickets[..i].sum()
    invariant every j, count in counts {
      tickets[j] > 0 or (count == 0 and edges[j] == if j == 0 { 0 } else { edges[j - 1] })
    }

    share = i128(tickets.size) * held
    counts.push(Int(share / total))
    edge += share % total
    edges.push(edge)
  }

  left = tickets.size - counts.sum()

  // The line has room for exactly the children that are left, so every draw lands on a guess.
  prove edge == left * total

  for drawn in 0..left {
    invariant counts.size == tickets.size and counts.sum() == tickets.size - left + drawn

    // The line can be too long for a single draw to cover.
    point = i128(rng.below(left)) * total + rng.below(total)
    counts[edges.partition_point(end => end <= point)] += 1
  }

  counts
}
