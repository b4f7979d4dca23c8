import random

test "a stratum's child goes to the guess under its point" {
  // The guesses end at 3, 3 and 12, and the strata begin at 0, 4 and 8.
  expect by_strata([1, 0, 3], 4, [2, 0, 3]) == [1, 0, 2]
  expect by_strata([1, 0, 3], 4, [3, 0, 3]) == [0, 0, 3]
}

test "the first and last points miss the weightless guesses at the ends" {
  expect by_strata([0, 5, 0], 5, List.filled(3, each(0, 4))) == [0, 3, 0]
}

test "over every possible draw, each guess gets exactly its fair share" {
  tickets: List<Tickets> = [each(0..4), each(0..4), each(1..4)]
  total = tickets.sum()
  var systematic = [0; 3], stratified = [0; 3]
  for a in 0..total {
    for i, count in by_strata(tickets, total, [a, a, a]) { systematic[i] += count }
    for b in 0..total {
      for c in 0..total {
        for i, count in by_strata(tickets, total, [a, b, c]) { stratified[i] += count }
      }
    }
  }

  for i, held in tickets {
    expect systematic[i] == 3 * held
    expect stratified[i] == 3 * held * total * total
  }
}

test "with real random numbers, every scheme is fair on average" {
  scheme = each(Scheme.all)
  tickets: List<Tickets> = [7, 0, 41, 13, 2, 37]
  var rng = random.new(1), children = [0; 6]
  for _ in 0..10_000 {
    for i, count in child_counts(scheme, tickets, edit rng) { children[i] += count }
  }

  // The standard error is under 100.
  for i, held in tickets { expect (children[i] - 600 * held).abs() < 300 }
}

// The second guess covers the end of one stratum and the start of the next.
fn counts_seen(scheme: Scheme) -> List<Int> {
  var rng = random.new(2)
  Set.of(List.filled_by(200, _ => child_counts(scheme, [1, 2, 3], edit rng)[1])).keys().sorted()
}

test "systematic resampling shares one draw, and stratified makes one for each child" {
  expect counts_seen(:systematic) == [1]
  expect counts_seen(:stratified) == [0, 1, 2]
}

test "equal weights give each guess one child, even with the most tickets that fit" {
  var rng = random.new(3)
  tickets = List<Tickets>.filled(1000, Int.max_value() / 1000)
  expect child_counts(each(Scheme.all), tickets, edit rng).all(count => count == 1)
}

test "residual resampling draws only among the fractional shares, and independently" {
  // The fair shares are whole but for four halves, so a half can get both of the children that are
  // left.
  var rng = random.new(4), seen = Set<Int>()
  for _ in 0..200 {
    counts = child_counts(:residual, [4, 2, 0, 1, 1, 1, 1, 6], edit rng)
    expect counts[..3] == [2, 1, 0] and counts[7] == 3
    seen.add(counts[3])
  }

  expect seen == Set.of([0, 1, 2])
}
