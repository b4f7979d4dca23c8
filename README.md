# particles
A particle filter for any type of state, as a Stet package. It tracks something hidden with a fixed number of weighted guesses, so several quite different explanations of noisy readings can stay alive at once. It resamples only when a few guesses dominate, and keeps a pruned family tree of their histories.

Add it to a program with `stet add PATH/TO/THIS/FOLDER local/particles`.

```stet
import local/particles { Filter, normal_score }
import random { Rng }

fn wander(position: F64, edit rng: Rng) -> F64 { position + 1.0 + 0.3 * rng.normal() }

fn main() {
  var rng = random.new(1)
  var filter = Filter.new(List.filled_by(1000, _ => 10.0 * rng.float()))
  for reading in [4.1, 5.2, 5.8, 7.1] {
    // A score is the logarithm of the reading's likelihood.
    report = filter.step(edit rng, wander, position => normal_score(reading - position, 0.5))
    mean = filter.mean(position => position)
    Console.print("near {mean.to_fixed(1)}, surprise {report.surprise.to_fixed(1)}")
  }

  Console.print("{filter.path(filter.heaviest()).map(position => position.to_fixed(1))}")
}
```

**A score is a natural logarithm,** so pass `likelihood.ln()`, and `impossible` for a state that can't have given the reading. Add the scores of readings that arrive together.

A step fails with `:ruled_out` if every guess is impossible, and with `:bad_score` if a score is NaN or +infinity. Your own functions' failures pass through. The filter is then unchanged, so you can try again, or call `predict` to move on without the reading.

demo/main.stet does that as it finds a boat among sandbanks that look alike. Build it with `stet build demo/main.stet -o tmp/demo`, and run `tmp/demo`.

## Calls
| Call | What it does |
|-|-|
| `Filter.new(guesses, options)` | Starts with equal weights. It fails if there are no guesses. |
| `step(edit rng, advance, score)` | Resamples if that's due, advances the guesses and reweights them. It reports the reading's `surprise` (-ln of its predicted likelihood), whether it `resampled`, and the guesses' `parents`. |
| `predict(edit rng, advance)` | Makes a step that has no reading. |
| `mean(f)`, `variance(f)`, `quantile(fraction, f)`, `probability(test)` | Return weighted estimates. |
| `size()`, `state(guess)`, `weights()`, `heaviest()` | Read the guesses, which are numbered from 0. |
| `path(guess)` | Returns the states that led to a guess, oldest first. Only this call needs states that can be copied. |
| `effective_size()`, `needs_resampling()` | Say how many equal guesses these are worth, and whether the next step will resample. |
| `total_surprise` | Holds the sum of the surprises. A better model of the same readings has a lower one. |
| `stored_states()` | Says how large the family tree is. |

| Option | Default | Meaning |
|-|-|-|
| `scheme` | `:systematic` | Or `:stratified` or `:residual`. |
| `threshold` | `0.5` | Resample when the effective size is below this fraction of the size. 0 means never. |
| `history` | `:whole` | Memory grows by about one state a step, once old paths have merged. For a run that never ends, use `:last_steps(n)`. |

Paths merge only by resampling, so with `:whole` and readings that never call for it, every state is kept.

With an F64 as the state, a step that resamples takes about 50 to 100 ns for each guess. Residual resampling of a million guesses takes about 300 ns each.

## What's proved
The prover checks the generic code with integer states, and the moves and scores in proved.stet. The proofs don't rule out a panic, which is left to the tests. "A step" means both `step` and `predict`.
- A step never changes the number of guesses, and one that fails leaves the filter as it was.
- A guess with zero weight is never a parent. It keeps its zero weight and its path until resampling drops it.
- A step resamples exactly when `effective_size()` is below the threshold. Working out the effective size is only tested.
- A reading that rules out every state fails with `:ruled_out`. One that fits even one of the advanced guesses is accepted, unless a score is NaN or +infinity. Such a score is never accepted, and nothing else fails with `:bad_score`.
- A reading takes the weight from just the guesses that it calls impossible, and never from all of them. `predict` rules no guess out. The sizes of the other weights are only tested.
- A guess's path is its parent's path, cut to the length that the `history` option gives, and then its own state. Pruning changes no path.
- A child's state is one that `advance` makes from its parent's state. Which random numbers `advance` gets is only tested.
- Resampling rounds `weights()` down to multiples of 2^-62, and takes each guess's fair share from those. The number of times that a guess is in the report's `parents` is less than one from its fair share (systematic), less than two from it (stratified), or at least its whole part (residual).
- Those numbers are the ones that the filter's `scheme` draws from the generator that you pass. If `advance` draws nothing, the step leaves your generator just where resampling did. The chances of a scheme's outcomes are only tested.
- No guess outweighs `heaviest()`.

## What's only tested
- Weights, estimates, surprise and paths agree with Bayes' rule on generated runs, with a Kalman filter, and with a sum over every history of a small hidden Markov model. Weights agree with exact sums for pairs of readings whose scores range from the lowest F64 to the highest. Guesses that all fall behind by 1e12 or more lose precision, as NOTES.md explains.
- The mean and variance follow Bayes' rule for huge values, and for weights that are too small for an F64. Guesses that all agree have exactly that mean, and no variance.
- A quantile agrees exactly with `probability`, even at a tie.
- Every scheme is fair on average, from `weights()` to `parents`, and in a small case gives each of its outcomes as often as it should. For systematic and stratified, small cases are tried with every possible draw.
- Resampling and each call of `advance` get different numbers from your generator.
- The options' defaults are those in the table above.
- Pruning waits until the tree has doubled, and leaves exactly the states that are on some path. The tree stays under twice the most that it has needed.
- Huge, tiny and overflowing scores, a million guesses, and 200,000 steps all work.

## What's checked at run time
A guess's number and the threshold's range are checked at run time, and a wrong one panics. Use `Fraction.of(x)` for a threshold that comes from outside.
