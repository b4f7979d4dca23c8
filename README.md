# particles
A particle filter for any type of state, as a Stet package. It tracks something hidden with a fixed number of weighted guesses, so several quite different explanations of noisy readings can stay alive at once. It resamples only when a few guesses dominate, can spread the copies out again, and keeps a pruned family tree of their histories, so it can take in readings that arrive late.

Add it to a program with `stet add PATH/TO/THIS/FOLDER local/particles`.

```stet
import local/particles { Filter, normal_score }
import random { Rng }

fn wander(position: F64, edit rng: Rng) -> F64 { position + 1.0 + 0.3 * rng.normal() }

fn main() {
  var rng = random.new(1)
  var filter = Filter.new(List.filled_by(1000, _ => 10.0 * rng.float()))
  for reading in [4.1, 5.2, 5.8, 7.1] {
    // A score is the logarithm of the reading's likelihood.
    report = filter.step(edit rng, wander, position => normal_score(reading - position, 0.5))
    mean = filter.mean(position => position)
    Console.print("near {mean.to_fixed(1)}, surprise {report.surprise.to_fixed(1)}")
  }

  Console.print("{filter.path(filter.heaviest()).map(position => position.to_fixed(1))}")
}
```

**A score is a natural logarithm,** so pass `likelihood.ln()`, and `impossible` for a state that can't have given the reading. Add the scores of readings that arrive together.

`normal_score(error, deviation)` is the score for normal noise. For a finite error and a finite, positive deviation, it's never `impossible`: it stops at the lowest F64, about -1.8e308, which is an error of about 1.9e154 deviations. Larger errors all get that same score. Your own sum of such scores can still overflow to `impossible`, so pass the extra readings to `weigh_late` with age 0 if they may be that far off.

A step fails with `:ruled_out` if every guess that it advanced is impossible, and with `:bad_score` if a score is NaN or +infinity. Your own functions' failures pass through. The filter is then unchanged, so you can try again, or call `predict` to move on without the reading.

demo/main.stet does that as it finds a boat among sandbanks that look alike. Build it with `stet build demo/main.stet -o tmp/demo`, and run `tmp/demo`.

**A step that resamples can refuse a reading that fits a light guess,** even one of weight 0.01, since resampling may drop that guess before the reading is scored. A late reading never resamples, so it's judged by every guess with weight.

**Totals of surprise compare only over the same accepted readings.** The model with the lower `total_surprise` then explains them better. A refused reading adds nothing, so a model whose readings were all refused totals 0. The total is also a plain F64 sum, so one huge surprise can swamp it for good, or leave it infinite or NaN. If you may get such a reading, add up the surprises that you want yourself.

## Refreshing
Resampling only copies guesses. If `advance` doesn't part the copies again, one value is soon left, and the filter reports no uncertainty about it. A refresh (resample-move) cures that between steps, with no time passing and no reading. This estimates a constant:

```stet
import local/particles { Candidate, Filter, normal_score }
import random

fn main() {
  var rng = random.new(1), sum = 0.0
  var filter = Filter.new(List.filled_by(1000, _ => 2.0 * rng.normal()))
  for count in 1..=1000 {
    reading = if count % 2 == 1 { 1.7 } else { -0.3 }
    sum += reading
    _ = filter.step(edit rng, (x, _) => x, x => normal_score(reading - x, 1.0))
    if filter.needs_resampling() {
      spread = filter.variance(x => x).sqrt()
      _ = filter.refresh(
        edit rng,
        rounds: 10,
        propose: (x, edit noise) => Candidate { state: x + spread * noise.normal() },
        // The starting belief, and then all the readings so far, up to a constant.
        fit: (x, _earlier) => normal_score(x, 2.0) + sum * x - F64(count) * x * x / 2.0,
      )
    }
  }

  deviation = filter.variance(x => x).sqrt()
  Console.print("{filter.mean(x => x).to_fixed(2)} ± {deviation.to_fixed(2)}")  // 0.70 ± 0.03
}
```

A refresh first resamples, if that's due. In each round, each guess with weight then gets a candidate, and takes it as the last state of its path with chance min(1, exp(candidate's fit − own fit + correction)). A candidate whose fit or correction is `impossible` is never taken, and a guess whose own fit is `impossible` takes any other. A fit or a correction that's NaN or +infinity fails with `:bad_score`. Your own functions' failures pass through, and any failure leaves the filter unchanged.

**Refresh when `needs_resampling()` is true,** if the state is constant or slow, or the sensor is sharp. Do it before the next step, which would otherwise do the resampling itself. It's safe at other times too.

**A fit has to include everything that makes the state more or less probable,** as a logarithm. The guesses drift toward whatever fit you give, so they forget what it leaves out.
- For a constant, add the score of the starting belief and those of *all* the readings so far, and ignore the earlier state.
- For a state that moves, add the score of the move from the earlier state and those of the latest step's readings, including any that came late. In the first example that's `normal_score(position - previous - 1.0, 0.3) + normal_score(reading - position, 0.5)`, where `earlier is some(previous)`.
- For a constant inside a moving state, that fit isn't enough: it turned a speed of 0.95 ± 0.22 into 0.98 ± 1.23. Add the starting belief, and every move and reading that depends on the constant. Totals that you keep in the state can supply those. Say that the speed starts as standard normal, and 20 steps each add it and unit noise to a position that starts at 0. The position is the total of the moves, so the fit for moving the speed is `normal_score(speed, 1.0) + position * speed - 10.0 * speed * speed`.
- The earlier state is a `read State?`. It's none before the first step, when the fit is the score of the starting belief plus those of any readings that you've passed to `weigh_late`. Once a step has been made, it's always the true earlier state, even with `:last_steps(0)`.

**A lopsided proposal needs a `correction`** in its `Candidate`: the logarithm of the chance of proposing the way back over that of the way there. It's 0 if you leave it out. To tune a proposal, look at the report. If hardly any of the candidates `tried` are `taken`, make smaller moves, and if nearly all are, make larger ones. When a sharp reading leaves just one guess, the filter's own spread is next to 0, so size some moves by the sensor's noise, and mix in larger ones that can reach the reading. With 1,000 guesses, a unit random walk, noise of 0.001 and 30 rounds, small moves alone left an error of 4.4 times the noise. With half of the moves at 0.1, it was 1.1 times.

## Late readings
`weigh_late` takes a reading's age, which is how many steps ago it was taken, and a score. Each guess is scored on the state that it descends from at that time. Only the weights and `total_surprise` change, and the next step or refresh decides whether to resample.

```stet
import local/particles { Filter, normal_score }
import random { Rng }

fn wander(position: F64, edit rng: Rng) -> F64 { position + rng.normal() }

fn main() {
  var rng = random.new(1), filter = Filter.new(List.filled(100_000, 0.0))
  for _ in 0..2 { _ = filter.predict(edit rng, wander) }
  _ = filter.step(edit rng, wander, position => normal_score(3.0 - position, 1.0))
  _ = filter.predict(edit rng, wander)

  // A reading of -1 turns up. It belongs to the first of those four steps.
  surprise = filter.weigh_late(age: 3, position => normal_score(-1.0 - position, 1.0))
  mean = filter.mean(position => position)
  Console.print("near {mean.to_fixed(1)}, surprise {surprise.to_fixed(1)}")  // near 2.0, surprise 2.1
}
```

**Each `step` or `predict` that succeeded counts toward the age,** and nothing else does. Age 0 means the current states, so it also takes a second reading with no move. An age equal to the number of steps means the starting guesses.

**A reading from before the start fails with `TooOld`.** So does one whose age is above n with `:last_steps(n)`, so keep as many steps as your longest delay. To drop such a reading, import that name and write `catch TooOld(_) { … }`. The other failures are a step's, and any failure leaves the filter unchanged.

**A refresh's fit has to include a late reading if it's a reading of the state that the refresh moves.**
- For a state that moves, include those that were taken at the latest step: the ones that you've passed with age 0 since then. Leave out the older ones that scored only an ancestor. A refresh never moves that, so their effect stays.
- For a constant, include them all. Also pass them with age 0, however late they are. A refresh leaves the old value in a guess's ancestors, so any other age could score a value that the guess has given up, and make the estimate wrong.
- For a constant that's part of a moving state, use `weigh_late_with_current`, as shown below.

Resampling leaves fewer different ancestors the further back you look, so a very late reading needs more guesses. If they all share one ancestor at that time, a score of that state alone changes no weight.

### A constant inside a moving state
`weigh_late_with_current` gives your score two states from the same guess's path: the one at that age, and the current one. Every other rule of late readings applies. Take what moves from the first, and the constant, which a refresh may have changed, from the second. This learns a sensor's bias:

```stet
import local/particles { Candidate, Filter, normal_score }
import random { Rng }

data State { position: F64, bias: F64 }

fn wander(state: State, edit rng: Rng) -> State {
  State { ..state, position: state.position + rng.normal() }
}

fn nudge_bias(state: State, edit rng: Rng) -> Candidate<State> {
  Candidate { state: State { ..state, bias: state.bias + rng.normal() } }
}

fn main() {
  var rng = random.new(1)
  var filter = Filter.new(List.filled_by(100_000, _ => State { position: 0.0, bias: rng.normal() }))
  for _ in 0..2 { _ = filter.predict(edit rng, wander) }
  _ = filter.refresh(edit rng, 10, nudge_bias, (state, _earlier) => normal_score(state.bias, 1.0))

  // A step ago, the position plus the bias was read as 3.
  _ = filter.weigh_late_with_current(age: 1, (past, current) => {
    normal_score(3.0 - past.position - current.bias, 1.0)
  })

  (position, bias) = (filter.mean(state => state.position), filter.mean(state => state.bias))
  Console.print("near {position.to_fixed(1)}, bias {bias.to_fixed(1)}")  // near 1.0, bias 1.0
}
```

**A later refresh has to include such a reading in its fit,** if it moves anything that the score took from the current state. Otherwise the reading is forgotten. Here, a refresh before the next step would add `normal_score(3.0 - previous.position - state.bias, 1.0)`, where `earlier is some(previous)`. A fit sees no further back than the earlier state, so have `advance` keep in the state any older positions that it will need.

## Calls
| Call | What it does |
|-|-|
| `Filter.new(guesses, options)` | Starts with equal weights. It fails if there are no guesses. |
| `step(edit rng, advance, score)` | Resamples if that's due, advances the guesses and reweights them. It reports the reading's `surprise` (-ln of its predicted likelihood), whether it `resampled`, and the guesses' `parents`. |
| `predict(edit rng, advance)` | Makes a step that has no reading. |
| `refresh(edit rng, rounds, propose, fit)` | Resamples if that's due, and moves the guesses without changing the belief. It reports whether it `resampled`, the guesses' `parents`, and how many candidates were `tried` and `taken`. |
| `weigh_late(age, score)` | Reweights the guesses by a reading that was taken `age` steps ago, and returns its surprise. |
| `weigh_late_with_current(age, score)` | Does the same, but gives `score` each guess's state at that age and its current one. |
| `mean(f)`, `variance(f)`, `quantile(fraction, f)`, `probability(test)` | Return weighted estimates. |
| `size()`, `state(guess)`, `weights()`, `heaviest()` | Read the guesses, which are numbered from 0. |
| `path(guess)` | Returns the states that led to a guess, oldest first. Only this call needs states that can be copied. |
| `effective_size()`, `needs_resampling()` | Say how many equal guesses these are worth, and whether the next step or refresh will resample. |
| `total_surprise` | Holds the running sum of the accepted readings' surprises, with the limits given above. |
| `stored_states()` | Says how large the family tree is. |

| Option | Default | Meaning |
|-|-|-|
| `scheme` | `:stratified` | Or `:systematic` or `:residual`. |
| `threshold` | `0.5` | Resample when the effective size is below this fraction of the size. 0 means never. |
| `history` | `:whole` | Memory grows by about one state a step, once old paths have merged. For a run that never ends, use `:last_steps(n)`. |

**Systematic resampling is unsafe for guesses in a repeating order,** such as 0, 1, 2, 3, 0, 1, …. Its one random number picks the same guesses from every repeat, so it can wipe out a whole explanation, however many guesses you have. Probabilities of 0.7, 0.1, 0.1 and 0.1 can become 0.75, 0, 0 and 0.25. If you choose it, shuffle your starting guesses. The default is safe in any order.

Paths merge only by resampling, so with `:whole` and readings that never call for it, every state is kept. The history never changes the guesses or the weights that a step or a refresh gives. It only limits paths and late readings. `:last_steps(0)` stores as many states as `:last_steps(1)`, since a fit needs the earlier state.

With an F64 as the state, a step that resamples takes about 50 to 100 ns for each guess. Residual resampling of a million guesses takes about 300 ns each. A refresh takes about 30 ns for each candidate, on top of any resampling. A late reading takes about 10 ns for each guess, and up to about 3 ns more for each step of its age, however long the run is.

## What's proved
The prover checks the generic code with integer states, and the moves and scores in proved.stet. These gaps apply throughout:
- **The arithmetic is only tested.** The proofs say which guesses a reading rules out. They don't cover the sizes of the other weights, the surprise or the effective size.
- **Chances are only tested.** That includes whether each scheme draws as its name says, and is fair on average.
- **A bad score** is a score, fit or correction that's NaN or +infinity. That a call succeeds, or fails with `:ruled_out`, is proved for functions that never fail and give no state a bad score. That a bad score does no harm if its guess is already ruled out is only tested.
- **Panics** are left to the tests.

**Every call**
- The number of guesses never changes, and some guess always has weight.
- A step, `predict`, refresh or late reading that fails leaves the filter as it was.
- A guess with zero weight is never a parent. It keeps its zero weight and its path until resampling drops it.
- No guess outweighs `heaviest()`.

**Readings, on time or late**
- A reading that rules out every guess fails with `:ruled_out`.
- A step accepts a reading that fits even one of the guesses that it advanced. Those that its resampling dropped don't count. For a step whose `advance` draws random numbers, that's only tested.
- A late reading that fits even one guess with weight is accepted, unless it's too old.
- An accepted reading gave no guess a bad score, and takes all the weight from just the guesses that it calls impossible. `predict` rules no guess out.
- `normal_score` is never `impossible` for a finite error and deviation.

**Resampling**
- A step, `predict` or refresh resamples exactly when `effective_size()` is below the threshold's fraction of the size.
- A guess's fair share of children is its weight times the size, after the weights are rounded down to multiples of 2^-62. The number that it gets is less than one from that share (systematic), less than two from it (stratified), or at least its whole part (residual).
- From the same generator, all three calls give each guess the same number of children.
- If `advance` draws nothing, a step or `predict` leaves your generator where resampling left it.

**Paths**
- After a step or `predict`, a guess's path is its parent's path, cut to the length that the `history` option gives, and then its own state. Pruning changes no path.
- That state is one that `advance` makes from its parent's. Which random numbers `advance` gets is only tested.
- The guesses with weight always have equally long paths.

**Refreshes**
- If a refresh resamples, `weights()` are then equal. Otherwise they're exactly as they were. It never changes `total_surprise`.
- A guess's path is then its parent's in all but the last state. No more last states have changed than the report's `taken`, and none to a state whose fit is impossible. That the new states are your candidates, which ones are taken, and that the belief isn't bent, are only tested.
- Whatever the history, the earlier state that's kept for a guess with weight is none before the first step, and then the state that the latest step advanced it from. Refreshes, late readings and pruning never change it. That every call of your fit is given it is only tested.
- `tried` is the rounds times the guesses that have weight after any resampling.
- A refresh with no bad score succeeds. Apart from your own failures, its only one is `:bad_score`. That a bad score always fails it is only tested.

**Late readings**
- A late reading changes no state and no path.
- It makes one update of the weights, from the score of the state that's `age` places before the last on each guess's path, together with that last state for `weigh_late_with_current`. It returns that update's surprise, and adds it to `total_surprise`. That the update counts each score exactly once is arithmetic, and so only tested.
- It fails with `TooOld` exactly when its age goes back beyond the paths of the guesses with weight.

## What's only tested
- Weights, estimates, surprise and paths agree with Bayes' rule on generated runs, with a Kalman filter, and with a sum over every history of a small hidden Markov model. Weights agree with exact sums for pairs of readings whose scores range from the lowest F64 to the highest. Guesses that all fall behind by 1e12 or more lose precision, as NOTES.md explains.
- `normal_score` gives the true score, up to rounding, or the lowest F64, for finite errors and deviations of any size.
- The mean and variance follow Bayes' rule for huge values, and for weights that are too small for an F64. Guesses that all agree have exactly that mean, and no variance.
- A quantile agrees exactly with `probability`, even at a tie.
- Every scheme is fair on average, from `weights()` to `parents`, and in a small case gives each of its outcomes as often as it should. For systematic and stratified, small cases are tried with every possible draw.
- With the default options, resampling keeps each explanation's probability, up to noise that shrinks as you add guesses, whether they're repeating, sorted or shuffled.
- Resampling and each call of `advance` get different numbers from your generator.
- Refreshes agree with a plain model on generated runs, including which states your functions are given. A ruled-out guess is never one of them.
- Generated runs give the same guesses and weights with a short history as with the whole one.
- The chance of taking a candidate agrees with an exact sum, for fits and corrections from the lowest F64 to the highest.
- Guesses that follow the fit still follow it after a refresh, with or without resampling. Refreshing reaches the exact answers for a constant, a sharp sensor and a lopsided proposal.
- Late readings agree with a plain model on generated runs that mix them with steps and refreshes, including which states are scored and which failure is reported. They reach the exact answers for a random walk, a constant and a sensor's bias, with the fits that this page advises.
- The examples on this page run as shown.
- The options' defaults are those in the table above.
- Pruning waits until the tree has doubled, and leaves exactly the states that are on some path, or that a fit would be given. The tree stays under twice the most that it has needed.
- Huge, tiny and overflowing scores, a million guesses, 200,000 steps, 200,000 refreshes and 200,000 late readings all work.

## What's checked at run time
A guess's number, the threshold's range and that an age isn't negative are checked at run time, and a wrong one panics. Use `Fraction.of(x)` for a threshold that comes from outside, and `Size.of(n)` for an age.
