# particles
This Stet package tracks something that you can't see directly, such as a boat's position, from noisy readings. It's a particle filter: it keeps a fixed number of weighted guesses at the hidden state, so several quite different explanations can stay alive at once. A state can be of any type.

## Tracking a state
You start with a list of guesses, and make a step for each reading. A step does three things:
1. If a few guesses have come to dominate, it **resamples**, which copies heavy guesses in place of light ones and evens out the weights.
2. It moves each guess forward with your `advance` function.
3. It reweights each guess with your `score` function, which says how well the guess explains the reading.

This program follows something that starts between 0 and 10, and moves about 1 at each step. In your project, run `stet add PATH/TO/THIS/FOLDER local/particles`, save the program as track.stet, and run `stet run track.stet`.

```stet
import local/particles { Filter, normal_score }
import random { Rng }

fn wander(position: F64, edit rng: Rng) -> F64 { position + 1.0 + 0.3 * rng.normal() }

fn main() {
  var rng = random.new(1)
  var filter = Filter.new(List.filled_by(1000, _ => 10.0 * rng.float()))
  for reading in [4.1, 5.2, 5.8, 7.1] {
    report = filter.step(edit rng, wander, position => normal_score(reading - position, 0.5))
    mean = filter.mean(position => position)
    Console.print("near {mean.to_fixed(1)}, surprise {report.surprise.to_fixed(1)}")
  }

  path = filter.path(filter.heaviest()).map(position => position.to_fixed(1))
  Console.print("heaviest guess's path: {path.join(", ")}")
}
```

It prints an estimate after each reading, with how surprising the reading was, and then the states that led to one guess:

```text
near 4.1, surprise 2.3
near 5.1, surprise 0.6
near 6.0, surprise 0.7
near 7.0, surprise 0.6
heaviest guess's path: 2.8, 4.1, 5.2, 5.8, 7.1
```

**A score is the natural logarithm of the reading's likelihood.** Return `normal_score(error, deviation)` for normal noise, `likelihood.ln()` for any other, and `impossible` to rule a guess out. Add the scores of readings that arrive together.

A step fails with `:ruled_out` if every guess that it advanced is impossible, and with `:bad_score` if any score is NaN or +infinity. Your own functions' failures pass through. The filter is then unchanged, so you can try again, or call `predict` to move on without the reading.

demo/main.stet does that as it finds a boat among sandbanks that look alike. Build it with `stet build demo/main.stet -o tmp/demo`, and run `tmp/demo`.

## Calls
| Call | What it does |
|-|-|
| `Filter.new(guesses, options)` | Starts with equal weights. It fails if there are no guesses. |
| `step(edit rng, advance, score)` | Resamples if that's due, advances the guesses and reweights them. It reports the reading's `surprise` (-ln of its predicted likelihood), whether it `resampled`, and the guesses' `parents`. |
| `predict(edit rng, advance)` | Makes a step that has no reading. |
| `refresh(edit rng, rounds, propose, fit)` | Resamples if that's due, and moves the guesses without changing the belief. It reports whether it `resampled`, the guesses' `parents`, and how many candidates were `tried` and `taken`. |
| `weigh_late(age, score)` | Reweights the guesses by a reading that was taken `age` steps ago, and returns its surprise. |
| `weigh_late_with_current(age, score)` | Does the same, but gives `score` each guess's state at that age and its current one. |
| `mean(f)`, `variance(f)`, `quantile(fraction, f)`, `probability(test)` | Return weighted estimates. |
| `size()`, `state(guess)`, `weights()`, `heaviest()` | Read the guesses, which are numbered from 0. |
| `path(guess)` | Returns the states that led to a guess, oldest first. Only this call needs states that can be copied. |
| `effective_size()`, `needs_resampling()` | Say how many equal guesses these are worth, and whether the next step or refresh will resample. |
| `total_surprise` | Holds the running sum of the accepted readings' surprises. A model with a lower total explains the same readings better. |
| `stored_states()` | Says how large the family tree is. |

| Option | Default | Meaning |
|-|-|-|
| `scheme` | `:stratified` | Or `:systematic` or `:residual`. |
| `threshold` | `0.5` | Resample when the effective size is below this fraction of the size. 0 means never. |
| `history` | `:whole` | Or `:last_steps(n)`, which limits how far back paths and late readings go. It changes no guess or weight. |

## Refreshing
Resampling only copies guesses. If `advance` doesn't part the copies again, one value is soon left, and the filter reports no uncertainty about it. A refresh (resample-move) spreads them out between steps. You give it a way to `propose` a candidate state, and a `fit` that says how probable a state is. This estimates a constant:

```stet
import local/particles { Candidate, Filter, normal_score }
import random

fn main() {
  var rng = random.new(1), sum = 0.0
  var filter = Filter.new(List.filled_by(1000, _ => 2.0 * rng.normal()))
  for count in 1..=1000 {
    reading = if count % 2 == 1 { 1.7 } else { -0.3 }
    sum += reading
    _ = filter.step(edit rng, (x, _) => x, x => normal_score(reading - x, 1.0))
    if filter.needs_resampling() {
      spread = filter.variance(x => x).sqrt()
      _ = filter.refresh(
        edit rng,
        rounds: 10,
        propose: (x, edit noise) => Candidate { state: x + spread * noise.normal() },
        // The starting belief, and then all the readings so far, up to a constant.
        fit: (x, _earlier) => normal_score(x, 2.0) + sum * x - F64(count) * x * x / 2.0,
      )
    }
  }

  deviation = filter.variance(x => x).sqrt()
  Console.print("{filter.mean(x => x).to_fixed(2)} ± {deviation.to_fixed(2)}")
}
```

```text
0.70 ± 0.03
```

A refresh first resamples, if that's due. In each round, each guess with weight gets a candidate, and takes it as the last state of its path with chance min(1, exp(candidate's fit − own fit + correction)). A candidate whose fit or correction is `impossible` is never taken, and a guess whose own fit is `impossible` takes any other. A fit or a correction that's NaN or +infinity fails with `:bad_score`. Your own failures pass through, and any failure leaves the filter unchanged.

**Refresh when `needs_resampling()` is true,** if the state is constant or slow, or the sensor is sharp. Do it before the next step, which would otherwise do the resampling itself. It's safe at other times too.

### Writing a fit
A fit has to include everything that makes the state more or less probable, as a logarithm, since the guesses forget whatever it leaves out. Its second argument, a `read State?`, is the **earlier state**: the one that the latest step advanced the guess from, even with `:last_steps(0)`.
- **Before the first step,** the earlier state is none. Add the score of the starting belief and those of any readings that you've passed to `weigh_late`.
- **For a constant,** add the score of the starting belief and those of *all* the readings so far.
- **For a state that moves,** add the score of the move from the earlier state and those of the latest step's readings. In the first example that's `normal_score(position - previous - 1.0, 0.3) + normal_score(reading - position, 0.5)`, where `earlier is some(previous)`.
- **For a constant inside a moving state,** add the starting belief, and every move and reading that depends on the constant. With only the latest step's, a speed of 0.95 ± 0.22 became 0.98 ± 1.23.

Totals that you keep in the state can supply those moves and readings. Say that a speed starts as standard normal, and 20 steps each add it and unit noise to a position that starts at 0. Only the position is read. It's the total of the moves, so the fit for moving the speed is `normal_score(speed, 1.0) + position * speed - 10.0 * speed * speed`.

### Writing a proposal
If the report shows that hardly any of the candidates `tried` are `taken`, make smaller moves. If nearly all are, make larger ones.

**With a sharp sensor, mix small and large moves.** A sharp reading can leave just one guess, so the filter's own spread is next to 0. Size some moves by the sensor's noise, and mix in larger ones that can reach the reading. With 1,000 guesses, a unit random walk, noise of 0.001 and 30 rounds, small moves alone left an error of 4.4 times the noise. With half of the moves at 0.1, it was 1.1 times.

**A lopsided proposal needs a `correction`** in its `Candidate`. That's the logarithm of the chance of proposing the way back over that of the way there, and it's 0 if you leave it out.

## Late readings
`weigh_late` takes a reading's age, which is how many steps ago it was taken, and a score. Each guess is scored on its **ancestor**, the state that it descends from at that time. Only the weights and `total_surprise` change, and the next step or refresh decides whether to resample.

```stet
import local/particles { Filter, normal_score }
import random { Rng }

fn wander(position: F64, edit rng: Rng) -> F64 { position + rng.normal() }

fn main() {
  var rng = random.new(1), filter = Filter.new(List.filled(100_000, 0.0))
  for _ in 0..2 { _ = filter.predict(edit rng, wander) }
  _ = filter.step(edit rng, wander, position => normal_score(3.0 - position, 1.0))
  _ = filter.predict(edit rng, wander)

  // A reading of -1 turns up. It belongs to the first of those four steps.
  surprise = filter.weigh_late(age: 3, position => normal_score(-1.0 - position, 1.0))
  mean = filter.mean(position => position)
  Console.print("near {mean.to_fixed(1)}, surprise {surprise.to_fixed(1)}")
}
```

```text
near 2.0, surprise 2.1
```

Each `step` or `predict` that succeeded counts toward the age, and nothing else does. Age 0 means the current states, so it also takes a second reading with no move. An age equal to the number of steps means the starting guesses.

A reading from before the start fails with `TooOld`. So does any whose age is above n with `:last_steps(n)`, so keep as many steps as your longest delay. To drop such a reading, import that name and write `catch TooOld(_) { … }`. The other failures are a step's, and any failure leaves the filter unchanged.

**A refresh's fit has to include a late reading of anything that the refresh moves.**
- For a state that moves, include those that you've passed with age 0 since the latest step. Leave out those that scored only an older state, which a refresh never moves.
- For a constant, include them all, and pass them with age 0 however late they are. A refresh leaves the old value in a guess's ancestors, so any other age could make the estimate wrong.

### A constant inside a moving state
`weigh_late_with_current` follows the same rules, but gives your score both the ancestor and the guess's current state. Take what moves from the first, and the constant, which a refresh may have changed, from the second. This learns a sensor's bias:

```stet
import local/particles { Candidate, Filter, normal_score }
import random { Rng }

data State { position: F64, bias: F64 }

fn wander(state: State, edit rng: Rng) -> State {
  State { ..state, position: state.position + rng.normal() }
}

fn nudge_bias(state: State, edit rng: Rng) -> Candidate<State> {
  Candidate { state: State { ..state, bias: state.bias + rng.normal() } }
}

fn main() {
  var rng = random.new(1)
  var filter = Filter.new(List.filled_by(100_000, _ => State { position: 0.0, bias: rng.normal() }))
  for _ in 0..2 { _ = filter.predict(edit rng, wander) }
  _ = filter.refresh(edit rng, 10, nudge_bias, (state, _earlier) => normal_score(state.bias, 1.0))

  // A step ago, the position plus the bias was read as 3.
  _ = filter.weigh_late_with_current(age: 1, (past, current) => {
    normal_score(3.0 - past.position - current.bias, 1.0)
  })

  (position, bias) = (filter.mean(state => state.position), filter.mean(state => state.bias))
  Console.print("near {position.to_fixed(1)}, bias {bias.to_fixed(1)}")
}
```

```text
near 1.0, bias 1.0
```

Any later refresh of the bias has to include that reading. Before the next step, its fit would add `normal_score(3.0 - previous.position - state.bias, 1.0)`, where `earlier is some(previous)`.

## Limits
### Sampling
- **Systematic resampling can wipe out a whole explanation** if the guesses are in a repeating order, such as 0, 1, 2, 3, 0, 1, …, however many there are. Probabilities of 0.7, 0.1, 0.1 and 0.1 can become 0.75, 0, 0 and 0.25. If you choose it, shuffle your starting guesses. The default is safe in any order.
- **A step that resamples can refuse a reading that fits a light guess,** even one of weight 0.01, since it may drop that guess before scoring. A late reading never resamples, so it's judged by every guess with weight.
- **A very late reading needs more guesses.** Only the ancestors of guesses with weight are scored, and there are fewer of those the further back you look. If just one is left, a score of that state alone changes no weight.
- **A refresh may not reach a sharp reading that's far from every guess.** With the mixed moves above, a rare long jump made 6 of 60 runs of 200 steps err by over 3 times the noise. With 100 rounds, none did.
- **A fit sees no further back than the earlier state,** so have `advance` keep in the state anything older that the fit will need.
- **Totals of surprise compare only over the same accepted readings.** A refused reading adds nothing, so a model whose readings were all refused totals 0.

### Rounding and overflow
- **One huge surprise can swamp `total_surprise` for good,** or leave it infinite or NaN. If you may get one, add up the surprises that you want yourself.
- **`normal_score` stops at the lowest F64,** about -1.8e308, so all errors beyond about 1.9e154 deviations get the same score. It's never `impossible` for a finite error and a finite, positive deviation. Your own sum of such scores can still overflow to `impossible`, which you can avoid by passing the extra readings to `weigh_late` with age 0.
- **A weight that's too small for an F64 is shown as about 2e-308,** so 0 always means "ruled out", in a `probability` too. `mean` and `variance` use its true size, and the guess can catch up until resampling drops it.
- **Guesses that fall far behind blur together.** Each step can change their ratio by 0.01% when their scores are 1e12 behind, and by several percent at 1e15. Beyond that it's lost. The guesses that are ahead aren't disturbed.
- **A tie with the threshold can round to just below it.** The likelihoods 0, 0, 0.1, 0.1, 0.1 and 0.3 have an effective size of 3, which ties with the default. It comes out as 2.9999999999999996, so resampling is due.
- **The variance is too high if the spread is only in the values' last few bits.** For 1e16 and 1e16 + 2 it's 2, and not 1. For 1.8e15 plus 0, 1 and 1 it's 0.229, and not 0.222.

### Memory, time and panics
- **With the whole history, memory keeps growing,** by about one state a step once old paths have merged. They merge only by resampling, so without it every state is kept. For a run that never ends, use `:last_steps(n)`. An n of 0 stores as much as an n of 1, since a fit needs the earlier state.
- **A step that resamples takes about 50 to 100 ns for each guess,** with an F64 as the state, or about 300 ns for residual resampling of a million. A refresh takes about 30 ns for each candidate, on top of any resampling. An occasional step or refresh takes longer, since unneeded states are pruned whenever the family tree has doubled.
- **A late reading takes about 10 ns for each guess,** however long the run is. Each step of its age usually adds up to 3 ns, and 10 ns at the worst that was measured.
- **A guess's number or a threshold that's out of range panics,** and so does a negative age. Use `Fraction.of(x)` for a threshold that comes from outside, and `Size.of(n)` for an age.

## What's proved
The proofs cover the generic code with integer states, and the moves and scores in proved.stet. That a call succeeds, or fails with `:ruled_out`, is proved for functions that never fail and give no state a bad score.
- The number of guesses never changes, some guess always has weight, and none outweighs `heaviest()`.
- A call that fails leaves the filter as it was.
- A guess with zero weight is never a parent. It keeps that weight and its path until resampling drops it.
- A reading that isn't too old fails with `:ruled_out` if it rules out every guess that it scores. Otherwise it's accepted, and rules out just the guesses that it calls impossible. No accepted reading had a bad score. If `advance` draws random numbers, accepting a reading that rules out some states is only tested.
- A step or a refresh resamples exactly when `effective_size()` is below the threshold's fraction of the size.
- When it does, a guess's number of children is less than one from its fair share (systematic), less than two from it (stratified), or at least its whole part (residual). Its share is the size times its weight, which is first rounded down to a multiple of 2^-62.
- After a step, a guess's path is its parent's, cut to the history, and then a state that `advance` makes from its parent's. Its true earlier state is kept, whatever the history.
- A refresh with no bad fit or correction succeeds, and tries one candidate a round for each guess with weight. Apart from resampling, it changes only last states, and never to one whose fit is impossible.
- A late reading changes no path. It updates the weights and the total surprise once, from the scores of the right states. It's too old exactly when its age goes beyond the paths of the guesses with weight.
- `normal_score` is never `impossible` for a finite error and deviation.

## What's only tested
- **The arithmetic is right.** Weights, surprise, the effective size, estimates and `normal_score` are compared with plain sums and exact answers, such as a Kalman filter's, and tried at extreme sizes.
- **The chances are right.** Each scheme draws as its name says, and is fair on average. The default keeps each explanation's probability in any order.
- **A refresh doesn't bend the belief.** Its new states are your candidates, taken with the chance given above, and a bad fit or correction fails it.
- **Your functions get the right arguments.** Each move gets fresh random numbers, each fit gets the earlier state, and none gets a ruled-out guess.
- **Mixed runs work.** Generated runs of steps, refreshes and late readings agree with plain models, and give the same guesses and weights with any history.
- **Memory doesn't leak.** Pruning leaves just the states that a path or a fit needs, and the tree stays under twice the most that it has needed.
- **Valid calls don't panic,** even with a million guesses, or 200,000 steps, refreshes and late readings.
- **This page is right** about the defaults, what its examples print, and the fits that it advises.
