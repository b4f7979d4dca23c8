# Reviews

## 2027-01-07, at 18f25d1
**I found no bug in the code.** One sentence of the README gave wrong advice.

### What I tried
All of it ran in programs that add the package.
- 41 readings of a random walk, each 0 to 3 steps late and out of order, with a refresh after every step. The mean, variance and total surprise agree with a Kalman filter's, up to sampling noise, for each scheme with `:whole` and `:last_steps(3)`.
- A filter whose states are filters, where the inner one's `:ruled_out` passes through `predict`. Two functions with different types of failure.
- Estimates of NaN, infinite, huge and tiny values, and ties between the effective size and the threshold.
- A million guesses of which one, half or all have weight, with each scheme. One guess with a reading that's 2 million steps late. The largest `:last_steps`.
- A reading of age 5 takes about 10 ns a guess after 10 steps or 100,000. The worst cost for each step of age was 10 ns, where the README says about 3 (4,096 guesses, never resampled, age 2,000).

### The wrong advice
The README said that before the first step, "the fit is just the starting belief". But `weigh_late` can now take a reading before any step.
- **Input:** 100,000 standard normal guesses, and a reading of 2 with age 0 and deviation 1. Resampling is then due, so refresh for 10 rounds, with moves of deviation 1 and that fit.
- **Right answer:** mean 1 and variance 0.5, by Bayes' rule.
- **Seen:** mean 0.09 and variance 1.01, so the reading is lost. With the reading in the fit, as the section on late readings says, they're 1.00 and 0.50.

### Known gaps, for the owner to decide
README.md or NOTES.md names each of these. They can all hurt a user with no warning at run time. The worst is first.
1. **A refreshed constant all but ignores a late reading that's given its true age.** Start with 100,000 standard normal guesses, `predict` twice with no move, and refresh for 10 rounds with the right fit. A reading of 2, with age 1 and deviation 1, should give a mean of 1. It gives 0.09, with an ordinary surprise. Age 0 gives 1.01. No age works for a sensor's bias that's part of a moving state. With a standard normal bias, two steps of a unit random walk from 0, and a reading of position + bias = 3 that's one step late, both means should be 1. After a refresh of the bias, age 1 gives a bias of 0.10 and a position of 1.01, and age 0 gives 0.76 and 1.50. The ticket asks for just this scoring. Should the score get the current state too?
2. **With `:last_steps(0)`, a fit is told that there's no earlier state, just as it is before the first step.** A fit that then uses the starting belief drags the guesses back. After ten steps that each add 1 and unit noise, 10 rounds moved the mean from 10 to 6.2. With `:last_steps(1)` it stays 10.0. Should the fit be able to tell the two apart?
3. **A very late reading is judged by the few ancestors that are left.** Start with 1,000 standard normal guesses, and make 2,000 steps of a unit random walk with readings of 0 and deviation 1. "The start was above 0" has a surprise of ln 2. Of 400 seeds, 84 failed with `:ruled_out` and 113 gave a surprise of 0. Should the call say how many different ancestors it scored?
4. **With the default history, memory grows by every guess at every step while nothing resamples.** 100,000 guesses and 100 vague readings left 10.1 million states.
5. **Guesses that fall very far behind lose their ratio.** Two that weigh 1 to 9 both score -1e30, and the leader is then ruled out. They come back as 1 to 1. That could hurt someone who writes -1e30 for "nearly impossible".

### Rounding that I didn't count as bugs
- The likelihoods 0, 0, 0.1, 0.1, 0.1 and 0.3 have an effective size of 3, which ties with the default threshold. It comes out as 2.9999999999999996, so resampling is due.
- The variance is too high if the spread is only a few of the values' last bits. For 1e16 and 1e16 + 2 it's 2, and not 1. For 1.8e15 plus 0, 1 and 1 it's 0.229, and not 0.222.

### What's called proved
I put slips into a scratch copy. `stet prove` caught a failed `predict` that changes the filter, and an ancestor of the wrong age. It still proved all 118 claims with each of these, none of which is in the committed code:
- A step, or a late reading, scores a ruled-out guess and fails with `:bad_score` if that's NaN. The claims that a call succeeds assume that no state at all has a bad score, which is less than the README said.
- Every score counts twice. The README's "exactly once" is one call of the update, whose arithmetic isn't proved.
- Resampling shows equal weights, but remembers unequal ones for the next reading.
- `:stratified` resamples systematically.

From reading the claims: that a step accepts a reading which fits just one child is proved only for moves that draw no random numbers. No claim says that a step and a late reading share their update, or that a refreshed state came from `propose`.

## 2027-01-07, at a650fea
This review looked where the one above didn't. **It found one answer that the README rules out,** though NOTES.md allows it, and four more gaps. The first gap is likelier to hurt a user than the bug is.

### The bug: a step refuses a reading that fits a guess with weight
- **Input:** start with 10, 20, 30 and 40, the default options and `random.new(1)`. Make two steps whose `advance` is `(x, _) => x`. The first has likelihoods 0.97, 0.01, 0.01 and 0.01, so resampling is due. The second scores 40 as 0, and the rest as `impossible`.
- **Right answer, by the README:** the second step succeeds, since 40 weighs 0.01 and `advance` draws nothing. "What's proved" says "A reading that fits even one guess with weight is accepted, unless it's too old."
- **Seen:** it fails with `:ruled_out`, whose text is "the reading rules out every guess", while `weights()` still gives 40 its 0.01. Of the seeds 0 to 999, 966 fail with `:systematic`, 951 with `:stratified` and 971 with `:residual`. `weigh_late` with age 0 accepts the same reading.
- **The two pages disagree.** NOTES.md says "If the step resampled, a light guess that was dropped can't save it", which is what I saw. The README's sentence dates from a650fea. Before that it said "one of the advanced guesses".

### More gaps, for the owner to decide
Each gives a wrong answer with no warning. The worst is first.
1. **The default scheme can wipe out a whole explanation if the starting guesses come in a repeating order.** Start with `List.filled_by(100_000, i => i % 4)`, and never move them. Make a step with likelihood 0.7 for 0 and 0.1 for the rest, and then `predict`. The four probabilities should stay 0.7, 0.1, 0.1 and 0.1. With seed 1 they're 0.75, 0, 0 and 0.25, with an effective size of 100,000, and each of 100 seeds lost an explanation. If five readings that favor 1 by 0.7 to 0.1 come in place of the `predict`, its probability should be 0.999, and it's 0 for 69 of those seeds. With sorted or shuffled guesses, or either other scheme, the four probabilities were always within 0.004. I don't count it as a bug, since that's how systematic resampling is defined, and it's fair on average. But SPEC.md is about keeping several explanations alive, and no page mentions it. Should the README say to shuffle, or should the default change?
2. **A model that keeps being ruled out can have the better `total_surprise`.** The README says that a better model has a lower total, and that you can `predict` after `:ruled_out`, as the demo does. But a refused reading costs nothing. Start with 10,000 guesses at 0, and read 1, 2, … 100, with likelihood 0.5 within 1 of the reading and none beyond. The right model, which adds 1 and normal noise of deviation 0.1, totals 70.2. One that adds 3 explains no reading, and totals 0. Should the README say that totals can only be compared if both filters accepted the same readings?
3. **The README's fit "for a state that moves" forgets what's known about a constant inside that state, even with no late reading.** Start with 100,000 guesses at position 0, with standard normal speeds. Twenty steps add the speed and unit noise, and read 1, 2, … 20 with deviation 1. The speed is then 0.95 ± 0.22. After 10 rounds that move the speed by unit noise with that fit, it's 0.99 ± 1.24, which is vaguer than at the start. The right fit needs every move on the path, and it's given only the last. The README warns in general that guesses forget what a fit leaves out, but names such a constant only under late readings. Should it say so under refreshing too?
4. **One wild reading swamps `total_surprise` for good.** Take a reading of 9.9e37, as a faulty sensor might send, and then 1,000 readings of 0, all with deviation 1. Guesses fixed at 0 and guesses fixed at 3 end with the same total, 4.9e75, though the first are better by 4,500. That's an F64's rounding, and the caller can add up the later surprises instead.

### What I tried, and found right
All of it ran in programs that add the package.
- Fifteen types of state, among them Text, an empty record, Map, Box, Frozen, a recursive variant and nested optionals. Each made 7,200 mixed steps, refreshes and late readings beside a filter of Ints, with 2,059 failures among them. The weights, the paths, the states given to my functions, and copies made before each call all agreed. `stet build`, `stet run` and `stet run --js` printed the same.
- The ticket's "same answers as today, as fast". Steps and refreshes with each scheme and three histories print the same numbers as at 59df1a5, in the same time (1.6 s).
- With just 3 guesses, a `predict`, a step, a refresh and a late reading give the exact likelihood on average. Over a million runs it's within 0.07% for each scheme.
- States of 800 KB cost little more than small ones in a late reading, a refresh or an estimate (20 ms against 15). With `:last_steps(5)`, 3 million calls, of which 864,000 failed, took no more memory than 30,000.
- Medians and variances of a million equal, sorted, reversed, two-valued or widely spread values, with weights down to e^-1,000,000. None took over 55 ms, and each median agreed with `probability`.
- Scores and proposals that use a port, a fit that counts its calls, measures that draw random numbers, filters in several tasks, the demo, and `stet release` of a program that uses the package.
