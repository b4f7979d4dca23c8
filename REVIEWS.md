# Reviews

## 2027-01-07, at 18f25d1
**I found no bug in the code.** One sentence of the README gave wrong advice.

### What I tried
All of it ran in programs that add the package.
- 41 readings of a random walk, each 0 to 3 steps late and out of order, with a refresh after every step. The mean, variance and total surprise agree with a Kalman filter's, up to sampling noise, for each scheme with `:whole` and `:last_steps(3)`.
- A filter whose states are filters, where the inner one's `:ruled_out` passes through `predict`. Two functions with different types of failure.
- Estimates of NaN, infinite, huge and tiny values, and ties between the effective size and the threshold.
- A million guesses of which one, half or all have weight, with each scheme. One guess with a reading that's 2 million steps late. The largest `:last_steps`.
- A reading of age 5 takes about 10 ns a guess after 10 steps or 100,000. The worst cost for each step of age was 10 ns, where the README says about 3 (4,096 guesses, never resampled, age 2,000).

### The wrong advice
The README said that before the first step, "the fit is just the starting belief". But `weigh_late` can now take a reading before any step.
- **Input:** 100,000 standard normal guesses, and a reading of 2 with age 0 and deviation 1. Resampling is then due, so refresh for 10 rounds, with moves of deviation 1 and that fit.
- **Right answer:** mean 1 and variance 0.5, by Bayes' rule.
- **Seen:** mean 0.09 and variance 1.01, so the reading is lost. With the reading in the fit, as the section on late readings says, they're 1.00 and 0.50.

### Known gaps, for the owner to decide
README.md or NOTES.md names each of these. They can all hurt a user with no warning at run time. The worst is first.
1. **A refreshed constant all but ignores a late reading that's given its true age.** Start with 100,000 standard normal guesses, `predict` twice with no move, and refresh for 10 rounds with the right fit. A reading of 2, with age 1 and deviation 1, should give a mean of 1. It gives 0.09, with an ordinary surprise. Age 0 gives 1.01. No age works for a sensor's bias that's part of a moving state. With a standard normal bias, two steps of a unit random walk from 0, and a reading of position + bias = 3 that's one step late, both means should be 1. After a refresh of the bias, age 1 gives a bias of 0.10 and a position of 1.01, and age 0 gives 0.76 and 1.50. The ticket asks for just this scoring. Should the score get the current state too?
2. **With `:last_steps(0)`, a fit is told that there's no earlier state, just as it is before the first step.** A fit that then uses the starting belief drags the guesses back. After ten steps that each add 1 and unit noise, 10 rounds moved the mean from 10 to 6.2. With `:last_steps(1)` it stays 10.0. Should the fit be able to tell the two apart?
3. **A very late reading is judged by the few ancestors that are left.** Start with 1,000 standard normal guesses, and make 2,000 steps of a unit random walk with readings of 0 and deviation 1. "The start was above 0" has a surprise of ln 2. Of 400 seeds, 84 failed with `:ruled_out` and 113 gave a surprise of 0. Should the call say how many different ancestors it scored?
4. **With the default history, memory grows by every guess at every step while nothing resamples.** 100,000 guesses and 100 vague readings left 10.1 million states.
5. **Guesses that fall very far behind lose their ratio.** Two that weigh 1 to 9 both score -1e30, and the leader is then ruled out. They come back as 1 to 1. That could hurt someone who writes -1e30 for "nearly impossible".

### Rounding that I didn't count as bugs
- The likelihoods 0, 0, 0.1, 0.1, 0.1 and 0.3 have an effective size of 3, which ties with the default threshold. It comes out as 2.9999999999999996, so resampling is due.
- The variance is too high if the spread is only a few of the values' last bits. For 1e16 and 1e16 + 2 it's 2, and not 1. For 1.8e15 plus 0, 1 and 1 it's 0.229, and not 0.222.

### What's called proved
I put slips into a scratch copy. `stet prove` caught a failed `predict` that changes the filter, and an ancestor of the wrong age. It still proved all 118 claims with each of these, none of which is in the committed code:
- A step, or a late reading, scores a ruled-out guess and fails with `:bad_score` if that's NaN. The claims that a call succeeds assume that no state at all has a bad score, which is less than the README said.
- Every score counts twice. The README's "exactly once" is one call of the update, whose arithmetic isn't proved.
- Resampling shows equal weights, but remembers unequal ones for the next reading.
- `:stratified` resamples systematically.

From reading the claims: that a step accepts a reading which fits just one child is proved only for moves that draw no random numbers. No claim says that a step and a late reading share their update, or that a refreshed state came from `propose`.
