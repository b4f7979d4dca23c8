# Notes

## Open questions
None.

## Rules that must always hold
1. I always have exactly as many guesses as I started with.
2. A guess with zero weight leaves no descendants.
3. My guesses are resampled when the effective size has fallen below my threshold, and at no other time.
4. A reading that rules out every guess is reported, and leaves my filter as it was. So does any other step, refresh or late reading that fails.
5. Resampling is fair: on average, a guess gets as many children as its weight is worth. With the default options, each explanation keeps its probability, up to sampling noise that shrinks as I add guesses, in whatever order I list them.
6. A guess's path is its true line of ancestors. Pruning never changes it, and neither dead branches nor replaced states pile up.
7. Weights, estimates and surprise follow Bayes' rule, however small the likelihoods are, within the README's limits.
8. A refresh doesn't bend my belief: guesses that follow the fit beforehand still follow it afterwards. Apart from resampling that was due, it changes only the last state of each guess that took a candidate: no weight, no path's length, no ancestor and no sibling. Nor does it change the total surprise.
9. A late reading counts exactly once, against the moment when it was taken, and changes no state and no path. A score that gets two states gets them from the same guess's path: the one at that age, and the last.
10. How much history I keep never changes the guesses or the weights that a step or a refresh gives.

## Other rules
- The resampling that a reading calls for opens the next step or refresh, unless a late reading has evened the weights out again. Until then, estimates come from the weighted guesses.
- A guess with zero weight keeps its place, its last state and its path until the next resampling. No step or refresh passes it to the caller's functions. A late reading skips it too, so its shorter path never makes a reading too old.
- A weight that's too small for an F64 is shown as the smallest normal one (about 2e-308), so 0 always means "ruled out", in a `probability` too. Its true size is remembered: `mean` and `variance` use that, and the guess can catch up until resampling drops it.
- Each weight is remembered as one F64, the logarithm of its ratio to the heaviest. So guesses that fall far behind blur together: each step can change their ratio by 0.01% at 1e12 behind, by several percent at 1e15, and beyond that it's lost. That never disturbs the guesses that are ahead.
- A reading is judged against the guesses that the step advanced. If the step resampled, a light guess that was dropped can't save it, though the failed step leaves that guess its weight.
- A failed step or refresh leaves the filter unchanged, but the caller's generator has moved on, so a second try draws other numbers.
- A bad score fails the step even if other guesses' scores are good.
- `predict` resamples if that's due, like any step.
- A refresh finishes each round, in the order of the guesses, before it starts the next.
- A refresh asks for each guess's own fit once, in the first round, and for each candidate's once. With 0 rounds it calls neither function.
- A bad fit or correction fails the refresh even if the candidate couldn't have been taken. So does a bad fit of a guess's own state.
- With `:last_steps(n)`, an age above n is always too old, even if that state hasn't been pruned yet, or is kept for a fit.
- A late reading calls its score once for each guess with weight, in their order, even if several share the ancestor. One that's too old never calls it.
- A late reading is judged against the guesses that have weight now. An ancestor whose line has died out can't save it.
- Dead branches and replaced states are pruned in batches, whenever the tree has doubled, so an occasional step or refresh takes longer.
- Estimates never pass a ruled-out guess to the caller's function. A live guess's NaN makes the estimate NaN.
