# Notes

## Open questions
None.

## Rules that must always hold
1. I always have exactly as many guesses as I started with.
2. A guess with zero weight leaves no descendants.
3. My guesses are resampled when the effective size has fallen below my threshold, and at no other time.
4. A reading that rules out every guess is reported, and leaves my filter as it was. So does any other step, refresh or late reading that fails.
5. Resampling is fair: on average, a guess gets as many children as its weight is worth. With the default options, each explanation keeps its probability, up to sampling noise that shrinks as I add guesses, in whatever order I list them.
6. A guess's path is its true line of ancestors. Pruning never changes it, and neither dead branches nor replaced states pile up.
7. Weights, estimates and surprise follow Bayes' rule, however small the likelihoods are, within the README's limits.
8. A refresh doesn't bend my belief: guesses that follow the fit beforehand still follow it afterwards. Apart from resampling that was due, it changes only the last state of each guess that took a candidate: no weight, no path's length, no ancestor and no sibling. Nor does it change the total surprise.
9. A late reading counts exactly once, against the moment when it was taken, and changes no state and no path. A score that gets two states gets them from the same guess's path: the one at that age, and the last.
10. How much history I keep never changes the guesses or the weights that a step or a refresh gives.

## Other rules
- Estimates come from the weighted guesses, even when resampling is due.
- A guess with zero weight keeps its number until the next resampling.
- A failed step or refresh doesn't rewind the caller's generator, so a second try draws other numbers.
- From the same generator, a step, `predict` and a refresh give each guess the same number of children. A step draws nothing but what resampling and `advance` draw.
- A refresh finishes each round, in the order of the guesses, before it starts the next.
- A refresh asks for each guess's own fit once, in the first round, and for each candidate's once. With 0 rounds it calls neither function.
- A bad fit or correction fails the refresh even if the candidate couldn't have been taken. So does a bad fit of a guess's own state. Impossible fits never fail it.
- A late reading calls its score once for each guess with weight, in their order, even if several share the ancestor. One that's too old never calls it.
- A NaN from a guess with weight makes an estimate NaN.
