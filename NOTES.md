# Notes

## Open questions
- **When in a step does resampling happen?** SPEC.md gives the order (reweight, then resample), but not where one step ends. Here a step ends after reweighting, and the resampling that it calls for opens the next step. So estimates come from the weighted guesses, without the noise that resampling adds. The price is that a step can fail with `:ruled_out` although a light guess that I can still see fits the reading, because the step's resampling dropped it first.
- **What becomes of a guess with zero weight until the next resampling?** It may leave no descendants, the size has to stay exact, and replacing it early would be resampling above the threshold. So it keeps its place, its last state and its path, and is never advanced or scored again.
- **Does rule 7 have to hold among guesses that are all very far behind?** It doesn't today. Two guesses at 1/4 and 3/4 that both score -1e30, and later take the lead, come back at 1/2 and 1/2. It matters if a huge penalty stands in for `impossible`. A second F64 for each weight would cover one such penalty, but not several of different sizes. An exact sum would cover all of them, at 552 bytes a guess.

## Rules that must always hold
1. I always have exactly as many guesses as I started with.
2. A guess with zero weight leaves no descendants.
3. My guesses are resampled when the effective size has fallen below my threshold, and at no other time.
4. A reading that rules out every guess is reported, and leaves my filter as it was. So does any other step that fails.
5. Resampling is fair: on average, a guess gets as many children as its weight is worth.
6. A guess's path is its true line of ancestors. Pruning never changes it, and dead branches don't pile up.
7. Weights, estimates and surprise follow Bayes' rule, however small the likelihoods are.

## Other rules
- A weight that's too small for an F64 is shown as the smallest normal one (about 2e-308), so 0 always means "ruled out", in a `probability` too. Its true size is remembered: `mean` and `variance` use that, and the guess can catch up until resampling drops it.
- Each weight is remembered as one F64, the logarithm of its ratio to the heaviest. So guesses that fall far behind blur together: each step can change their ratio by 0.01% at 1e12 behind, by several percent at 1e15, and beyond that it's lost. That never disturbs the guesses that are ahead.
- A reading is judged against the guesses that the step advanced. If the step resampled, a light guess that was dropped can't save it.
- A failed step leaves the filter unchanged, but the caller's generator has moved on, so a second try draws other numbers.
- A bad score fails the step even if other guesses' scores are good.
- `predict` resamples if that's due, like any step.
- Dead branches are pruned in batches, whenever the tree has doubled, so an occasional step takes longer.
- Estimates never pass a ruled-out guess to the caller's function. A live guess's NaN makes the estimate NaN.
