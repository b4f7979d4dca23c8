# particles
A particle filter for any type of state, as a Stet package. SPEC.md says what it's for.
