// A particle filter for any type of state.

pub module
