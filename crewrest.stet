// Checks a crew's roster against rolling work and rest limits, and finds the swaps that keep them.

pub module
