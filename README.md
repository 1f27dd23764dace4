# crewrest

A Stet package that checks a crew's roster against rolling work and rest limits, and finds the shift swaps that keep them.
