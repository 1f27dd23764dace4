#!/bin/sh
# Runs the optimized code on a large crew. The benchmark fails if a swap gets one verdict in a batch
# and another alone.
set -e
stet build bench/main.stet -o tmp/real_size --quiet
timeout 60 tmp/real_size 2000 3653
