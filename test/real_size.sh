#!/bin/sh
# Runs the optimized code on a large crew. Each benchmark fails if a swap gets one verdict or
# answer in a batch, and another alone.
set -e
stet build bench/main.stet -o tmp/real_size --quiet
timeout 60 tmp/real_size 2000 3653
stet build bench/platform.stet -o tmp/real_size_platform --quiet
timeout 60 tmp/real_size_platform 2000 3653
