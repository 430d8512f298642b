#!/bin/sh
# Runs the optimized package on thousands of sensors. The benchmark checks its own answers.
set -e
stet build bench/main.stet -o tmp/full_size
tmp/full_size
