#!/bin/sh
# Forged windows can't make the optimized package take much memory. The program checks its own peak.
set -e
stet build bench/forged.stet -o tmp/forged
tmp/forged
for seed in $(seq 200); do tmp/forged "$seed"; done
for seed in $(seq 100); do tmp/forged "$seed" gaps; done
