#!/bin/sh
# Runs the optimized package on a large site's week. The checksum of its answers is the same on one
# core or all, and with or without AVX-512. It's run again with one reading in 100 missing.
set -e
stet build bench/week.stet -o tmp/week
tmp/week | grep 'checksum 3c0563ce'
tmp/week 100 | grep 'checksum 605209ea'

stet build bench/week.stet --no-avx512 -o tmp/week_avx2
STET_CORES=1 tmp/week_avx2 | grep 'checksum 3c0563ce'
STET_CORES=1 tmp/week_avx2 100 | grep 'checksum 605209ea'
