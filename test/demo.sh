#!/bin/sh
# The demo lists the two failed racks on the right days, and says the same on one core as on all.
set -e
stet build demo/main.stet -o tmp/demo
tmp/demo > tmp/demo.txt
STET_CORES=1 tmp/demo | diff tmp/demo.txt -

listed=$(awk '/^Day/ { day = $2 } /^  rack/ { printf "%s%s ", day, $2 }' tmp/demo.txt)
test "$listed" = "4:137 5:137 5:402 6:402 7:402 "
