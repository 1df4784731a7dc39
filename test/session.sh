#!/bin/sh
# Runs the whole working session through an optimized build, since only that uses vector instructions
# and several cores. The totals only change when a rule for halving or sampling does.
set -e
stet build bench/main.stet -o tmp/session
tmp/session > tmp/session.txt
diff - tmp/session.txt <<'TOTALS'
headline: 31 outlines and 371 segments, bent 100000 times
  47555777 curves, 14752475 folds in 31896 bends, safe strengths of 89760.49999999667
poster: 5901 outlines and 87814 segments, bent 300 times
  27248228 curves, 6530494 folds in 107 bends, safe strengths of 263.74999999999994
points: 10000, moved 30000 times, for a checksum of 30134596.89156154
TOTALS
