#!/bin/sh
# Every kind of build gives the very same numbers, on one core or on many. A --dev build has no vector
# instructions, and most callers' processors have no AVX-512.
set -e
stet build bench/digest.stet --dev -o tmp/digest-dev
stet build bench/digest.stet -o tmp/digest
stet build bench/digest.stet --no-avx512 -o tmp/digest-narrow
STET_CORES=1 tmp/digest-dev > tmp/digest.txt
test "$(wc -l < tmp/digest.txt)" -eq 30
for build in tmp/digest tmp/digest-narrow; do
  for cores in 1 4; do
    STET_CORES=$cores $build | diff tmp/digest.txt -
  done
done
