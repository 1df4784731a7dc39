#!/bin/sh
# Callers run optimized code, with vector instructions and several cores, which a plain `stet test`
# doesn't use. So this runs the tests on that code too, including those that compare every number
# with the reference version's.
set -e
stet test --optimized
