#!/bin/sh
# Counts the work that ten rounds of every call take, on a small volume and on one that's 256 times
# as large. The count doesn't depend on the machine, and one scan in any call would multiply it.
set -eu

# The first ten rounds are subtracted, along with making the volume.
costs=$(stet eval tests/no_scan.tests --cost \
  'var volume = crowded(each(100, 25600)); for _ in 0..each(10, 20) { make_every_call(volume) }; true')
echo "$costs"
echo "$costs" | awk -v growth=1 -f test/growth.awk
