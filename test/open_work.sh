#!/bin/sh
# Counts the work of opening a forged image, and one that's 16 times as large in every way. The
# count doesn't depend on the machine, and has to grow in proportion.
set -eu

# The first opening is subtracted, along with making the image.
costs=$(stet eval tests/open_work.tests --cost 'open_times(swollen(each(250, 4000)), each(1, 2))')
echo "$costs"
echo "$costs" | awk -v growth=16 -f test/growth.awk
