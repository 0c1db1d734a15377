#!/bin/sh
# Counts the work of opening a forged image, and one that's 16 times as large in every way. The
# count doesn't depend on the machine, and has to grow in proportion.
set -eu

# The first opening is subtracted, along with making the image.
costs=$(stet eval src/image.tests --cost 'open_times(swollen(each(250, 4000)), each(1, 2))')
echo "$costs"
echo "$costs" | awk '
  /=> true \(all 4 cases\)/ { passed = 1 }
  /cost for/ { work[count++] = $5 }
  END {
    small = work[1] - work[0]
    large = work[3] - work[2]
    print "small image: " small ", large image: " large
    exit !(passed && count == 4 && small > 0 && large > 0 && large <= 1.25 * 16 * small)
  }'
