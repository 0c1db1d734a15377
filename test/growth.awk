# Reads four costs from `stet eval --cost`: a short and a long run on a small input, and then on a
# large one. Fails unless the long run's extra work grows at most `growth` times, plus a quarter.
/=> true \(all 4 cases\)/ { passed = 1 }
/cost for/ { work[count++] = $5 }
END {
  small = work[1] - work[0]
  large = work[3] - work[2]
  print "small input: " small ", large input: " large
  exit !(passed && count == 4 && small > 0 && large > 0 && large <= 1.25 * growth * small)
}
