#!/bin/sh
# A run's work has to grow in step with its events. Each run here takes a few seconds at most, and
# would take minutes if some event looked through all the returns or messages before it.
set -e

is_quick() {
  (ulimit -t 30; "$PROGRAM" "$@" > /dev/null) || { echo "failed or too slow: $*"; exit 1; }
}

# A long run, in which few returns are open at any one crash.
is_quick --returns 200000 --crashes 400000 --faults-stop 100000000

# As many returns from a file, with every event printed and with one return's.
awk 'BEGIN {
  print "name,amount,condition,shelf_full,declines"
  for (n = 1; n <= 200000; n++) print "r" n ",1.00,fit,false," n % 4
}' > many.csv
is_quick many.csv --crashes 400000 --faults-stop 100000000 --trace
is_quick many.csv --crashes 400000 --faults-stop 100000000 --follow r200000

# One return with a long history, and many short runs.
is_quick --returns 1 --loss 100 --crashes 400000 --faults-stop 100000000
is_quick --returns 1 --loss 99 --repeat 100 --delay 100 --faults-stop 100000000
is_quick --returns 1 --runs 200000
