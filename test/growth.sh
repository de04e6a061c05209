#!/bin/sh
# A run's work has to grow in step with its events. Each run here takes a few seconds at most, and
# would take minutes if some event looked through all the returns or messages before it.
set -e

is_quick() {
  (ulimit -t 30; "$PROGRAM" "$@" > /dev/null) || { echo "failed or too slow: $*"; exit 1; }
}

# A long run, in which few returns are open at any one crash.
is_quick --returns 200000 --crashes 400000 --faults-stop 100000000
