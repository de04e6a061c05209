#!/bin/sh
# Runs the built program, $PROGRAM, at sizes that the other tests can't. It starts in an empty
# folder. The program exits with 1 if its audit finds a broken rule.
set -e

passes() {
  "$PROGRAM" "$@" > out || { echo "failed: $*"; tail -n 5 out; exit 1; }
  grep -q 'no rule was broken' out
}

# Many seeds, which between them have to meet every hard case.
passes --runs 10000
if grep -E '^ *0(\.00)?  ' out; then echo "no run met that case"; exit 1; fi

# Each kind of fault at its worst.
passes --runs 500 --loss 100
passes --runs 500 --loss 90 --faults-stop 20000
passes --runs 500 --loss 0 --repeat 100 --delay 100
passes --runs 500 --crashes 1000

# Many returns at once.
passes --returns 50000

# Shoppers who cancel, with every kind of return and at every stage.
awk 'BEGIN {
  print "name,amount,condition,shelf_full,declines,gift,takes_credit,credit_limit,cancel_after"
  for (n = 1; n <= 1500; n++)
    printf "r%d,40,%s,%s,%d,%d,%s,%d,%d\n", n, n % 7 ? "fit" : "damaged", n % 11 ? "false" : "true",
      n % 4, n % 3 * 20, n % 13 < 7 ? "true" : "false", n % 5 * 20, n
}' > cancels.csv
passes cancels.csv
grep -q 'undone: cancelled' out
passes cancels.csv --runs 30
passes cancels.csv --runs 10 --crashes 200
passes cancels.csv --runs 10 --loss 0 --repeat 100 --delay 100

# Output that's lost isn't a success.
if [ -w /dev/full ]; then
  code=0
  "$PROGRAM" > /dev/full 2> err || code=$?
  [ "$code" = 3 ] || { echo "lost output exited with $code"; exit 1; }
fi

# Two processes tell the same story.
"$PROGRAM" --seed 42 --returns 100 --trace > first
"$PROGRAM" --seed 42 --returns 100 --trace > second
cmp first second
