#!/bin/sh
# Slots make the others wait for a slow worker. That costs simulated time, and little real time.
set -eu

# Prints the processor time of a run, in hundredths of a second, which other load hardly changes.
cost() {
  ("$PROGRAM" "$@" > out 2> account; times) |
    awk -F '[ms ]' 'NR == 2 { print int(100 * (60 * $1 + $2)) }'
  grep -q '^Finished' account
}

# Checks that experiment $1, with a slow worker and $2 slots, costs less than $3 times what it does
# with neither. A second more allows for noise.
expect_cheap() {
  calm=$(cost $1)
  mv out expected
  waiting=$(cost $1 --speed 3=1 --slots $2)
  cmp out expected
  echo "$1: $calm calm, and $waiting with a slow worker"
  [ "$waiting" -lt $(($3 * calm + 100)) ]
}

expect_cheap "--copies 400 --rounds 100" 100 2
expect_cheap "--copies 5000 --rounds 1" 1250 3
