#!/bin/sh
# Runs the built program, $PROGRAM, on fridges that have billions of plans and are hard to bound.
set -eu
example=$(dirname "$0")/../examples/groups.txt

# Solving the plans one by one would take minutes of the processor's time.
quickly() { (ulimit -t 10; "$PROGRAM" "$@"); }

none_acceptable() {
  code=0
  quickly "$@" || code=$?
  [ "$code" = 1 ]
}

# The top plate's curve begins with a nearly flat stretch.
awk '/cooling 30K 0W/ { print "cooling 25K 0W"; $0 = "cooling 30K 1uW" } 1' "$example" > flat

cat > expected <<END
Tried 2,216,332,800 plans for 84 lines in 3 groups:
              0  acceptable
  2,216,332,800  not settled
END
none_acceptable flat --sweeps 0 > report
cmp report expected
none_acceptable flat --sweeps 0 --csv > listed
[ "$(wc -l < listed)" -eq 1 ]
