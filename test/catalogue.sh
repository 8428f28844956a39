#!/bin/sh
# Compares the built program, $PROGRAM, with its own --plain on a whole catalogue, on real threads.
set -eu
catalogue=$(dirname "$0")/../bench/catalogue.sh

"$catalogue" 70 > whole
for ranking in noise heat; do
  "$PROGRAM" whole --top 10 --rank $ranking > fast
  "$PROGRAM" whole --top 10 --rank $ranking --plain > plain
  grep -q '^Tried 15,513,600 plans' fast
  grep -q '^Plan 10:' fast
  cmp fast plain
done

# The plain CSV runs on one core, so this leaves out some of the attenuators.
"$catalogue" 60 | sed 's/attenuators .*/attenuators 0 1 2 3 5 10 15 20 25 30/' > part
"$PROGRAM" part --csv > fast.csv
"$PROGRAM" part --csv --plain > plain.csv
[ "$(wc -l < fast.csv)" -eq 25228 ]
cmp fast.csv plain.csv

if [ -w /dev/full ]; then
  code=0
  "$PROGRAM" whole --csv > /dev/full 2> err || code=$?
  [ "$code" = 3 ]
  grep -q 'the output is incomplete' err
fi
