#!/bin/sh
# Runs the built program, $PROGRAM, on far more than a technician would give it.
set -eu
example=$(dirname "$0")/../examples/fridge.txt

# With 0 to 20 dB at each of five plates, there are 91,476 ways to make 60 dB. Each has 72 cablings.
sed "s/attenuators .*/attenuators $(seq -s ' ' 0 20)/" "$example" > many-plans
"$PROGRAM" --top 1000 many-plans > simd
grep -q '^Tried 6,586,272 plans' simd
grep -q '^Plan 1000:' simd
"$PROGRAM" --top 1000 --plain many-plans > plain
cmp simd plain

# Curves straight from a data logger, with 100,000 points each.
awk 'BEGIN {
  n = 100000
  print "room 300K\nlines 10\nsignal 100mW\nfrequency 6GHz\nattenuation 20dB"
  print "cable wire\narea 1mm2"
  for (i = 0; i <= n; i++) printf "conductivity %.6fK 100\n", 1 + 299 * i / n
  print "plate upper\nlength 10cm\ncables wire\nattenuators 10"
  for (i = 0; i <= n; i++) printf "cooling %.6fK %.6fW\n", 20 + 100 * i / n, 10 * i / n
  print "plate lower\nlength 10cm\ncables wire\nattenuators 10"
  for (i = 0; i <= n; i++) printf "cooling %.6fK %.6fW\n", 2 + 10 * i / n, i / n
}' > many-points
"$PROGRAM" many-points > report

# This is the fridge that src/plain.tests works out by hand.
grep -q 'upper .* 49.77 K' report
grep -q 'lower .* 7.252 K' report
grep -q '6 more lines would fit' report
