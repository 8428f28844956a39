#!/bin/sh
# Compares the built program, $PROGRAM, with its own --plain on very long lists of cables. The search
# sets cables apart by recursion, and only the built program has the real threads' stacks.
set -eu

# Prints a fridge with $1 cables for its top span, each $2 mm2 thicker than the last, $3 for the
# span below, and the attenuators $4.
fridge() {
  awk -v n="$1" -v step="$2" -v below="$3" -v choices="$4" '
  function plate(name, count, cooling,    i) {
    printf "plate %s\nlength 10cm\nattenuators %s\n%s\ncables", name, choices, cooling
    for (i = 0; i < count; i++) printf " c%d", i
    print ""
  }
  BEGIN {
    print "room 300K\nlines 10\nsignal 100mW\nfrequency 6GHz\nattenuation 20dB"
    for (i = 0; i < n; i++) {
      printf "cable c%d\narea %.6fmm2\n", i, 1 + i * step
      print "conductivity 1K 100\nconductivity 300K 100"
    }
    plate("upper", n, "cooling 20K 0W\ncooling 120K 10W")
    plate("lower", below, "cooling 2K 0W\ncooling 12K 1W")
  }'
}

more_groups=
compare() {
  { fridge "$@"; echo "$more_groups"; } > fridge
  for output in '--top 3' --csv; do
    "$PROGRAM" fridge $output > fast
    "$PROGRAM" fridge $output --plain > plain
    cmp fast plain
  done
}

# The first count is just short of `max_cables` in src/study.stet.
for count in 29000 400000; do
  compare $count 0.000001 1 10  # Most cables are acceptable.
  compare $count 0.01 1 '0 10 20'  # Few are.
done

# Each cable has enough plans for the sieve to go through the whole list.
compare 29000 0.01 4 "$(seq -s ' ' 0 20)"

# A group before the last is divided by other code. The second group has the short list.
more_groups='group pump
lines 1
signal 1mW
frequency 8GHz
attenuation 20dB
cables upper c0'
compare 29000 0.000001 1 10
compare 29000 0.01 1 '0 10 20'
