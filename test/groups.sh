#!/bin/sh
# Runs the built program, $PROGRAM, on several groups of lines, on real threads and vectors.
set -eu
examples=$(dirname "$0")/../examples

# These counts are from a run with --plain, which takes too long to repeat here.
printf 'group pump\nlines 12\nsignal -3dBm\nfrequency 8GHz\nattenuation 50dB\n' |
  cat "$examples/fridge.txt" - > pumped
cat > expected <<END
Tried 337,944,960 plans for 60 lines in 2 groups:
   45,752,072  acceptable
  106,332,073  over the noise limit on main
   21,549,451  over the temperature limit at cold
  118,150,272  warmer than the cooling curve at cold
   32,461,508  over the temperature limit at mixing
   13,699,584  warmer than the cooling curve at mixing
END

# Without the bounds, each of these would take over a minute of the processor's time.
for ranking in noise heat; do
  (ulimit -t 20; "$PROGRAM" pumped --rank $ranking > report)
  head -n 7 report | cmp - expected
  (ulimit -t 20; "$PROGRAM" "$examples/groups.txt" --rank $ranking > report)
  grep -qx 'Tried 2,216,332,800 plans for 84 lines in 3 groups:' report
done

# README.md's example of a first plan that has less room than a later one.
sed 's/load 8W/load 25W/' "$examples/groups.txt" | "$PROGRAM" --rank heat > report
[ "$(awk '$1 == "pump:" { printf "%s ", $4 }' report)" = '3 3 95 ' ]

# With fewer choices, --plain can solve every plan of the three groups.
sed -e 's/stainless cupronickel$/stainless/' -e 's/stainless cupronickel NbTi/stainless NbTi/' \
  -e 's/0 1 2 3 4 6 7 10 20/0 7 10/' "$examples/groups.txt" > narrowed
for output in '--top 20' '--top 20 --rank heat' --csv; do
  "$PROGRAM" narrowed $output > fast
  "$PROGRAM" narrowed $output --plain > plain
  cmp fast plain
done
awk -F, 'NR > 1 && !($4 + $7 + $10 + $13 + $16 == 60 && $20 + $22 + $24 + $26 + $28 == 20 &&
  $31 + $33 + $35 + $37 + $39 == 50) { exit 1 }' fast

# A loom changes its own group's closing lines alone.
awk '{ print } /^group pump/ { print "loom 4" }' narrowed > loomed
"$PROGRAM" loomed --csv | cmp - fast
"$PROGRAM" loomed --top 20 > report
"$PROGRAM" loomed --top 20 --plain | cmp - report
[ "$(grep -c '^  pump: .* looms* of 4\. ' report)" = 20 ]
"$PROGRAM" narrowed --top 20 | grep -v '^  pump: ' > others
grep -v '^  pump: ' report | cmp - others
