#!/bin/sh
# Tests the output and exit codes of the built program, $PROGRAM. It runs in an empty folder.
set -eu
example=$(dirname "$0")/../examples/fridge.txt

"$PROGRAM" "$example" > simd
grep -qx 'Tried 19,080 plans for 48 lines with 60 dB of attenuation:' simd
grep -qx '  5,043  acceptable' simd
"$PROGRAM" --plain < "$example" > plain
cmp simd plain

# The real vector instructions give the plain solver's plans and temperatures, to the last digit.
"$PROGRAM" --csv "$example" > simd.csv
"$PROGRAM" --csv --plain "$example" > plain.csv
cmp simd.csv plain.csv
awk -F, 'NR > 1 && $4 + $7 + $10 + $13 + $16 == 60 { exact++ } END { exit !(exact == 5043 && NR == 5044) }' simd.csv

code=0
"$PROGRAM" missing 2> err || code=$?
[ "$code" = 2 ]
grep -q 'no such file or folder' err
