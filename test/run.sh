#!/bin/sh
# Tests the output and exit codes of the built program, $PROGRAM. It runs in an empty folder.
set -eu
example=$(dirname "$0")/../examples/fridge.txt

"$PROGRAM" "$example" > simd
grep -qx 'Tried 19,080 plans for 48 lines with 60 dB of attenuation:' simd
grep -qx '  5,043  acceptable' simd
"$PROGRAM" --plain < "$example" > plain
cmp simd plain

code=0
"$PROGRAM" missing 2> err || code=$?
[ "$code" = 2 ]
grep -q 'no such file or folder' err
