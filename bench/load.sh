#!/bin/sh
# The load that the program is tuned for: eight searches of a whole catalogue, and one CSV.
#
#     stet profile OLD NEW --before 'bench/load.sh write' --command bench/load.sh
set -eu
for total in 60 63 66 70; do
  if [ "${1:-}" = write ]; then
    "$(dirname "$0")/catalogue.sh" $total > tmp/catalogue-$total
  else
    "$PROGRAM" tmp/catalogue-$total --top 10 --rank noise
    "$PROGRAM" tmp/catalogue-$total --top 10 --rank heat
  fi
done

[ "${1:-}" = write ] || "$PROGRAM" tmp/catalogue-60 --csv > tmp/catalogue.csv
