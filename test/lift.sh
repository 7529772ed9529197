#!/bin/sh
# Cuts a million lines that never rise with the built program, and checks the files with other tools.
set -eu

awk 'BEGIN {
  print "N1 G21 G90 G54\nN2 T1 M6\nN3 S8000 M3\nN4 G0 G43 H1 X0. Y0. Z5.\nN5 G1 Z-1. F200."
  for (i = 0; i < 1000000; i++) printf "N6 X%d.5 Y%d.25 Z-1.%d\n", i % 97, i / 97, 1 + i % 9
  print "N7 G0 Z5.\nN8 M30"
}' > job.nc

for memory in 32000 5000000; do
  "$PROGRAM" job.nc --out $memory --memory $memory --clearance 5mm --lift 50. > out
  cat $memory/section-*.nc > all

  # Only the job's own lines have an N, and every one of them has to be there, in order.
  grep '^N' all | cmp - job.nc
  wc -c $memory/section-*.nc | awk -v memory=$memory '$2 != "total" && $1 > memory { exit 1 }'

  # Each closing lifts the tool, and the next opening feeds it back to where it was.
  lifts=$(awk '
    /^N6/ { if (is_up) exit 1; across = $2 " " $3; down = "G1 " $4 " F50." }
    $0 == "G90 G0 Z5." { is_up = 1; lifts++ }
    $0 == "M5" && !is_up { exit 1 }
    $0 == down && previous == across { is_up = 0 }
    { previous = $0 }
    END { print lifts }
  ' all)
  grep -qF "Wrote $((lifts + 1)) sections, with $lifts lifts." out
done

if "$PROGRAM" job.nc --out least --memory 100 --clearance 5mm --lift 50. 2> err; then exit 1; fi
grep -q 'at least 1[0-9][0-9] bytes' err

# The search for the fewest lifts keeps every listed cut.
"$PROGRAM" job.nc --out listed --memory 32000 --clearance 5mm --lift 50. --cut-after 4,500000,500001,999999
cat listed/section-*.nc | grep '^N' | cmp - job.nc
wc -c listed/section-*.nc | awk '$2 != "total" && $1 > 32000 { exit 1 }'
cat listed/section-*.nc | awk '/^N/ { line++ } $0 == "M5" { print line }' > ends
for line in 4 500000 500001 999999; do grep -qx $line ends; done
