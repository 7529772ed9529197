#!/bin/sh
# Cuts a job of a million lines with the built program, and checks the files with other tools.
set -eu

awk 'BEGIN {
  print "N1 G21 G90 G54\nN2 T1 M6\nN3 S8000 M3\nN4 G0 G43 H1 X0. Y0. Z5."
  for (pass = 0; pass < 10000; pass++) {
    printf "N5 G0 X0. Y%.2f\nN6 G1 Z-1. F%d.\n", pass / 100, 200 + pass % 7
    for (i = 0; i < 97; i++) printf "N7 X%.3f Z-%.2f\n", i * 1.013, 1 + i * pass % 50 / 100
    print "N8 G0 Z5."
  }
  print "N9 M30"
}' > job.nc

for memory in 2500 32000; do
  "$PROGRAM" job.nc --out $memory --memory $memory --clearance 5mm

  # Only the job's own lines have an N, and every one of them has to be there, in order.
  cat $memory/section-*.nc | grep '^N' | cmp - job.nc
  wc -c $memory/section-*.nc | awk -v memory=$memory '$2 != "total" && $1 > memory { exit 1 }'

  # Each closing comes while the tool is up.
  cat $memory/section-*.nc | awk '/ Z/ { is_up = / Z5\./ } $0 == "M5" && !is_up { exit 1 }'
done

# The memory that a refusal asks for is the least that will do.
if "$PROGRAM" job.nc --out least --memory 1000 --clearance 5mm 2> err; then exit 1; fi
least=$(sed -n 's/.*at least \([0-9]*\) bytes.*/\1/p' err)
if "$PROGRAM" job.nc --out least --memory $((least - 1)) --clearance 5mm 2> err; then exit 1; fi
"$PROGRAM" job.nc --out least --memory "$least" --clearance 5mm

# Every other pass is listed, in falling order, and each of those ends a section.
listed=$(awk 'BEGIN { for (line = 999904; line > 4; line -= 200) printf "%d,", line; print 4 }')
"$PROGRAM" job.nc --out listed --memory 32000 --clearance 5mm --cut-after "$listed"
cat listed/section-*.nc | grep '^N' | cmp - job.nc
ends=$(cat listed/section-*.nc | awk '/^N/ { line++ } $0 == "M5" { print line }' | sort -rn | paste -sd, -)
test "$ends" = "$listed"
