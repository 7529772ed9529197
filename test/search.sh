#!/bin/sh
# Times the search for the fewest lifts, on jobs where a pass only fits under a short section number.
set -eu

# Each run of the program gets this many seconds of processor time.
ulimit -t 30

# Writes $1 passes of $2 moves, and then $3 passes of $4 moves with the tool $5.
write_job() {
  awk -v P="$1" -v L="$2" -v Q="$3" -v N="$4" -v tool="$5" 'BEGIN {
    print "G21 G90\nT1 M6\nS8000 M3\nG0 X10. Y10. Z5."
    for (p = 0; p < P + Q; p++) {
      if (p == P && tool != 1) printf "T%d M6\nM3\nG0 X10. Y10. Z5.\n", tool
      print "G1 Z-1. F200."
      for (i = 0; i < (p < P ? L : N); i++) printf "X%d.5 Y%d.5\n", 10 + i % 2 * 80, 10 + i % 80
      print "G0 Z5."
    }
    print "M30"
  }' > job.nc
}

cut_job() {
  rm -rf o
  "$PROGRAM" job.nc --out o --memory "$1" --clearance 5mm --lift 50. --no-lift 2 > out
}

asked_for() { sed -n 's/.*at least \([0-9]*\) bytes.*/\1/p' err; }

# A section's number only decides whether the longest pass fits in the six memories below the least
# that needs no lift. Each has to get sections in time, or a refusal that asks for one that does.
cut_near_the_edge() {
  write_job "$@"
  if "$PROGRAM" job.nc --out refused --memory 1 --clearance 5mm 2> err; then exit 1; fi
  edge=$(asked_for)
  for memory in $(seq "$edge" -1 $((edge - 6))); do
    if cut_job "$memory" 2> err; then
      least=$memory
    elif [ "$(asked_for)" != "$least" ]; then
      echo "the job $* got no answer at $memory bytes: $(cat err)"
      exit 1
    fi
  done
}

# About a hundred sections, and thousands, with long passes that may be lifted and that may not.
cut_near_the_edge 150 600 1 1100 2
cut_near_the_edge 120 600 40 1100 1
cut_near_the_edge 13000 12 1 20 2
cut_near_the_edge 11000 12 1500 22 1

# Each of these four jobs is cut at the one memory where its long passes only just fit, one byte
# below what it needs with no lift. There are thousands of ways to trade lifts for sections there,
# and a search that followed them all would take minutes on the larger jobs.

# Many short passes, and then a long one with tool 2, which can't be lifted. Earlier lifts have to
# keep its section's number short, so this memory is also the least that a refusal would ask for.
write_job 15000 60 1 110 2   # 930,000 lines, whose long pass has to come before section 10,000
cut_job 1406

write_job 1700 170 1 330 2   # 290,000 lines, and before section 1,000
cut_job 4045

# Many short passes, and then many long ones that may be lifted. A far smaller memory would do, but
# at this one a long pass only goes without a lift if its section's number is short.
write_job 12000 60 2000 110 1   # 970,000 lines
cut_job 1414
grep -qF 'Wrote 14,054 sections, with 1,999 lifts.' out

write_job 1700 170 1000 330 1   # 620,000 lines
cut_job 4053
grep -qF 'Wrote 2,709 sections, with 999 lifts.' out
