# Reviews

## 2027-01-08, at 4c7d465

Two bugs, neither of which puts a wrong line in a section.

### Bugs

**1. With `--lift`, the memory that a refusal asks for can take many minutes.** This job has 15,000 short passes, and then a longer one with a tool that can't be lifted. That's 930,120 lines.

    awk -v P=15000 -v L=60 -v N=110 'BEGIN {
      print "G21 G90\nT1 M6\nS8000 M3\nG0 X10. Y10. Z5."
      for (p = 0; p <= P; p++) {
        if (p == P) print "T2 M6\nM3\nG0 X10. Y10. Z5."
        print "G1 Z-1. F200."
        for (i = 0; i < (p < P ? L : N); i++) printf "X%d.5 Y%d.5\n", 10 + i % 2 * 80, 10 + i % 80
        print "G0 Z5."
      }
      print "M30"
    }' > job.nc
    tmp/main job.nc --out slow --memory 1406 --clearance 5mm --lift 50. --no-lift 2

- Right: the sections, in seconds. README.md gave under two seconds for a million lines with `--lift`, and 1406 is the program's own advice: a smaller memory is refused with "needs a memory of at least 1406 bytes".
- Seen: no output after 500 seconds and 1.6 GB, when I stopped it. With 1405 it refuses, and with 1407 it writes 15,001 sections, each in under 2 seconds.
- A quicker case: `P=1700`, `L=170` and `N=330` take 26 seconds at 4045 bytes (999 sections, 702 lifts), and 0.4 seconds at 4046. I only saw this at exactly the least memory, so it should be rare.

**2. An incremental feed across the clearance height can get no warning.** With `--memory 999 --clearance 5mm --cut-after 8`:

    G21 G90
    T1 M6
    S900 M3
    G0 Z5.
    G91 G1 X50. F100.
    Y10.
    X-50.
    G90 G0 X0. Y0.
    G1 Z-1.
    M30

- Right: "line 5 and 2 more: a sideways feed is at or above the clearance height". NOTES.md promises that warning, and lines 5 to 7 feed sideways at a known Z5. It's the only sign that the clearance may be too low, and section 2 opens with a rapid across at that height.
- Seen: two sections, and no warning on the sheet or on standard error. If line 4 is `G0 X0. Y0. Z5.`, the warning is given.

### For the owner to decide

I tried each of these. None breaks a stated rule, but each could hurt.

- **A tool that's changed by hand isn't seen.** After `T1 M6`, the lines `T5`, `M0 (FIT THE T-SLOT CUTTER)` and `M3` leave the tool as T1. So `--no-lift 5` still lifts it, and the next opening loads T1. The sheet asks only whether T1 has an undercut.
- **A work offset that the job never names isn't restated or counted.** A job that starts in the controller's default and later says G55 gets no warning about a second offset. Its openings before the G55 name none, so they use whichever was left selected while you measured.
- **A tool that another program left waiting.** If the job has a T beside every M6, an opening has `T1 M6`, and some changers would load the waiting tool. README.md says so, but the sheet doesn't. Running a probing program at a `--cut-after` stop makes this likelier.
- **With `--lift`, a listed line that's one too early marks the part.** Listing the line before a `G0 Z5.` gets a lift, and the next section feeds back down only to rise again. It's counted as a lift, with no warning.
- **A second `--clearance` replaces the first with no message.** `-c 20mm -c 1mm` cuts at Z2. The sheet does show 1mm.
- **You can't stop to measure with Z at home.** A line just after `G91 G28 Z0.` is refused with "Z isn't known there", though that's where the tool is farthest from your hands.

The limits on coolant, fine steps, restating the tool and arcs are as README.md gives them, and you've settled those. The lowest Z can be misjudged where a Z has no point, but that has its warning.

### What I tried

- About 6,600 random jobs through the built program, against a separately written model and a search of every choice of cuts. They mixed `--cut-after`, `--lift`, `--no-lift`, `--whole-units`, both units, G91, G28, G43, tool changes, comments and CR LF. Every byte of every section, the counts of lifts and sections, the least memory and the refused line all agreed.
- Malformed lists, heights and numbers, and listed lines at each edge of a file.
- A file cut short, a job twice in one file, a section fed back in, pipes, links, an odd file name, a used output folder, two runs at once, and killed runs.
- Jobs of 240,000 to 930,000 lines in which a lift can save a section.
