# Reviews

## 2027-01-08, at 4c7d465

Two bugs, neither of which puts a wrong line in a section.

### Bugs

**1. With `--lift`, the memory that a refusal asks for can take many minutes.** This job has 15,000 short passes, and then a longer one with a tool that can't be lifted. That's 930,120 lines.

    awk -v P=15000 -v L=60 -v N=110 'BEGIN {
      print "G21 G90\nT1 M6\nS8000 M3\nG0 X10. Y10. Z5."
      for (p = 0; p <= P; p++) {
        if (p == P) print "T2 M6\nM3\nG0 X10. Y10. Z5."
        print "G1 Z-1. F200."
        for (i = 0; i < (p < P ? L : N); i++) printf "X%d.5 Y%d.5\n", 10 + i % 2 * 80, 10 + i % 80
        print "G0 Z5."
      }
      print "M30"
    }' > job.nc
    tmp/main job.nc --out slow --memory 1406 --clearance 5mm --lift 50. --no-lift 2

- Right: the sections, in seconds. README.md gave under two seconds for a million lines with `--lift`, and 1406 is the program's own advice: a smaller memory is refused with "needs a memory of at least 1406 bytes".
- Seen: no output after 500 seconds and 1.6 GB, when I stopped it. With 1405 it refuses, and with 1407 it writes 15,001 sections, each in under 2 seconds.
- A quicker case: `P=1700`, `L=170` and `N=330` take 26 seconds at 4045 bytes (999 sections, 702 lifts), and 0.4 seconds at 4046. I only saw this at exactly the least memory, so it should be rare.

**2. An incremental feed across the clearance height can get no warning.** With `--memory 999 --clearance 5mm --cut-after 8`:

    G21 G90
    T1 M6
    S900 M3
    G0 Z5.
    G91 G1 X50. F100.
    Y10.
    X-50.
    G90 G0 X0. Y0.
    G1 Z-1.
    M30

- Right: "line 5 and 2 more: a sideways feed is at or above the clearance height". NOTES.md promises that warning, and lines 5 to 7 feed sideways at a known Z5. It's the only sign that the clearance may be too low, and section 2 opens with a rapid across at that height.
- Seen: two sections, and no warning on the sheet or on standard error. If line 4 is `G0 X0. Y0. Z5.`, the warning is given.

### For the owner to decide

I tried each of these. None breaks a stated rule, but each could hurt.

- **A tool that's changed by hand isn't seen.** After `T1 M6`, the lines `T5`, `M0 (FIT THE T-SLOT CUTTER)` and `M3` leave the tool as T1. So `--no-lift 5` still lifts it, and the next opening loads T1. The sheet asks only whether T1 has an undercut.
- **A work offset that the job never names isn't restated or counted.** A job that starts in the controller's default and later says G55 gets no warning about a second offset. Its openings before the G55 name none, so they use whichever was left selected while you measured.
- **A tool that another program left waiting.** If the job has a T beside every M6, an opening has `T1 M6`, and some changers would load the waiting tool. README.md says so, but the sheet doesn't. Running a probing program at a `--cut-after` stop makes this likelier.
- **With `--lift`, a listed line that's one too early marks the part.** Listing the line before a `G0 Z5.` gets a lift, and the next section feeds back down only to rise again. It's counted as a lift, with no warning.
- **A second `--clearance` replaces the first with no message.** `-c 20mm -c 1mm` cuts at Z2. The sheet does show 1mm.
- **You can't stop to measure with Z at home.** A line just after `G91 G28 Z0.` is refused with "Z isn't known there", though that's where the tool is farthest from your hands.

The limits on coolant, fine steps, restating the tool and arcs are as README.md gives them, and you've settled those. The lowest Z can be misjudged where a Z has no point, but that has its warning.

### What I tried

- About 6,600 random jobs through the built program, against a separately written model and a search of every choice of cuts. They mixed `--cut-after`, `--lift`, `--no-lift`, `--whole-units`, both units, G91, G28, G43, tool changes, comments and CR LF. Every byte of every section, the counts of lifts and sections, the least memory and the refused line all agreed.
- Malformed lists, heights and numbers, and listed lines at each edge of a file.
- A file cut short, a job twice in one file, a section fed back in, pipes, links, an odd file name, a used output folder, two runs at once, and killed runs.
- Jobs of 240,000 to 930,000 lines in which a lift can save a section.

## 2027-01-08, a second review, at 31c4809

I found no new kind of bug, and no wrong line in a section. But bug 1 above is wider than it says. The code hasn't changed since that review, so both of its bugs are still open.

### Bugs

**3. With `--lift`, a memory far above the least can take minutes too.** This job has one tool, 12,000 short passes and then 2,000 longer ones. That's 968,005 lines.

    awk -v P=12000 -v Q=2000 -v L=60 -v N=110 'BEGIN {
      print "G21 G90\nT1 M6\nS8000 M3\nG0 X10. Y10. Z5."
      for (p = 0; p < P + Q; p++) {
        print "G1 Z-1. F200."
        for (i = 0; i < (p < P ? L : N); i++) printf "X%d.5 Y%d.5\n", 10 + i % 2 * 80, 10 + i % 80
        print "G0 Z5."
      }
      print "M30"
    }' > job.nc
    tmp/main job.nc --out slow --memory 1414 --clearance 5mm --lift 50.

- Right: the sections, in seconds. README.md gives under two seconds for a million lines with `--lift`. Its exceptions are 100,000 sections and exactly the least memory, which is 111 bytes here.
- Seen: 206 seconds and 930 MB, for 14,054 sections with 1,999 lifts. With 1413 it gives the same counts in 1.7 seconds, and 1415 takes 1.6.
- A quicker case: `P=1700`, `Q=1000`, `L=170` and `N=330` take 6.8 seconds at 4053 bytes, and 0.9 at 4052 or 4054.
- Both are one byte below what the job needs without `--lift`, and neither uses `--no-lift`. It should still be rare, but try these with any fix for bug 1. Until then, README.md's last sentence is too narrow.

### For the owner to decide

I tried each of these. None plainly breaks a stated rule, but each could hurt. The first is the most serious.

- **A clearance that's too low gets no warning in a drilling job, and the cut can be at the bottom of a hole.** Say Z0 is the table, the part is 20mm tall, and you give `5mm` by habit. Take `G21 G90`, `T1 M6`, `S900 M3`, `G0 Z30.`, then `X10. Y10.`, `G1 Z8. F100.`, `G0 Z30.` for each of X10 to X60, and `M30`. At `--memory 170`, section 1 stops with the drill in the fourth hole. Section 2 runs `T1 M6`, `G0 Z8.` and a rapid across to that hole. The sheet asks you to confirm the height, as it always does, but lists no warning, since only sideways feeds get one. A feed that ends at or above the clearance height and goes down could get one too.
- **Nor does a pass over a ridge.** A sideways feed only counts if both of its ends are clear. So a zigzag of `X10. Z8.`, `X20. Z0.` and back gets no warning at `5mm`, and is cut on the ridge, with the tool on the part. The next opening rapids across at Z8.
- **A lift may be made in the metal, where one in the air would do.** In a job with four depths of a square and `G0 Z2.` after each, `--memory 180 --clearance 5mm --lift 50.` lifts at Z-3, one line before the job's own retract. A lift after the retract before that one also gives one lift and two sections, and can't leave a mark. You allowed ties to go either way, but they could go to the higher Z.
- **A cut just after M0 comes back to where the tool was before you changed the setup.** After `G0 Z5.`, `M5` and `M0 (FIT THE TALL CLAMP)`, a job may go straight up by `G0 Z60.`. If a section ends at the M0, the next one first rapids across at Z5, with the clamp on. The clearance height has to allow for every setup in the job, and no warning says so.
- **The lowest Z takes G43 not to move the tool.** If a section's only other Z is `G90 G0 Z50.`, then `G91 G43 H1 Z0.` and a feed leave its lowest Z as `Z50.`. A controller that moves by the offset on that line may cut far lower. The sheet could name the line, as it does for `G91 G43 H1 Z-45.`.
- **An opening drops leading zeros.** `X0100 Y0250 F0100` comes back as `X100 Y250 F100`. That's the same on both readings that README.md gives, but not on a controller that counts digits from the left. The warning about a missing point doesn't mention it.

### What I tried

- 4,000 random jobs through the built program, written oddly: lower case, no spaces, leading zeros, signs, nine decimals, comments that look like commands, and clearances at or below zero. I compared what the last review didn't with a separate reading of each job: the sheet's sizes, tools, positions, lowest Z and openings, each warning's line and count, and the `--spin-up` dwell. All agreed, leaving out bug 2. Wherever a refusal said that `--whole-units` or `--lift` allows a cut after a line, it did.
- 4,000 jobs with a few bytes damaged, such as by a stray CR, `%`, byte order mark or Ctrl-Z. Each was converted or refused, with no panic.
- Odd spellings of the options' values, and odd names for the output folder.
- Jobs of 620,000 to a million lines with `--lift`, at about 45 memories from 160 bytes to 1 MB, with up to 202,000 sections.
