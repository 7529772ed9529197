# Notes

## Rules that must always hold
1. Every section but the last ends with the tool known to be at or above my clearance height, where the job or a lift has put it. Without `--whole-units`, that holds whether my controller reads a number with no point as whole units or as steps.
2. Every section fits in the controller's memory, or the job is refused.
3. Each of my cutting moves runs once, in order, with its exact endpoints, feed and tool.
4. A section needs nothing left over from the one before: it restates every setting that the job had made, and it ends by stopping the machine.
5. A command that the program doesn't know blocks the conversion.
6. I get all of a job's sections or none, and never a mix with those of another run.
7. If my job ever sends Z home, no opening changes tools before sending Z home. That trip goes straight up, and is an opening's only move besides its return to the cut.
8. Below the clearance height, an added move only goes straight up, or feeds straight down at `--lift`'s feed, with the same tool and the spindle running, to exactly the point that it was lifted from. A tool in `--no-lift` is never lifted.
9. In any sections that I get, each line that I listed in `--cut-after` is the last job line of a section. A line that can't be, under the rules above, refuses the job.
10. If a section ends, without a lift, where a downward or sideways feed has just put the tool, I'm warned.
11. After a line with M0 that leaves one tool loaded by M6 and a different one waiting, no section but the last ends until the next M6.

## Other rules
These add to SPEC.md and README.md.

### Reading a job
- A job is refused if it moves before stating its units, G90 or G91, and a motion code, or if it cuts with no feed rate. G28 needs none of those.
- A job is refused if it changes units, has M6 with no new T, has two words on a line that contradict each other, or has commands after M2, M30 or a closing `%`.
- Parentheses don't nest, before or after a semicolon: a comment ends at its first `)`.
- A number may have 9 digits on each side of its point, and is never rounded.

### Cuts and lifts
- A cut needs all that README.md lists as proved of one, where `G43 H0` counts as G49, and an axis is known from an absolute move until it's lost. M6 and a new work offset lose all three axes, G28 loses those that it names, and a new G43 or G49 loses Z. An incremental move loses its axis if it adds a number with a point to one without, and neither is zero, even with `--whole-units`.
- For a lift, Z has to be below the clearance height on both readings (with `--whole-units`, on that one). A spindle at S0 isn't running, but one that was started with no S is, since its speed may be set by hand. The lift's height is written with a point, and there's no lift if it takes more than 9 digits before that.
- The search for the fewest lifts is limited by its steps and not by a clock, so every run gives the same sections. No job is refused because the search was cut short, and the memory that a refusal asks for always works.

### Refusals
- A fault in the job itself is reported before a listed line that can't end a section, and that before a lack of memory.
- A refusal only says of a line that "the tool may have been changed by hand" if no other reason applies to that line.
- A list of lines has only digits and commas. A number too large for a signed 64-bit integer makes it malformed.

### Sections and the sheet
- Blank lines, spaces around a line and comments after the end are dropped. If any line ends in CR LF, every line written does.
- A section's lowest Z on the sheet counts its opening, and the point that a G28 goes home by way of. If a line may go down to a height that isn't known, the sheet names that line instead.
- With `--lift`, the sheet counts the lifts even if there are none.

### Warnings
- Warnings go on the sheet and to standard error, and don't change the exit code.
- A job with no M2 or M30 is given the closing stops, and a warning.
- The warning about a second work offset is given once, at the line that first names it, even if the job needs no cut. For that warning alone, a move that's made with no offset named yet counts as naming G54. G28 doesn't count.
- Every G1, G2 or G3 move that ends at or above the clearance height, judged as a cut is, gets a warning. The one exception is a G1 that's known to go straight up or nowhere, taking `Z5` for `Z5.0`. An absolute coordinate may go either way if its axis wasn't known, or is lost to an offset on the same line.
