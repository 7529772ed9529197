# Notes

## Rules that must always hold
1. Every section but the last ends with the tool known to be at or above my clearance height, where the job or a lift has put it. Without `--whole-units`, that holds whether my controller reads a number with no point as whole units or as steps.
2. Every section fits in the controller's memory, or the job is refused.
3. Each of my cutting moves runs once, in order, with its exact endpoints, feed and tool.
4. A section needs nothing left over from the one before: it restates every setting that the job had made, and it ends by stopping the machine.
5. A command that the program doesn't know blocks the conversion.
6. I get all of a job's sections or none, and never a mix with those of another run.
7. If my job ever sends Z home, no opening changes tools before sending Z home. That trip goes straight up, and is an opening's only move besides its return to the cut.
8. Below the clearance height, an added move only goes straight up, or feeds straight down at `--lift`'s feed, with the same tool and the spindle running, to exactly the point that it was lifted from. A tool in `--no-lift` is never lifted.
9. In any sections that I get, each line that I listed in `--cut-after` is the last job line of a section. A line that can't be, under the rules above, refuses the job.
10. If a section ends, without a lift, where a downward or sideways feed has just put the tool, I'm warned.
11. After a line with M0 that leaves one tool loaded by M6 and a different one waiting, no section but the last ends until the next M6.

## Other rules
- A job is refused if it moves before stating its units, G90 or G91, and a motion code, or if it cuts with no feed rate. G28 needs none of those.
- A job is refused if it changes units, has M6 with no new T, has M6 and T on one line while a different tool is waiting from an earlier T, or has commands after M2, M30 or a closing `%`.
- A line is refused if two of its words contradict each other. Parentheses don't nest, before or after a semicolon: a comment ends at its first `)`.
- A number may have 9 digits on each side of its point, and is never rounded.
- A cut needs X, Y and Z to be known. M6 and a new work offset lose all three, G28 loses those that it names, and a new G43 or G49 loses Z. An incremental move loses its axis if it adds a number with a point to one without, and neither is zero, even with `--whole-units`. Only an absolute move finds an axis again.
- There's no cut while G2 or G3 is in effect.
- After M0, M1 or M6 with the spindle running, there's no cut until M3, M4 or M5.
- For rule 11, M1 doesn't count, nor does an M0 before any M6. A refusal only says of a line that "the tool may have been changed by hand" if no other reason applies to that line.
- In a job that uses G43, there's no cut unless it's in effect, and has been stated since the last M6 or G28. `G43 H0` counts as G49.
- An opening goes to its Z first, and then to its X and Y.
- An opening writes T and M6 on two lines if a different tool is waiting at its cut, even in a job with a T beside every M6.
- A lift needs all that a cut does but its height, and also a running spindle, a stated feed, and a Z that's below the clearance height on both readings (with `--whole-units`, on that one).
- A spindle at S0 isn't running. One that was started with no S is, since its speed may be set by hand.
- With `--no-lift`, there's no lift until the job has loaded a tool. If that option is given twice, both lists count.
- A lift goes up to the clearance height, rounded up to 0.001mm or 0.0001in, and written with a point. There's no lift if that takes more than 9 digits before the point.
- A job gets the fewest lifts, and then the fewest sections, among the ways that cut after every listed line. If one of those ways has no lift, `--lift` doesn't change its sections.
- The one exception is where that best way has lifts and 100 sections or more, and can't be found in seconds. The job then gets a way that's at least as good as the best for a memory six bytes smaller. It's never refused for that, and the memory that a refusal asks for always works. The search is limited by its steps and not by a clock, so every run gives the same sections.
- With `--lift`, the sheet counts the lifts even if there are none.
- A line in `--cut-after` needs all that any cut does. If the tool is down there, it needs `--lift` and all that a lift does, and counts as a lift even if the job would fit without one.
- A listed line needs a command after it, so a comment after the job's last command is refused, even in a job with no M2 or M30.
- A fault in the job itself is reported before a listed line that can't end a section, and that before a lack of memory.
- A list of lines has only digits and commas. A number too large for a signed 64-bit integer makes it malformed.
- Each section has the job's own `%` marks and O number, if any, and a comment with its section number.
- Blank lines, spaces around a line and comments after the end are dropped. If any line ends in CR LF, every line written does.
- A run of 0x1a bytes at the very end of the file is ignored, and isn't a line. Anywhere else, even in a comment, that byte refuses the job.
- A section's lowest Z on the sheet counts its opening, and the point that a G28 goes home by way of. If a line may go down to a height that isn't known, the sheet names that line instead.
- The lowest Z takes `Z5` for `Z5.0`, with or without `--whole-units`.
- A job with no M2 or M30 is given the closing stops, and a warning.
- A job that names two or more different work offsets gets one warning, at the line that first names the second, even if it needs no cut. For that warning alone, a move that's made with no offset named yet counts as naming G54. G28 doesn't count.
- Every G1, G2 or G3 move that ends at or above the clearance height, judged as a cut is, gets a warning. The one exception is a G1 that's known to go straight up or nowhere, taking `Z5` for `Z5.0`. An absolute coordinate may go either way if its axis wasn't known, or is lost to an offset on the same line.
- There's also a warning for an incremental move finer than 0.001mm or 0.0001in. Warnings go on the sheet and to standard error, and don't change the exit code.
