# Notes

## Open questions
SPEC.md names no controller, so these are guesses for the owner to confirm.

- **Is the subset the right one?** It's the common core of Fanuc-style milling code. Canned cycles, cutter compensation and subprograms count as unknown commands.
- **Does the controller read `X10` as 10 units?** Some old ones read it as 10 of their smallest steps. We compare it with the clearance height as 10 units, and restate it as it was written.
- **Is `T1 M6` harmless when tool 1 is already in the spindle?** Each opening restates the tool that way, with no trip home first.
- **Is memory counted in bytes of the file?** We count every byte of a section, including comments and line ends.

## Rules that must always hold
1. The job is only cut where the tool is known to be at or above my clearance height.
2. Every section fits in the controller's memory, or the job is refused.
3. Each of my cutting moves runs once, in order, with its exact endpoints and feed.
4. A section needs nothing left over from the one before: it restates every setting that the job had made, and it ends by stopping the machine.
5. A command that the program doesn't know blocks the conversion.
6. I get all of a job's sections or none, and never a mix with those of another run.
