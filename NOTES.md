# Notes

## Rules that must always hold
1. A plan from `solve` never breaks a wall height, a slope or an elevation bound. A site is refused
   as infeasible only if no plan can meet them all, and the station named is then the first one that
   can't be met (P1, P4).
2. No plan that meets the limits is cheaper than the one from `solve`, walls and setup fee
   included. Among equals, it's the lowest from the front (P2). So `solve` leaves every priced wall
   at no height where saving the fee makes that best, and `excess` is never below zero.
3. Rounding to centimetres never allows what the written limits forbid, and never forbids what they
   allow (P3, R2, R3).
4. `check` passes a plan exactly when it meets every limit. Otherwise it lists every breach, once
   and in chain order, and no other (P5, R9). It passes the output of `solve` with the same totals
   and no excess (P6).
5. Both ends of a printed range can be built, and nothing beyond them can (R10, P7).
6. Every printed elevation, move, rise, volume and cost is exact (R1, R6, R13). A cost includes the
   setup fee exactly when a priced wall rises above zero, and never twice (R14).
7. Prices and the setup fee never affect feasibility, breaches, ranges or the station named as
   infeasible (R13, R14).
8. A line is accepted only if the spec allows it, and its numbers are read exactly. A bad line is
   refused for its first fault (R11, R12).
9. No answer comes from a file that was only partly read, or whose size or modification time changed
   while it was read (R15). An unchanged file, a pipe or a terminal is never refused as changed.
   Nor is standard input that was partly read already or is open for writing too, and there lines
   that are appended during the read are included.
10. A failure prints nothing to standard output, unless it's the writing that failed.
11. The memory that's used doesn't grow with the size of a file, a line or a field.

## Other rules
- A CR that isn't just before an LF is part of a field, even at the very end of a file. So is a
  byte-order mark.
- Reading stops at the first bad line, so that line is reported even if the rest can't be read.
- A last line without an LF isn't judged until the reading has ended, so a change to the file is
  reported before that line's faults.
- A file that's renamed over or removed while it's read gives the old content's answer.
