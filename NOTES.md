# Notes

## Open questions about the spec
1. Is a second line of error acceptable in a folder whose full path has 4,096 bytes or more? SPEC.md
   allows one line, but there Stet's runtime denies every relative name, and prints a line of its
   own first. It has no call that finds this out quietly. Each way round it reaches other files, so
   neither is taken:
   - With `may read anything` in package.stet the file is read, but any other could be too.
   - The program could keep a copy of standard error, and point the real one at /dev/null. That
     leaves one line. But nearly every run would then open /dev/null and files under /proc, against
     "Reach", and a crash would print nothing.

## Rules that must always hold
1. A plan from `solve` never breaks a wall height, a slope or an elevation bound, and a site is
   refused only if no plan can meet them all (P1).
2. No plan that meets the limits is cheaper than the one from `solve`, walls and setup fee
   included. Among equals, it's the lowest from the front (P2). So `solve` leaves every priced wall
   at no height where saving the fee makes that best, and `excess` is never below zero.
3. Rounding to centimetres never allows what the written limits forbid, and never forbids what they
   allow (P3, R2, R3).
4. When a site can't be built, the station named is the first one that can't be met (P4).
5. `check` passes a plan exactly when it meets every limit. It passes the output of `solve` with the
   same totals and no excess (P5, P6).
6. Both ends of a printed range can be built, and nothing beyond them can (R10, P7).
7. Every printed volume and cost is exact (R1, R6, R13, R14), and so is every elevation, move and
   rise.
8. `check` lists every breach of a plan, once and in chain order, and no other (R9).
9. A line is accepted only if the spec allows it, and its numbers are read exactly. A bad line is
   refused for its first fault (R11, R12).
10. No answer comes from a file that was only partly read, and a failure prints nothing to standard
    output, unless it's the writing that failed.
11. The memory that's used doesn't grow with the size of a file, a line or a field.
12. Prices and the setup fee never affect feasibility, breaches, ranges or the station named as
    infeasible (R13, R14).
13. A site without prices is chosen for by its earthwork alone, and its output has no wall's cost
    and no `walls` line.
14. The setup fee is charged exactly when a priced wall rises above zero, and never twice (R14).
15. A site without a `setup` line is chosen for and billed by its earthwork and walls alone, and its
    output has no `setup` line.
16. No answer comes from a file whose size or modification time changed while it was read (R15).
    Standard input is let off if it was partly read already or is open for writing too, and then
    lines that are appended during the read are included.
17. A file that stays unchanged, a pipe or a terminal is never refused as changed.

## Other rules
- A CR that isn't just before an LF is part of a field, even at the very end of a file. So is a
  byte-order mark.
- Reading stops at the first bad line, so that line is reported even if the rest can't be read.
- A last line without an LF isn't judged until the reading has ended, so a change to the file is
  reported before that line's faults.
- A file that's renamed over or removed while it's read gives the old content's answer.
