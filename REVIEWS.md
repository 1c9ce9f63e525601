# Reviews

## 2027-01-06, after the setup fee (baacd70)
**No bug found.**

### What was tried
- 8,000 random sites and plans through `solve`, `ranges` and `check`, against a separate Python
  version of SPEC.md. They had up to 12 stations with narrow windows, bands, setup fees and many
  ties. About half were spoiled by a bad, missing or repeated field or line. All agreed, down to the
  kind and line of each failure. (24 of the 24,000 runs were skipped as too wide for that version.)
- Five 500-station sites with 100 m windows, four bands to a wall and a setup fee. Each took under
  1 s and 50 MB, and `check` passed its plan with no excess. A 501st station was refused.
- 100 MB of blank lines, of comments, and of leading zeros. Each took under 3 s and 1 MB.
- Odd file names, links, named pipes, a terminal, slow and non-blocking pipes, closed streams and a
  full disk. The same content twice, and each command's output piped back in.
- A file replaced while it was being read, which gave the old file's answer, and one emptied while
  it was being read, which was refused as `unreadable`.

### For the owner to decide
SPEC.md allows each of these, but each gives a user a misleading answer with exit 0.

1. **A file that's already cut short can pass for a whole one.** A site that stops after a station
   is solved as a smaller site. `setup 850`, `station a 1 0 1 1` with the rest lost costs
   `0.000000`. A plan whose last line, `station b 1.25`, is cut to `station b 1.2` is checked at
   1.20. Should a file have to mark its end, or at least end in an LF?
2. **A site is accepted as a plan, with its areas read as elevations.** With `station a 10 10 1 1`,
   `wall 0 1`, `station b 10 10.5 1 1` in site.txt, `check site.txt site.txt` passes and prints
   `cost 5.000000`. Further fields on a plan's line are ignored, so a stray space in
   `station b 1 .05` also reads as 1.00. Should the rest of such a line be checked?
3. **Where cutting is free, `solve` digs as deep as it may.** `station a 10 10 0 1` gives
   `station a -40.00 -50.000` and 500 cubic metres of cut, though leaving the ground alone costs the
   same. An AREA of 0 drops a station as far. Should ties go to the least earth moved, before the
   lowest plan (R7)?
4. **If lines end in CR alone, a comment hides the rest of the file.** `station a 1 0 1 1 # front`,
   `wall 0 1`, `station b 1 1 1 1`, each ended by a CR, is solved as a site of one station. Should a
   lone CR in a comment be refused?
