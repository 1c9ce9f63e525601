# Reviews

## 2027-01-06, after the setup fee (baacd70)
**No bug found.**

### What was tried
- 8,000 random sites and plans through `solve`, `ranges` and `check`, against a separate Python
  version of SPEC.md. They had up to 12 stations with narrow windows, bands, setup fees and many
  ties. About half were spoiled by a bad, missing or repeated field or line. All agreed, down to the
  kind and line of each failure. (24 of the 24,000 runs were skipped as too wide for that version.)
- Five 500-station sites with 100 m windows, four bands to a wall and a setup fee. Each took under
  1 s and 50 MB, and `check` passed its plan with no excess. A 501st station was refused.
- 100 MB of blank lines, of comments, and of leading zeros. Each took under 3 s and 1 MB.
- Odd file names, links, named pipes, a terminal, slow and non-blocking pipes, closed streams and a
  full disk. The same content twice, and each command's output piped back in.
- A file replaced while it was being read, which gave the old file's answer, and one emptied while
  it was being read, which was refused as `unreadable`.

### For the owner to decide
SPEC.md allows each of these, but each gives a user a misleading answer with exit 0.

1. **A file that's already cut short can pass for a whole one.** A site that stops after a station
   is solved as a smaller site. `setup 850`, `station a 1 0 1 1` with the rest lost costs
   `0.000000`. A plan whose last line, `station b 1.25`, is cut to `station b 1.2` is checked at
   1.20. Should a file have to mark its end, or at least end in an LF?
2. **A site is accepted as a plan, with its areas read as elevations.** With `station a 10 10 1 1`,
   `wall 0 1`, `station b 10 10.5 1 1` in site.txt, `check site.txt site.txt` passes and prints
   `cost 5.000000`. Further fields on a plan's line are ignored, so a stray space in
   `station b 1 .05` also reads as 1.00. Should the rest of such a line be checked?
3. **Where cutting is free, `solve` digs as deep as it may.** `station a 10 10 0 1` gives
   `station a -40.00 -50.000` and 500 cubic metres of cut, though leaving the ground alone costs the
   same. An AREA of 0 drops a station as far. Should ties go to the least earth moved, before the
   lowest plan (R7)?
4. **If lines end in CR alone, a comment hides the rest of the file.** `station a 1 0 1 1 # front`,
   `wall 0 1`, `station b 1 1 1 1`, each ended by a CR, is solved as a site of one station. Should a
   lone CR in a comment be refused?

## 2027-01-06, a second look at the same code (dfa0cc0)
**One minor bug, which few users could meet.** No wrong plan or cost was found for a file that stays
unchanged while it's read.

### Bug
1. **In a folder whose full path has 4,096 bytes or more, a readable file is refused, with two lines
   of error.** At 4,095 bytes it works. In bash:

       n=$(printf 'y%.0s' {1..200}); for i in {1..21}; do mkdir $n; cd $n; done
       echo 'station a 1 2 1 1' > site.txt

   `solve site.txt` should print `station a 2.00 0.000` and the totals, as `solve - < site.txt` does
   there. SPEC.md keeps `unreadable` for a file that can't be read, and says that each failure
   prints one line, which begins `error:`. It exits 3, and prints:

       Limits: denied a read of "site.txt", because the working folder has no path, so no relative name can be checked. Start the program in another folder
       error: unreadable: site.txt: access is denied

### What was tried
- 300 random sites with windows up to 100 m wide, 12 of them with 500 stations, and with prices and
  setup fees up to the limits. Every plan and cost from `solve` agreed with a separate, slow solver
  in C. `check` passed each plan with its lines shuffled, with the same totals and no excess.
- 20,000 numbers, many near the lengths where a long field is shortened, and some with a stray byte.
  Each was read exactly, or refused as the right kind of failure.
- A CRLF site, with each of its bytes in turn at ten offsets where a read may end, and piped in a
  byte at a time. A 4.4 GB comment, and a bad line at number 4,300,000,002, which was named rightly.
- Names that differ only in bytes that aren't UTF-8, `..` after a link, loops of links, deleted files
  and folders, and a plan that's created or relinked while the site is still being read.
- Standard input as a socket, a reset connection or a partly read file. Signals during a read, few
  file descriptors, a small stack and an empty environment.
- The system calls of one `check`. It opened only the two named files. It also draws 48 random bytes
  as it starts, though "Reach" in SPEC.md rules out randomness. No answer was seen to depend on them.

### For the owner to decide
These add to the four above, and each exits 0.

5. **A file that's added to or overwritten while it's being read gives no warning,** though one
   that's emptied does. Both cases were seen with 60 MB of comments to slow the read, and would be
   rare at a site's usual size. Should such a file be refused too?
   - The site was `station a 10 0 2 1` and the comments. `wall 0 1` and `station b 10 2 2 1` were
     appended before the read got to the end. `solve` left them out and printed `cost 0.000000`,
     where the whole file costs 10. So "read to the end" in README.md, and rule 10 in NOTES.md, hold
     only for the size that the file had when it was opened.
   - The site was `station a 10 0 2 1`, `wall 0 1`, the comments and `station b 10 0 2 1`. Both
     grounds were changed in place to 5. `solve` mixed the old `a` with the new `b` and printed
     `cost 40.000000`, though both the old file and the new one cost 0.
