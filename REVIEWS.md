# Reviews

## 2027-01-08, at 3d973de
Three small bugs, each against a line of NOTES.md. I found no wrong angle, pipe or length, and no
panic.

### Bugs, worst first
**1. Gauges overwrite a batch file that's saved as UTF-16,** as Windows PowerShell's `>` saves it.

    iconv -t utf-16 examples/drum.txt > tmp/batch.txt
    iconv -f utf-16 tmp/batch.txt | tmp/main --gauges tmp/batch.txt

- Right: exit 2 with the file untouched, as for the same batch in UTF-8. NOTES.md: "A file that has
  a `test` line, or that can't be read, is never replaced by gauges."
- Seen: exit 0 with no warning. The file now holds the gauges, and the test readings are gone.

**2. The advice names a pipe to find, though the sheet is too springy for it.**

    thickness 0.5
    stretch 1%
    pipes 21.3
    angles 90
    test 21.3 180 72

- Right: don't recommend 49.5 mm, or say that the sheet is too springy for it. SPEC.md suggests a
  larger former "if one fits". NOTES.md: "A pipe within the limit isn't recommended if the sheet is
  too springy to make any of the angles on it."
- Seen: "None of your pipes is large enough. It takes 49.5 mm or more." Get that pipe and add
  `pipes 49.5`, and the same test gives "Likely too springy for 90°". So do 60 and 100 mm.

**3. A named test isn't given all that it contradicts.**

    thickness 0.9
    stretch 12%
    pipes 21.3
    test 21.3 90 86
    test 21.3 90 80
    test 21.3 90 74

- Right: line 5 contradicts lines 4 and 6, and line 6 contradicts lines 4 and 5. NOTES.md: they're
  named "each with all that it contradicts". Given just those two, the program says that they clash.
- Seen: lines 5 and 6 each list only line 4. That reads as two against one, but without line 4
  there's still no table.

### For the owner to decide
README.md or NOTES.md names each of these gaps. The first four use the sheet and tests of
examples/drum.txt.
- **A refused curve's advice can be false of that curve.** With `pipes 6 21.3` and `angles 360`,
  `curve 2 90` ends "The 21.3 mm pipe is within the limit, but the sheet is likely too springy for
  it." On the next line, `curve 11.15 90` is made on that very pipe. You accepted this for parts.
- **That advice can be far from the radius,** which is NOTES.md's open question. With `pipes 600`,
  `curve 3.3 90` says "Use the 600 mm pipe instead", which leaves 646 mm. A 6.6 mm pipe is within
  the limit, and is the answer to `curve 3.35 90`.
- **A narrow "could be" can hide doubt about a curve's radius.** `curve 100 5` gives "160.1 mm pipe,
  bend to 6° (could be 6-7°)". On that pipe, the fitting metals leave from 93 to 111 mm.
- **A part may pass through itself with no warning,** as `part box 100 90 100 90 100 90 100 90 50`
  does.
- **Honest tests of a very springy bend can be accused.** In the model, 0.43 mm sheet of strength
  0.00249 and hardening 0.02 springs from 360° to 194.96° on a 60.3 mm pipe, and to 298.04° on a
  21.3 mm one. Readings of 194, 195.9, 297.1 and 299 are each within 1°, and get no table. It took a
  search with readings at both edges of the tolerance to find this.

### What I tried
- 1,500 random batches, a third of them with lengths from 0.001 mm to 100 m, against a separate
  solver of the same model: 9,577 rows, 2,959 curves and 366 blanks. All match in single precision.
  In double precision, 3 rows and 8 pipes differ. Gauge labels matched the rows, and curves changed
  no other text, gauge or exit code.
- Curves on each side of the stretch limit, at a full turn, and at the least and greatest radius.
- Odd numbers (commas, exponents, signs, units, overflow), odd part names, an empty, doubled or
  cut-off file, and the output piped back in.
- Gauges aimed at the batch, links to it, a folder, a missing folder and standard output.
  `--gauges out > out` loses the table and exits with 0, which I count as the user's slip.
- 10,000 curves on the drum sheet took 7 s. All 360 angles on 100 pipes, with gauges and no metal
  ruled out, took 8 s. slow/largest.sh passes.
- Not tried: a gauge in a browser or on paper.

## 2027-01-08, again, at a940e60
Two more small bugs, each against a line of NOTES.md. I found no wrong angle or length, and no
panic. The code is as it was, so the three bugs above are still open.

### Bugs, worst first
**1. Gauges overwrite a batch file that's saved while the program waits for its input,** as when
you type a batch through `tee` to keep it, and give that name to `--gauges` by mistake.

    rm -f tmp/batch.txt
    (sleep 1; cat examples/drum.txt) | tee tmp/batch.txt | tmp/main --gauges tmp/batch.txt

- Right: exit 2 with the batch kept, as when the file is there from the start. NOTES.md: "A file
  that has a `test` line, or that can't be read, is never replaced by gauges."
- Seen: exit 0 with no warning. The file now holds the gauges, and the test readings are gone.

**2. In a file that isn't UTF-8, different part names are called the same.**

    (cat examples/drum.txt; echo 'part лист 40 90 40'; echo 'part борт 50 90 50') |
      iconv -f utf-8 -t cp1251 | tmp/main

- Right: both parts laid out, as they are in UTF-8, or a message that names the encoding as the
  trouble. NOTES.md: "A part's name is any word without a `#`". Such files are otherwise accepted.
- Seen: exit 2, and "line 12: there's already a part named '����'". `Tür` and `Tör` in Windows-1252
  clash too. With just one such part, the exit code is 0 and its name is printed as `����`.

### For the owner to decide
Unless it says otherwise, each has `thickness 0.9` and `stretch 12%`.
- **"Likely too springy" never asks for another test, however little is known.** With `pipes 400`,
  `angles 90` and only `test 21.3 90 80`, "none of the bends can be made". Yet `test 400 180 90`
  agrees with that test, and then the table says 180° (178-182°). A usable sheet could be scrapped.
- **It can also deny a bend that you've just made.** With `thickness 0.3`, `pipes 114.3`,
  `angles 60` and `test 114.3 360 60`, it's "Likely too springy for 60°, even with a full turn".
  That was 1 of 171 such batches.
- **A gauge shows none of the table's doubt.** With `pipes 400`, `angles 90` and `test 21.3 90 82`,
  the table says 337°, "133° or more", and asks for a test. The gauge just says to bend to its 337°
  line. Nor does a gauge say which batch it's for, apart from the thickness.
- **One tie hides a reading that's plainly wrong.** Add `test 60.3 120 111` and `test 21.3 90 60` to
  examples/drum.txt. The first ties with line 10. The second contradicts every other test, but the
  only advice is "There's no telling which is wrong. Repeat them".
- **A test that reached half the angle silences any doubt.** With `thickness 0.2`, `pipes 160`,
  `angles 10` and `test 160 90 5`, the row is 181° (145-237°), and no test is asked for.

### What I tried
- 500 random sets of 3 to 6 tests. In the 356 that clash, I ran the subsets through the program.
  The named tests lay outside a largest group, ties were noticed exactly, and each of 57 "taken
  together" lists needed all its lines. In the rest, shuffling and repeating tests changed no row.
- Sheet that the model doesn't have: six stress curves, among them a yield plateau and straight-line
  hardening, in 96 batches. Also 1,500 metals between the possible ones, read to whole degrees on
  pipes of 2 to 1,000 mm. None was accused, and no true angle was over 1° outside "could be".
- Asking for the angle that a test ended at, in about 850 batches. "bend to" gives the test back, to
  about the tolerance.
- 29,420 gauge lines, measured from their coordinates. Each touches its pipe, and is within 0.002°
  of its row's angle. By estimated letter widths, no label leaves the drawing.
- Each spelling of `--gauges`, a dangling link, a link loop, named pipes, a name that isn't UTF-8,
  20 runs saving one file at once, a save that's cut short, a full disk and closed streams.
- 10,000 tests, 2,000 that clash, 20,000 parts on 200 pipes, and 5,000 pipes with gauges. Each took
  under 2 s.
- Still not tried: a gauge in a browser or on paper. There was no browser to use.
