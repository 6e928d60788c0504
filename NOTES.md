# Notes

## Open questions about the spec
None.

## Rules that must always hold
1. I'm never given an angle or a gauge for a bend that would stretch the surface past my limit, and no pipe within the limit is refused.
2. When a pipe is refused in the table or a part, I'm pointed to my smallest pipe that's within the limit, if I have one. A curve that's refused for stretch points to the smallest pipe within the limit, mine or not.
3. Every angle in the table is a whole degree, and is the one that a plain solver finds.
4. If I bend to the table's angle and let go, the sheet ends up at the angle I wanted, as nearly as my tests can tell.
5. Tests that contradict each other are named, and never averaged into a table. Tests that agree aren't accused.
6. A blank cut by the table's lengths comes out the right size.
7. A printed gauge has the same angles as the table.
8. Cut and marked as printed, with the table's curves, every leg of a part comes out within 0.1 mm of what I asked, however many bends there are. Marks never run backwards or off the blank.
9. No part is laid out past my stretch limit, and each of its "bend to" angles is the one in its pipe's table and gauge.
10. Parts only add the angles that they ask of a pipe. A batch without parts gets the table and gauges of its listed or usual angles.
11. A curve's pipe leaves at least the radius that I asked for, and one 0.1 mm smaller wouldn't.
12. Curves change nothing in the table, the parts, the gauges or the exit code.
13. Gauges never replace anything of mine but older gauges or an empty file.
14. Every pairwise contradiction of a named test is listed, unless one of the two fits no metal.
15. I'm never pointed to a pipe past my stretch limit.

## Other rules that a user would notice
- A bend that stretches the surface exactly to the limit is allowed. Stretch is printed rounded up to 0.1%.
- The stretch limit has no default, and needs its % sign.
- All lengths are millimetres. They run from 0.001 mm to 100 m, and wanted angles from 1° to 360°. The tolerance is at least 0.5°, since the possible metals are too far apart for less.
- Pipes and angles are sorted, and repeats are dropped. A test's pipe is in the table, or is suggested, only if `pipes` lists it.
- A test bend that went past the stretch limit is learned from, though its pipe is refused.
- Tests agree if one metal explains them all. When they don't, the ones outside a largest agreeing group are named.
- A named test's "contradicts:" list is in the file's order, however long. A test that fits no metal is in nobody's list. "taken together" follows only if no unnamed test contradicts it alone.
- A row's lengths come from the same metal as its "bend to". They're measured at the middle of the sheet, with no K-factor.
- An angle is "likely too springy", and gets no row or gauge line, if most of the fitting metals need more than a full turn.
- One of my pipes isn't recommended if the sheet is too springy to make any of the angles on it. The size given after "None of your pipes is large enough" goes by the stretch limit alone.
- A pipe's section asks once for another test if one of its angles is in doubt, and no test on that pipe ended at half that angle or more. A row is in doubt if some metal's answer is over twice the tolerance from the table's. A too-springy angle is in doubt if some metal makes it within a full turn.
- There's no "deduct" past 180°. A row never warns that legs meet: only a part does.
- Gauge lines less than 5° apart go on separate pages. A pipe over 115 mm isn't drawn, and its lines meet at a point.
- With no table, the gauges file is left as it was.
- Older gauges are known by their first three lines, byte for byte. A file that can't be read is never replaced.
- A file that gauges mustn't replace is reported before any mistake in the batch. `--gauges /dev/stdout >> FILE` goes by that file.
- If the gauges can't be saved, the table isn't printed.
- A part's name is any word of plain UTF-8 text without a `#`, even a number. `Lid` and `lid` are different names.
- The control characters that a name can't have are U+0000 to U+001F and U+007F to U+009F. A tab or a form feed ends the name, as a space does.
- A part's numbers are read as on other lines, so `+90` is 90, and `@60.300` is the 60.3 mm pipe. A pipe that isn't listed is reported only once the rest of the file is right.
- A part's worked-out lengths always have one decimal, as in "It takes 24.0 mm or more".
- A refused bend's line doesn't say which way it turns.
- A part's bend on a refused pipe repeats the table's advice, whatever its angle.
- Whether a leg is too short, or meets the next, goes by the lengths before they're rounded.
- A pipe that leaves exactly a curve's radius is large enough. No curve's pipe is under 0.1 mm.
- A curve whose pipe is past the stretch limit is refused for that, even if it's too springy as well. It's never moved to a larger pipe.
- A curve's line never asks for another test, and never brings the legend to a table with no rows.
