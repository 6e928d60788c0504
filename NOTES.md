# Notes

## Open questions about the spec
None.

## Rules that must always hold
1. No row, gauge, part, curve or advice uses a pipe that would stretch the surface past my limit, and no pipe within the limit is refused for stretch. A refusal for stretch points to the smallest pipe within the limit: for the table or a part, one of mine if I have one, and for a curve, any pipe.
2. Every "bend to" is the whole degree that a plain solver finds, and is the same in a pipe's table, its gauge and my parts. If I bend to it and let go, the sheet ends at the angle that I wanted, as nearly as my tests can tell.
3. Tests that contradict each other are named, and never averaged into a table. Tests that agree aren't accused. Every pairwise contradiction of a named test is listed, unless one of the two fits no metal.
4. A blank that's cut by the printed lengths comes out the right size. Cut and marked as printed, with bends of the table's sizes, every leg of a part is within 0.1 mm of what I asked, however many bends there are. Marks never run backwards or off the blank.
5. A curve's pipe leaves at least the radius that I asked for, and one 0.1 mm smaller wouldn't.
6. Gauges never replace anything of mine but older gauges or an empty file.

## Other rules that a user would notice
### The batch
- The stretch limit has no default, and needs its % sign.
- Lengths run from 0.001 mm to 100 m, and wanted angles from 1° to 360°. The tolerance is at least 0.5°, since the possible metals are too far apart for less.
- Pipes and angles are sorted, and repeats are dropped. A test's pipe is in the table, or is suggested, only if `pipes` lists it.

### Test bends
- A test bend that went past the stretch limit is learned from, though its pipe is refused.
- When tests don't agree, the ones outside a largest agreeing group are named.
- A named test's "contradicts:" list is in the file's order, however long. A test that fits no metal is in nobody's list. "taken together" follows only if no unnamed test contradicts it alone.

### The table
- A bend that stretches the surface exactly to the limit is allowed. Stretch is printed rounded up to 0.1%.
- A row's lengths come from the same metal as its "bend to". They're measured at the middle of the sheet, with no K-factor.
- There's no "deduct" past 180°. A row never warns that legs meet: only a part does.
- One of my pipes isn't recommended if the sheet is too springy to make any of the angles on it.
- A pipe's section asks once for another test if one of its angles is in doubt, and no test on that pipe ended at half that angle or more. A row is in doubt if some metal's answer is over twice the tolerance from the table's. A too-springy angle is in doubt if some metal makes it within a full turn.

### Gauges
- Gauge lines less than 5° apart go on separate pages. A pipe over 115 mm isn't drawn, and its lines meet at a point.
- With no table, the gauges file is left as it was. If the gauges can't be saved, the table isn't printed.
- Older gauges are known by their first three lines, byte for byte. A file that can't be read is never replaced.
- A file that gauges mustn't replace is reported before any mistake in the batch. `--gauges /dev/stdout >> FILE` goes by that file.

### Parts
- A name is any word without a `#`, even a number. `Lid` and `lid` are different names. The control characters that it can't have are U+0000 to U+001F and U+007F to U+009F. A tab or a form feed ends it, as a space does.
- A part's numbers are read as on other lines, so `+90` is 90, and `@60.300` is the 60.3 mm pipe. A pipe that isn't listed is reported only once the rest of the file is right.
- A part's worked-out lengths always have one decimal, as in "It takes 24.0 mm or more". Whether a leg is too short, or meets the next, goes by the lengths before they're rounded.
- A refused bend's line doesn't say which way it turns. If its pipe is refused, it repeats the table's advice, whatever its angle.

### Curves
- No curve's pipe is under 0.1 mm.
- A curve whose pipe is past the stretch limit is refused for that, even if it's too springy as well. It's never moved to a larger pipe.
- A curve's line never asks for another test, and never brings the legend to a table with no rows.
