# Notes

## Open questions about the spec
- **Should contradictory tests still give a table?** The spec only says that they're pointed out. A table from a misread test wastes sheet, so none is printed until they agree.
- **Is 0.2° the right allowance for the gaps between the possible metals?** With it, honest tests can still be accused if they spring back over 20° and are off by nearly the whole tolerance. A wider one would let some real contradictions pass.
- **When does a larger former "fit"?** Here it fits if it's one of the user's pipes and keeps the surface within the limit. The smallest such pipe is suggested. A pipe that's only on a `test` line doesn't count, though it could.
- **May a test bend go past the stretch limit?** It has already been made, so it's learned from. Its pipe is still refused in the table.
- **Should a row warn that the legs will meet?** Past 180° they close in: the example's U on the 21.3 mm pipe is held at 188°, where two legs of over 150 mm collide. The table says nothing, and could give the longest legs.
- **Should tight bends have a K-factor?** Lengths are measured at the middle of the sheet (K = 0.5). With a shop's usual 0.4, each corner would take about 0.16 thicknesses less. The tests can't reveal it, so it would be a new setting.
- **Should old gauges be removed when there's no table?** They're kept, even for a pipe that's now refused, and the message says that none were written.
- **Will anyone enter hundreds of tests?** The spec says a few, so every contradicting pair is printed. Two camps of 1,000 tests make a million lines. The lists could be cut short.
- **Are inches needed?** The spec names no unit. All lengths are millimetres.

## Rules that must always hold
1. I'm never given an angle or a gauge for a bend that would stretch the surface past my limit, and no pipe within the limit is refused.
2. When a pipe is refused, I'm pointed to my smallest pipe that's within the limit, if I have one.
3. Every angle in the table is a whole degree, and is the one that a plain solver finds.
4. If I bend to the table's angle and let go, the sheet ends up at the angle I wanted, as nearly as my tests can tell.
5. Tests that contradict each other are named, and never averaged into a table. Tests that agree aren't accused.
6. A blank cut by the table's lengths comes out the right size.
7. A printed gauge has the same angles as the table.

## Other rules that a user would notice
- A bend that stretches the surface exactly to the limit is allowed. Stretch is printed rounded up to 0.1%.
- The stretch limit has no default, and needs its % sign.
- Lengths run from 0.001 mm to 100 m, and wanted angles from 1° to 360°. The tolerance is at least 0.5°, since the possible metals are too far apart for less.
- Pipes and angles are sorted, and repeats are dropped. A test's pipe is in the table only if `pipes` lists it.
- Tests agree if one metal explains them all. When they don't, the ones outside a largest agreeing group are named, each with what it contradicts.
- A row's lengths come from the same metal as its "bend to".
- An angle is "likely too springy", and gets no row or gauge line, if most of the fitting metals need more than a full turn.
- A pipe within the limit isn't recommended if the sheet is too springy to make any of the angles on it.
- Another test is asked for when some metal's answer is over twice the tolerance from the table's, and no test on that pipe ended at half the wanted angle or more.
- There's no "deduct" past 180°.
- Gauge lines less than 5° apart go on separate pages. A pipe over 115 mm isn't drawn, and its lines meet at a point.
- With no table, the gauges file is left as it was. A file that has a `test` line, or that can't be read, is never replaced by gauges.
- If the gauges can't be saved, the table isn't printed.
