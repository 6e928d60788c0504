# Notes

## Open questions about the spec
- **Should contradictory tests still give a table?** The spec only says that they're pointed out. A table from a misread test wastes sheet, so none is printed until they agree.
- **When does a larger former "fit"?** Here it fits if it's one of the user's pipes and keeps the surface within the limit. The smallest such pipe is suggested.
- **May a test bend go past the stretch limit?** It has already been made, so it's learned from. Its pipe is still refused in the table.
- **Are inches needed?** The spec names no unit. All lengths are millimetres.

## Rules that must always hold
1. I'm never given an angle or a gauge for a bend that would stretch the surface past my limit, and no pipe within the limit is refused.
2. When a pipe is refused, I'm pointed to my smallest pipe that's within the limit, if I have one.
3. Every angle in the table is a whole degree, and is the one that a plain solver finds.
4. If I bend to the table's angle and let go, the sheet ends up at the angle I wanted, as nearly as my tests can tell.
5. Tests that contradict each other are named, and never averaged into a table. Tests that agree aren't accused.
6. A blank cut by the table's lengths comes out the right size.
7. A printed gauge has the same angles as the table.
