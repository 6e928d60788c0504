# springback

Learns how springy a batch of scrap sheet is from a few test bends, and prints how far to overbend
it around each of your pipes, with flat lengths and printable gauges. It also lays out whole parts,
and finds the pipe that leaves a given radius.

    stet build -o tmp/springback
    tmp/springback examples/drum.txt
    tmp/springback examples/drum.txt --gauges tmp/gauges.html

## Describing a batch
Bend a strip snugly around a pipe, and note the angle while you hold it and after you let go. Large
angles on two very different pipes tell the most. Then write a file like this one:

    thickness 0.9
    stretch 12%           # the most that the surface may stretch
    pipes 6 21.3 60.3     # outside diameters
    test 21.3 90 86       # the pipe, the angle bent to, and the angle after letting go
    test 21.3 180 172
    test 60.3 120 108.5
    angles 45 90 135 180  # optional: the angles that you want, or else every 15° up to 180°
    tolerance 1           # optional: how many degrees a test may be off, or else 1

Lengths are in mm. Angles are turned from flat, so 90 is a corner and 180 is a U. `pipes`, `test`
and `angles` can be repeated. With no file named, the batch is read from standard input.

## Reading the table
    6 mm pipe: REFUSED, as it would stretch the surface 13.1%
      Use the 21.3 mm pipe instead.

    21.3 mm pipe: stretches the surface 4.1%, and leaves an inside radius of 11.2 mm
      want  bend to  could be  flat length    deduct
       45°      47°       47°       9.1 mm    0.9 mm
       90°      94°    94-95°      18.2 mm    5.9 mm

- **bend to** is the middle answer among the metals that fit your tests, and **could be** spans them.
- **flat length** is how much sheet goes into the curve.
- **deduct** comes off the legs' outside lengths. An L of 50 by 50 takes 50 + 50 - 5.9 = 94.1 mm.
- **Likely too springy** means that most of those metals need over a full turn. If some don't, and
  no test on that pipe ended at half the angle or more, you're asked to test the pipe.

Open the gauges in a browser, and print them at 100%. If tests contradict each other, they're named
and there's no table. The exit code is 0 for a table, 1 if the tests or the pipes allow none, 2 for
bad input and 3 if output couldn't be written.

`--gauges` replaces a file only if it's empty, or begins as this program's gauges do. Any other file
is left untouched, with nothing on standard output and exit code 2, whether or not there'd be a
table. **This goes by the file as it is once the whole batch has been read,** so anything that's
saved there later, while the table is being worked out, can still be replaced. Gauges can also be
sent to a pipe or a terminal.

## Finding the pipe for a radius
Add a line for each curve, with its inside radius after letting go, and a whole angle from 1 to 360:

    curve 50 90

Each gets a line after the table and before any parts, even if the table has no rows:

    Curve of 90° at 50 mm radius: 87.3 mm pipe, bend to 103° (could be 100-106°), flat length 79.3 mm

- The pipe is the smallest, in steps of 0.1 mm up to 100 m, that leaves at least your radius. You
  needn't own it. Its radius and numbers are those that its table would have.
- The radius is the middle metal's, so a wide **could be** puts the pipe in doubt too.
- A curve is refused if its pipe is past the stretch limit, if the sheet is likely too springy for
  its angle, or if even a 100 m pipe is too small.
- One that's refused for stretch names the smallest pipe within the limit, in the same steps and
  whatever your `pipes` are. It gives the radius that this pipe leaves, or says that the sheet is
  likely too springy for the curve's angle on it, or that no pipe up to 100 m is within the limit.
- Curves change nothing in the table, the parts, the gauges or the exit code, even when refused.

## Laying out a part
Add a line for each part, with a one-word name of its own, and then its legs and bends in turn:

    part tray 40 90 200 90@60.3 50

Measure a leg to where the outer faces would meet, or past 90°, to the outside of the curve. A bend
is 1 to 180 whole degrees, with a minus if it turns the other way. `@` names one of your `pipes`.
Without it you get the smallest within the stretch limit, or the largest if none is. Each pipe's
table and gauge gain the angles that parts ask of it, and the parts are printed last:

    Part tray: cut a blank 268.7 mm long (could be 268.5 to 268.9)
      Bend 1: mark 27.9 and 46.2 mm, 21.3 mm pipe, bend to 94° for 90°
      Bend 2: mark 199.8 and 253.0 mm, 60.3 mm pipe, bend to 99° for 90°

- A name has to be plain UTF-8 text, with no control character or U+FFFD. Comments may be in an
  older encoding.
- The marks are where each curve starts and ends. Measure them all from the first leg's free edge.
- **could be** adds up each bend's extremes among the metals that fit. If a bend's row says "or
  more", the length is said to be in doubt instead.
- If a bend is held past 180° and its two straight legs are long enough to meet, you're told how
  far from the curve. **No other collision is checked.**
- A part is refused if a bend's pipe is, if a bend is likely too springy, or else if a leg is too
  short for its curves. Everything else is still made, but the exit code is 1.

## How it works
There are 66,560 possible metals, each with a strength and a rate of hardening, and each is a stack
of thin layers in one SIMD lane (src/metals.stet). The lanes repeat your tests, and then search for
the overbends of the metals that matched. The example takes about a millisecond. All 360 angles on
100 pipes, with no metal ruled out, take about 4 seconds. Each curve adds up to about 3 milliseconds.
Contradictions are listed in pairs, so 2,000 tests that nearly all clash print 180 MB in 3 seconds.

Your sheet lies somewhere between the possible metals, so one of them *explains* a test if it ends
within the tolerance and another 0.2°. That covers the gaps for a springback of up to 20°, on test
pipes of 4 to 200 mm. Allow 1% of any further springback in your tolerance.

The model assumes that the sheet lies snug on the pipe with its legs straight, as when a block
follows it round, and that its middle keeps its length. It knows nothing of grain. It hasn't been
compared with real sheet, so try one bend before you cut a batch.

## What's proved, and what's tested
These rules are proved for every batch. They're about the possible metals, and not real sheet.
Reading your file, and turning the answers into words, numbers and drawings, are only tested.
- **The stretch limit.** A pipe is refused exactly when it would stretch the surface past the limit.
  A refused pipe gets no rows and no gauge.
- **The table's suggested pipe** is your smallest within the limit. If you have none, the diameter
  that you're given is within the limit, and 0.1 mm less wouldn't be. The sheet may still be too
  springy for that diameter, so add it to `pipes` and run again before you look for one.
- **The fit.** A table is made from all the possible metals that explain every test, and from no
  others. Working on many metals at once changes no metal's answer. The physics of the layers, and
  the choice of possible metals, are only tested.
- **Contradictions.** Your tests are accepted exactly when some one metal explains them all.
  Otherwise at least one test is named, and no metal explains both it and what it's said to
  contradict. Every test that it contradicts as a pair is listed, unless one of the two fits no
  metal. Two readings of the same bend always contradict if they differ by at least twice the
  tolerance plus 0.5°. Naming as few tests as possible, noticing a tie, and keeping a list in order
  and free of tests that fit no metal are only tested.
- **The angles.** Each fitting metal's answer is the whole degree that springs back nearest to the
  wanted angle, and is never less than that angle. "bend to" is the middle answer, and "could be"
  runs from the lowest to the highest. Ties go to the smaller angle. An angle is left out exactly
  when more than half of the metals need over a full turn. At "bend to", at least one fitting metal
  ends within half a degree of the wanted angle.
- **The gauges.** A gauge is given only angles from its own pipe's table, and splitting them into
  pages loses and repeats none. If you ask for gauges, no row is printed until they're saved. Their
  file is checked after the whole batch has been read, and before it's replaced. It's only tested
  that this check tells gauges from your other files, and that every page is drawn, with each line
  at its angle.
- **A part's marks.** Cut and marked to the rounded numbers, every leg and curve comes out within
  0.1 mm, however many bends there are, as long as the curves have the table's sizes. No mark runs
  backwards or off the blank.
- **A part's bends.** No bend is marked on a pipe that's past the stretch limit, and each takes its
  "bend to" from its own pipe's row for its angle. A pipe's table tries the batch's angles and those
  that parts ask of it, and no others. It's only tested that a part is refused just when it has to
  be, and for the reasons given, and that you're warned when legs meet.
- **A curve's pipe** is within the stretch limit. It leaves more than half of the fitting metals
  with at least your radius, and one 0.1 mm smaller wouldn't. The other metals come out tighter. Its
  "bend to" and "could be" follow the table's rule. That no still smaller pipe would do is only
  tested.
- **A refused curve.** If it's refused for stretch or springiness, that's true of the pipe that it
  needs. If it's refused as too large, a 100 m pipe wouldn't do.
- **The pipe that a refused curve points to** is within the stretch limit, and 0.1 mm less wouldn't
  be. It's called too springy exactly when more than half of the metals need over a full turn for
  the curve's angle. If there's said to be none, a 100 m pipe is past the limit. Its radius is only
  tested.
- **Curves leave the rest alone.** The tables and parts that are worked out are the same with or
  without them. It's only tested that the gauges and the exit code are too.

The table's radii, all flat lengths and deductions, and a blank's "could be" are only tested. Nor is
it proved that the program finishes: some indexes and sums are checked as it runs, and a bad one
would stop it.

The tests cover the rest:
- The layers give exactly a plain solver's shares, and agree with Gardiner's springback formula and
  with the integral over a solid sheet.
- The metals that fit, and the table's angles and ranges, are exactly a plain solver's
  (src/plain.tests). The built program's angles also match a second solver (test/reference.py).
- Simulated 1 mm sheets of six common metals, tested at 180° on 12 and 60 mm pipes, end within 1.5°
  of the wanted angle on two pipes between those. Thinner sheet or smaller tests can miss by much
  more, so mind "could be".
- A metal between the possible ones isn't called contradictory, even if its readings are as far off
  as the tolerance allows, less 1% of any springback past 20°, on pipes of 4 to 200 mm.
- The tests that are named as contradictory are compared with a search of every group of tests.
- A flat length is what lay on the pipe at "bend to", and each deduction agrees with a drawing.
- The printed rows, ranges, suggestions and contradictions are read back, on generated batches.
  Another test is asked for just where the plain solver finds doubt.
- Generated parts print exactly as a plain layout does (src/layout.tests), with their ranges,
  warnings and refusals, and their legs are measured from the printed marks.
- Generated curves print as a plain solver's do, which tries every pipe in turn (src/sizing.tests).
  Their pipes, and those 0.1 mm smaller, are checked against the table's own radius.
- The gauges have one line for each printed row, at its angle. Their markup is at full size, with a
  100 mm bar, and fits A4 and Letter. No test uses a browser or a printer, so measure the bar.
- Generated files that aren't gauges are never replaced, even if they're saved while the batch is
  being read.
- A batch file is read exactly, and a bad line is named. A part's name is kept byte for byte, or
  else refused.
