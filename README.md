# springback

Sheet metal springs back when you let go of a bend, and every batch of scrap springs back by a
different amount. This command learns a batch's springiness from a few test bends. It then prints a
table of how far to overbend the sheet around each of your pipes, with the flat length of each bend.
It can also draw printable gauges, lay out whole parts, and find the pipe for a given radius.

## An example
Bend a strip snugly around a pipe, and note the angle while you hold it and after you let go. Large
angles on two very different pipes tell the most. Then describe the batch in a file. This one is
examples/drum.txt:

```
# Steel cut from an oil drum. Lengths are in mm, and angles are turned from flat.
thickness 0.9
stretch 12%           # the most that the surface may stretch
pipes 6 21.3 60.3     # outside diameters
angles 45 90 135 180  # the angles that you want

# The pipe, the angle bent to, and the angle after letting go
test 21.3 90 86
test 21.3 180 172
test 60.3 120 108.5
```

Build the program and run it, from the top of this project:

```
stet build -o tmp/springback
tmp/springback examples/drum.txt --gauges tmp/gauges.html
```

It prints this table:

```
Sheet 0.9 mm thick, with a stretch limit of 12%
Fitted to 3 test bends read to within 1°, which leaves 2,000 possible metals

6 mm pipe: REFUSED, as it would stretch the surface 13.1%
  Use the 21.3 mm pipe instead.

21.3 mm pipe: stretches the surface 4.1%, and leaves an inside radius of 11.2 mm
  want  bend to  could be  flat length    deduct
   45°      47°       47°       9.1 mm    0.9 mm
   90°      94°    94-95°      18.2 mm    5.9 mm
  135°     141°  140-142°      27.4 mm   -3.2 mm
  180°     188°  187-190°      36.5 mm  -12.4 mm

60.3 mm pipe: stretches the surface 1.5%, and leaves an inside radius of 33.4 mm
  want  bend to  could be  flat length    deduct
   45°      50°    49-50°      26.6 mm    1.8 mm
   90°      99°   98-101°      53.1 mm   15.4 mm
  135°     149°  148-151°      79.7 mm  -11.1 mm
  180°     199°  197-201°     106.3 mm  -37.7 mm

Angles are turned from flat. Hold the sheet snug on the pipe at "bend to", and let go.
"could be" covers every metal that fits the tests. "flat length" is the sheet in the curve.
For a blank, add up the legs' outside lengths and subtract "deduct", so a negative one adds.
Measure legs to where their outer faces would meet, or past 90°, to the outside of the curve.
```

So for a right angle on the 21.3 mm pipe, bend the sheet to 94° and let go. To get a paper gauge
with a line at each "bend to" angle, open tmp/gauges.html in a browser and print it at 100%. Leave
out `--gauges` if you only want the table.

## Describing a batch
Lengths are in millimetres. Angles are turned from flat, so 90 is a corner and 180 is a U. The
`pipes`, `test` and `angles` lines can be repeated. Without `angles`, you get every 15° up to 180°.
A test may be 1° off, unless you add a line such as `tolerance 2`. With no file named, the batch is
read from standard input.

## Reading the table
The program tries many possible metals, and keeps those that fit your tests.

- **bend to** is the middle answer among the metals that fit your tests, and **could be** spans them.
- **flat length** is how much sheet goes into the curve.
- **deduct** comes off the legs' outside lengths. An L of 50 by 50 takes 50 + 50 - 5.9 = 94.1 mm.
- **Likely too springy** means that most of those metals need over a full turn. The angle gets no
  row and no gauge line.

If the tests leave a pipe's angles in doubt, you may be asked to test that pipe. If tests contradict
each other, they're named and there's no table.

The exit code is 0 for a table, 1 if there's no table or a part is refused, 2 for bad input and 3 if
output couldn't be written.

## Saving gauges
`--gauges` replaces a file only if it's empty, or begins as this program's gauges do. Any other file
is left untouched, with nothing on standard output and exit code 2, whether or not there'd be a
table. Gauges can also be piped to another program, or sent to a terminal.

## Finding the pipe for a radius
Add a line for each curve, with its inside radius after letting go, and a whole angle from 1 to 360:

    curve 50 90

Each gets a line after the table and before any parts, even if the table has no rows:

    Curve of 90° at 50 mm radius: 87.3 mm pipe, bend to 103° (could be 100-106°), flat length 79.3 mm

- The pipe is the smallest, in steps of 0.1 mm up to 100 m, that leaves at least your radius. You
  needn't own it. Its radius and numbers are those that its table would have.
- A curve is refused if its pipe is past the stretch limit, if the sheet is likely too springy for
  its angle, or if even a 100 m pipe is too small.
- One that's refused for stretch names the smallest pipe within the limit, in the same steps and
  whatever your `pipes` are. It gives the radius that this pipe leaves, or says that the sheet is
  likely too springy for the curve's angle on it, or that no pipe up to 100 m is within the limit.
- Curves change nothing in the table, the parts, the gauges or the exit code, even when refused.

## Laying out a part
Add a line for each part, with a one-word name of its own, and then its legs and bends in turn:

    part tray 40 90 200 90@60.3 50

Measure a leg to where the outer faces would meet, or past 90°, to the outside of the curve. A bend
is 1 to 180 whole degrees, with a minus if it turns the other way. `@` names one of your `pipes`.
Without it you get the smallest within the stretch limit, or the largest if none is. Each pipe's
table and gauge gain the angles that parts ask of it, and the parts are printed last:

    Part tray: cut a blank 268.7 mm long (could be 268.5 to 268.9)
      Bend 1: mark 27.9 and 46.2 mm, 21.3 mm pipe, bend to 94° for 90°
      Bend 2: mark 199.8 and 253.0 mm, 60.3 mm pipe, bend to 99° for 90°

- A name has to be plain UTF-8 text, with no control character or U+FFFD. Comments may be in an
  older encoding.
- The marks are where each curve starts and ends. Measure them all from the first leg's free edge.
- **could be** adds up each bend's extremes among the metals that fit. If a bend's row says "or
  more", the length is said to be in doubt instead.
- If a bend is held past 180° and its two straight legs are long enough to meet, you're told how
  far from the curve.
- A part is refused if a bend's pipe is, if a bend is likely too springy, or else if a leg is too
  short for its curves. Everything else is still made, but the exit code is 1.

## Limits
- The model hasn't been compared with real sheet, so try one bend before you cut a batch. It assumes
  that the sheet lies snug on the pipe with its legs straight, as when a block follows it round, and
  that its middle keeps its length. It knows nothing of grain.
- Your sheet lies somewhere between the possible metals, so one of them fits a test if it ends
  within the tolerance and another 0.2°. That covers the gaps for a springback of up to 20°, on test
  pipes of 4 to 200 mm. Allow 1% of any further springback in your tolerance.
- A test that ended at half the wanted angle, or more, stops the request for another on that pipe,
  however wide "could be" is. So read that column even if no test is asked for.
- "Likely too springy" goes by most of the metals that fit, so it can be said of a bend that one of
  your tests made at a full turn.
- "There's no telling which is wrong" can be said when one reading is plainly wrong, if two others
  tie.
- The size after "None of your pipes is large enough" goes by the stretch limit alone. The sheet may
  be too springy for it, so add it to `pipes` and run again before you look for one.
- A gauge shows none of its table's doubt, so read the table too. No test uses a browser or a
  printer, so measure the gauge's 100 mm bar.
- Sending the table and the gauges to one file, as in `--gauges out > out`, loses the table.
- The gauges' file is checked once the whole batch has been read. Anything that's saved there later,
  while the table is being worked out, can still be replaced.
- A curve's radius is the middle metal's, and some others come out tighter. A wide "could be" puts
  its pipe in doubt too.
- A part is checked for no collision but the two legs of one bend meeting.
- The example takes about a millisecond. All 360 angles on 100 pipes, with no metal ruled out, take
  4 to 10 seconds, depending on the machine, and each curve adds up to about 7 milliseconds.
  Contradictions are listed in pairs, so 2,000 tests that nearly all clash print 180 MB, which takes
  a few seconds.

## What's proved
These rules are proved for every batch. They're about the answers that the program works out for its
possible metals, and not about real sheet. It isn't proved that the program finishes: some indexes
and sums are checked as it runs, and a bad one would stop it.

- **The stretch limit.** A pipe is refused exactly when it would stretch the surface past the limit.
  No row, gauge, part or curve is made on such a pipe.
- **Suggested pipes.** The table points to your smallest pipe within the limit, if you have one. Any
  other size that's suggested is within the limit, and 0.1 mm less wouldn't be.
- **The fit.** Your tests are accepted exactly when some one metal fits them all. A table is made
  from all such metals and no others, and working on many at once changes no metal's answer.
- **Contradictions.** If the tests aren't accepted, at least one is named, and no metal fits both it
  and what it's said to contradict. The search finds every test that it contradicts as a pair,
  unless one of the two fits no metal. Two readings of one bend are never accepted if they differ by
  twice the tolerance plus 0.5°, or more.
- **The angles.** Each metal's answer is the whole degree that springs back nearest to the wanted
  angle, or the smaller of two that tie. "bend to" is the middle answer, at which some metal ends
  within half a degree, and "could be" runs from the lowest to the highest. An angle is left out
  exactly when more than half of the metals need over a full turn.
- **Doubt.** A pipe is found to need another test exactly by the rule in NOTES.md.
- **Gauges.** A gauge is given only angles from its own pipe's table, and splitting them into pages
  loses and repeats none. Their file is checked after the batch has been read and before it's
  replaced, and no row is printed until they're saved.
- **Parts.** Each bend uses its own pipe's row for its angle, and parts add no other angles to a
  table. If the bends have those rows' sizes, the rounded marks make every leg and bend within
  0.1 mm, however many there are. No mark runs backwards or off the blank.
- **Curves.** A curve's pipe leaves more than half of the metals with at least your radius, and one
  0.1 mm smaller wouldn't. Its "bend to" and "could be" follow the table's rule, and a reason for
  refusing it is true. The tables and parts are the same with or without curves.

## What's only tested
- **The physics** and the choice of possible metals are tested. The model agrees with a plain
  solver, with Gardiner's springback formula and with the integral over a solid sheet. Readings of a
  metal between the possible ones aren't called contradictory, within the limits above.
- **Accuracy** is tested on simulated 1 mm sheets of six common metals. After tests at 180° on 12
  and 60 mm pipes, they end within 1.5° of the wanted angle on two pipes between those. Thinner
  sheet or smaller tests can miss by much more, so mind "could be".
- **The plain solver** (src/plain.tests) gives the same angles, parts and curves on generated
  batches. The built program's angles also match a second solver (test/reference.py).
- **Radii, flat lengths and deductions** are compared with drawings and with the plain solver, as is
  a blank's "could be".
- **Reading and printing** are tested. A batch is read exactly, a bad line is named, and a part's
  name is kept byte for byte or refused. Printed tables and contradictions are read back.
- **Naming as few tests as possible,** noticing a tie, and keeping each list in order and free of
  tests that fit no metal are compared with a search of every group of tests.
- **The gauges' drawings** have a line for each row, at its angle, are at full size, and fit A4 and
  Letter. Telling older gauges from your other files is tested too.
- **A part's refusal** comes just when it has to, with the right reasons, and so does the warning
  that its legs meet.
- **A curve's pipe** is the smallest of all that would do. Curves leave the gauges and the exit code
  alone.

## Working on the code
There are 66,560 possible metals, each with a strength and a rate of hardening, and each is a stack
of thin layers in one SIMD lane. The lanes repeat your tests, and then search for the overbends of
the metals that fit. Each module in src/ imports only those above it here:

| Module | Its job |
|-|-|
| units | Defines lengths, angles and their ranges. |
| stretch_limit | Decides which pipes a sheet may be bent around. |
| batch | Reads a batch file. |
| metals | Finds how much of a bend each possible metal keeps. |
| agreement | Decides whether tests agree, and which to name if they don't. |
| fit | Finds the metals that fit the tests. |
| overbend | Searches for how far each metal has to be bent. |
| geometry | Works out a row's lengths. |
| pipe_table | Makes one pipe's table, and decides whether it needs a test. |
| marks | Places the marks along a blank. |
| layout | Lays out a part from the tables. |
| sizing | Finds the pipe for a curve. |
| plan | Puts together all of a batch's answers and advice. |
| report | Puts the answers into words. |
| gauges | Draws the gauges. |
| main | Reads, prints and saves. |

A module's tests are beside it, and the main_*.tests files run the whole command by topic. Shared
batches are in src/samples.tests. Keep the spec functions, src/plain.tests and test/reference.py
apart from the code that they check, however alike they look. NOTES.md has the rules to keep.

Check a change with `stet prove --thorough`, and then `stet test --thorough --scripts`. To try the
largest inputs, run `PROGRAM=$PWD/tmp/springback slow/largest.sh`.
