# springback

Learns how springy a batch of scrap sheet is from a few test bends, and prints how far to overbend
it around each of your pipes, with flat lengths and printable gauges.

    stet build -o tmp/springback
    tmp/springback examples/drum.txt
    tmp/springback examples/drum.txt --gauges tmp/gauges.html

## Describing a batch
Bend a strip snugly around a pipe, and note the angle while you hold it and after you let go. Large
angles on two very different pipes tell the most. Then write a file like this one:

    thickness 0.9
    stretch 12%           # the most that the surface may stretch
    pipes 6 21.3 60.3     # outside diameters
    test 21.3 90 86       # the pipe, the angle bent to, and the angle after letting go
    test 21.3 180 172
    test 60.3 120 108.5
    angles 45 90 135 180  # optional: the angles that you want, or else every 15° up to 180°
    tolerance 1           # optional: how many degrees a test may be off, or else 1

Lengths are in mm. Angles are turned from flat, so 90 is a corner and 180 is a U. `pipes`, `test`
and `angles` can be repeated. With no file named, the batch is read from standard input.

## Reading the table
    6 mm pipe: REFUSED, as it would stretch the surface 13.1%
      Use the 21.3 mm pipe instead.

    21.3 mm pipe: stretches the surface 4.1%, and leaves an inside radius of 11.2 mm
      want  bend to  could be  flat length    deduct
       45°      47°       47°       9.1 mm    0.9 mm
       90°      94°    94-95°      18.2 mm    5.9 mm

- **bend to** is the middle answer among the metals that fit your tests, and **could be** spans them.
- **flat length** is how much sheet goes into the curve.
- **deduct** comes off the legs' outside lengths. An L of 50 by 50 takes 50 + 50 - 5.9 = 94.1 mm.

Open the gauges in a browser, and print them at 100%. If tests contradict each other, they're named
and there's no table. The exit code is 0 for a table, 1 if the tests or the pipes allow none, 2 for
bad input and 3 if output couldn't be written.

## How it works
There are 66,560 possible metals, each with a strength and a rate of hardening, and each is a stack
of thin layers in one SIMD lane (src/metals.stet). The lanes repeat your tests, and then search for
the overbends of the metals that matched. The example takes about a millisecond. All 360 angles on
100 pipes, with no metal ruled out, take under 4 seconds.

The model assumes that the sheet lies snug on the pipe with its legs straight, as when a block
follows it round, and that its middle keeps its length. It knows nothing of grain, or of long legs
meeting past 180°. It hasn't been compared with real sheet, so try one bend before you cut a batch.

## What's proved, and what's tested
Proved, for every input:
- In a table, a pipe is refused exactly when it would stretch the surface past the limit.
- The pipe that's picked to suggest is your smallest within the limit. If you have none, the
  diameter that's worked out is within the limit, and 0.1 mm less wouldn't be.
- Given the share of a bend that a metal keeps, its lane finds the whole degree that ends nearest to
  the wanted angle. That's never less than the wanted angle, and the lane gives up only if even a
  full turn falls short.

Only tested:
- The layers give exactly a plain solver's shares, and agree with Gardiner's springback formula and
  with the integral over a solid sheet.
- The metals that fit, and the table's angles and ranges, are exactly a plain solver's
  (src/plain.tests). The built program's angles also match a second solver (test/reference.py).
- Simulated sheets of six common metals end within 1.5° of the wanted angle, on pipes between the
  two that they were tested on.
- The tests that are named as contradictory, against a search of every group of tests.
- Reading the file, the flat lengths, the gauges and all the printed words.
