Sheet 0.9 mm thick, with a stretch limit of 12%
Fitted to 3 test bends read to within 1°, which leaves 2,000 possible metals

6 mm pipe: REFUSED, as it would stretch the surface 13.1%
  Use the 21.3 mm pipe instead.

21.3 mm pipe: stretches the surface 4.1%, and leaves an inside radius of 11.2 mm
  want  bend to  could be  flat length    deduct
   45°      47°       47°       9.1 mm    0.9 mm
   90°      94°    94-95°      18.2 mm    5.9 mm
  135°     141°  140-142°      27.4 mm   -3.2 mm
  180°     188°  187-190°      36.5 mm  -12.4 mm

60.3 mm pipe: stretches the surface 1.5%, and leaves an inside radius of 33.4 mm
  want  bend to  could be  flat length    deduct
   45°      50°    49-50°      26.6 mm    1.8 mm
   90°      99°   98-101°      53.1 mm   15.4 mm
  135°     149°  148-151°      79.7 mm  -11.1 mm
  180°     199°  197-201°     106.3 mm  -37.7 mm

Angles are turned from flat. Hold the sheet snug on the pipe at "bend to", and let go.
"could be" covers every metal that fits the tests. "flat length" is the sheet in the curve.
For a blank, add up the legs' outside lengths and subtract "deduct", so a negative one adds.
Measure legs to where their outer faces would meet, or past 90°, to the outside of the curve.
