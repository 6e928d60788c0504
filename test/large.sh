#!/bin/sh
# large.sh [PIPES TESTS BENDS CURVES] runs $PROGRAM on more than any workshop has.
set -eu
pipes=${1:-10}
tests=${2:-1000}
bends=${3:-100000}
curves=${4:-100}

# Every angle on each pipe, with a tolerance so wide that all the metals stay in the search.
{
  printf 'thickness 1\nstretch 100%%\ntolerance 360\ntest 20 90 85\n'
  seq -f 'pipes %g' 1 "$pipes"
  seq -f 'angles %g' 1 360
} > wide.txt
"$PROGRAM" wide.txt --gauges gauges.html > out
grep -q '66,560 possible metals' out
[ "$(grep -c 'mm pipe: stretches' out)" = "$pipes" ]
[ "$(grep -c '^ *[0-9]*° ' out)" = "$(grep -c "class='bent'" gauges.html)" ]

# One stray among many tests.
{
  printf 'thickness 1\nstretch 10%%\npipes 20\ntest 20 90 70\n'
  seq 2 "$tests" | sed 's/.*/test 20 90 85/'
} > many.txt
code=0
"$PROGRAM" many.txt > out 2> err || code=$?
[ "$code" = 1 ]
grep -q 'repeat or remove line 4\.' out

# One part with many bends between the longest legs, and as many parts again that are refused.
{
  printf 'thickness 1\nstretch 10%%\npipes 20\ntest 20 90 85\npart long 100000'
  seq "$bends" | sed 's/.*/ 90 100000/' | tr -d '\n'
  echo
  seq "$bends" | sed 's/.*/part p& 1 90 50/'
} > parts.txt
code=0
"$PROGRAM" parts.txt > out 2> err || code=$?
[ "$code" = 1 ]
[ "$(grep -c '^  Bend [0-9]*: mark' out)" = "$bends" ]
[ "$(grep -c '^Part p[0-9]*: REFUSED' out)" = "$bends" ]
grep -q ", p$bends\$" err

# Many curves and the largest radius, with all the metals in each search.
{
  printf 'thickness 1\nstretch 100%%\ntolerance 360\npipes 20\ntest 20 90 85\n'
  seq -f 'curve %g 1' 1 "$curves"
  echo 'curve 100000 360'
} > curves.txt
"$PROGRAM" curves.txt > out
[ "$(grep -c '^Curve of 1° .* mm pipe, bend to' out)" = "$curves" ]
grep -q '^Curve of 360° at 100000 mm radius: REFUSED, as the sheet is likely too springy$' out

# As many curves that are too tight for the stretch limit.
{
  printf 'thickness 1\nstretch 5%%\ntolerance 360\npipes 20\ntest 20 90 85\n'
  seq "$curves" | sed 's/.*/curve 2 90/'
} > tight.txt
"$PROGRAM" tight.txt > out
[ "$(grep -c 'The smallest pipe within the limit is 19 mm, and leaves' out)" = "$curves" ]
