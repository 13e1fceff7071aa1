#!/bin/sh
# Runs drawings far larger than anyone would type through the built program, $PROGRAM.
set -eu

expect_line() {
  grep -qxF -- "$1" out || { echo "expected the line '$1', but got: $(tail -n 3 out)"; exit 1; }
}

# Reads lines of the form LEFT,MIDDLE,RIGHT, and prints each with its middle $1 times.
widen() {
  awk -F, -v n="$1" '{ printf "%s", $1; for (i = 0; i < n; i++) printf "%s", $2; print $3 }'
}

# Two strands that cross 99,999 times, with their ends joined up. The result is a plain loop, in
# which each twist hides the next until it's removed.
widen 99999 > twisted <<'END'
+,---+ +-,+
|,   | | ,|
|, +-|-+ ,|
|, | |   ,|
+,-+ +---,+
END
"$PROGRAM" simplify twisted > out
expect_line 'Twists removed: 99999'
expect_line '  loop 1: no crossings'
expect_line 'Three-colorings: 3'
"$PROGRAM" jones twisted > out
expect_line 'Jones polynomial: 1'

# The same strands, joined the other way. This torus knot has 9 colorings, as 3 divides 99,999.
cat > two_strands <<'END'
+--,-------,--+
|  ,       ,  |
+--,---+ +-,--+
   ,   | | ,
   , +-|-+ ,
   , | |   ,
+--,-+ +---,--+
|  ,       ,  |
+--,-------,--+
END
widen 99999 < two_strands > torus
"$PROGRAM" show torus > out
expect_line 'Loops: 1'
expect_line 'Crossings: 99999'
expect_line 'Three-colorings: 9'
"$PROGRAM" compare twisted torus > out
expect_line 'Three-colorings: 3 versus 9'
expect_line 'Jones polynomial: not worked out, as a drawing is too large'
code=0
"$PROGRAM" jones torus > out 2> err || code=$?
test "$code" = 4
test ! -s out
grep -qF 'too large for the Jones polynomial: it has 1 loop and 99999 crossings' err

# The same knot in a mail, with 100,000 lines each of quoted words and of signature.
{
  awk 'BEGIN { for (i = 0; i < 100000; i++) print "> A left-handed knot, sent at 10:15 +0100" }'
  cat torus
  awk 'BEGIN { print "Best wishes"; for (i = 0; i < 50000; i++) print "-- \n+-- Room 12 --+" }'
} > mail
"$PROGRAM" show mail > out
expect_line '  loop 1: starts at line 100001, column 1'
expect_line 'Crossings: 99999'
expect_line 'Three-colorings: 9'

# The same knot in a reply, below 100,000 quoted signatures and a line of a million hyphens.
{
  awk 'BEGIN { for (i = 0; i < 100000; i++) print "> > -- \n> > +-- Room 12 --+\n> [...]" }'
  echo ',a-,' | widen 1000000
  cat torus
} > reply
"$PROGRAM" show reply > out
expect_line '  loop 1: starts at line 300002, column 1'
expect_line 'Crossings: 99999'

# Each of these 200,000 lines of just -- is part of a loop.
awk 'BEGIN { for (i = 0; i < 100000; i++) print " --\n|  |\n --"; print "--\nAl\n====" }' > narrow
"$PROGRAM" show narrow > out
expect_line 'Loops: 100000'

# With one more crossing the strands are two loops, which wind around each other 50,000 times.
# They're followed in opposite directions, so each crossing is negative.
widen 100000 < two_strands > wound
"$PROGRAM" show wound > out
expect_line '  loops 1 and 2: -50000'
expect_line 'Three-colorings: 3'

# 100,000 separate loops have 3^100000 colorings, which is a number of 47,713 digits.
widen 100000 > apart <<'END'
,+-+ ,
,| | ,
,+-+ ,
END
"$PROGRAM" show apart > out
expect_line 'Loops: 100000'
grep -q '^Three-colorings: 1334971414230401[0-9]*5522000001$' out
test "$(tail -n 1 out | tr -cd 0-9 | wc -c)" -eq 47713

# The (11, 10) torus knot as a closed braid, which is the slowest kind of tangle that we know within
# the Jones polynomial's limit. Ten times, the top strand of eleven passes over all the others.
awk 'function across(y, left, right,  x) {
  for (x = 2 * left; x < 2 * right; x++) page[2 * y, x] = "-"
}
function down(x, top, bottom,  y) {
  for (y = 2 * top; y < 2 * bottom; y++) page[y, 2 * x] = "|"
  page[2 * top, 2 * x] = page[2 * bottom, 2 * x] = "+"
}
BEGIN {
  for (i = 0; i < 21; i++) across(11 + i, i < 11 ? 10 - i : i, 11 + i)
  for (i = 0; i < 11; i++) across(10 - i, 10 - i, 21 + i)
  for (i = 0; i < 10; i++) down(11 + i, 11 + i, 22 + i)
  for (i = 0; i < 11; i++) { down(10 - i, 10 - i, 11 + i); down(21 + i, 10 - i, 21 + i) }
  for (y = 0; y < 63; y++) {
    for (x = 0; x < 63; x++) printf "%s", ((y, x) in page) ? page[y, x] : " "
    print ""
  }
}' > dense
"$PROGRAM" simplify dense > out
expect_line 'Crossings left: 100'
started=$(date +%s)
"$PROGRAM" jones dense > out
test $(($(date +%s) - started)) -lt 10

# By Jones's formula for torus knots, this is t^45 (1 - t^11 - t^12 + t^21) / (1 - t^2).
expect_line 'Jones polynomial: t^45 + t^47 + t^49 + t^51 + t^53 + t^55 - t^56 - t^58 - t^60 - t^62 - t^64'
