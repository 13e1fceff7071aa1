#!/bin/sh
# Runs drawings far larger than anyone would type through the built program, $PROGRAM.
set -eu

expect_line() {
  grep -qxF -- "$1" out || { echo "expected the line '$1', but got: $(tail -n 3 out)"; exit 1; }
}

# Reads lines of the form LEFT,MIDDLE,RIGHT, and prints each with its middle $1 times.
widen() {
  awk -F, -v n="$1" '{ printf "%s", $1; for (i = 0; i < n; i++) printf "%s", $2; print $3 }'
}

# Two strands that cross 99,999 times, with their ends joined up. The result is a plain loop, in
# which each twist hides the next until it's removed.
widen 99999 > twisted <<'END'
+,---+ +-,+
|,   | | ,|
|, +-|-+ ,|
|, | |   ,|
+,-+ +---,+
END
"$PROGRAM" simplify twisted > out
expect_line 'Twists removed: 99999'
expect_line '  loop 1: no crossings'
expect_line 'Three-colorings: 3'

# The same strands, joined the other way. This torus knot has 9 colorings, as 3 divides 99,999.
cat > two_strands <<'END'
+--,-------,--+
|  ,       ,  |
+--,---+ +-,--+
   ,   | | ,
   , +-|-+ ,
   , | |   ,
+--,-+ +---,--+
|  ,       ,  |
+--,-------,--+
END
widen 99999 < two_strands > torus
"$PROGRAM" show torus > out
expect_line 'Loops: 1'
expect_line 'Crossings: 99999'
expect_line 'Three-colorings: 9'
"$PROGRAM" compare twisted torus > out
expect_line 'Three-colorings: 3 versus 9'

# With one more crossing they're two loops, which wind around each other 50,000 times. They're
# followed in opposite directions, so each crossing is negative.
widen 100000 < two_strands > wound
"$PROGRAM" show wound > out
expect_line '  loops 1 and 2: -50000'
expect_line 'Three-colorings: 3'

# 100,000 separate loops have 3^100000 colorings, which is a number of 47,713 digits.
widen 100000 > apart <<'END'
,+-+ ,
,| | ,
,+-+ ,
END
"$PROGRAM" show apart > out
expect_line 'Loops: 100000'
grep -q '^Three-colorings: 1334971414230401[0-9]*5522000001$' out
test "$(tail -n 1 out | tr -cd 0-9 | wc -c)" -eq 47713
