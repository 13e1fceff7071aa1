# Notes

## Open questions
- SPEC.md doesn't say how a strand turns, or how wide a gap may be. README.md gives the format that
  was chosen. A drawing that doesn't fit it is refused, and never guessed at.
- A drawing has no arrows, yet the sign of a crossing between two loops depends on their directions.
  Each loop is followed to the right from its top left corner, and a comparison ignores the signs of
  linking numbers.
- "Simple twists" is taken to mean Reidemeister I moves: a crossing that a loop visits twice in a
  row.
- The coloring count includes the three colorings that use one color, so a plain loop has 3 and a
  trefoil has 9.

## Rules that must always hold
1. Every crossing is visited exactly twice, once over and once under.
2. Removing a twist never changes the coloring count.
3. Two drawings of the same knot are never called different.
4. Matching counts are never presented as proof that two knots are the same.
5. The signs, linking numbers and coloring count are exactly those of the drawing, however large.
6. A broken drawing is refused, with the place that's wrong, and never read as some other knot.
