# Notes

## Open questions
- SPEC.md doesn't say how a strand turns, or how wide a gap may be. README.md gives the format that
  was chosen. A drawing that doesn't fit it is refused, and never guessed at.
- A typo that makes another correct drawing isn't a broken drawing, and can't be refused. Typing `-`
  for the `|` on top of a crossing switches that crossing, and may give another knot. A file that's
  cut short between two loops just has fewer loops.
- Should a drawing have to keep to one style of corner? Styles may be mixed today, so `-- |-` can be
  a gap or two corners, and a slip beside such a gap can give another link with no warning. Without
  its last line this Hopf link is read as a plain loop, and one dropped space can do as much. One
  style would refuse these, but also a good drawing with one `+` left out.

      +-----+
      | +-+ |
      | | | |
      +-- |-+
        +-+

- Should a page that can be read in two ways be refused? If its corners are `-` or `|`, a ring of
  crossings that look just like them is read as corners, with no warning. Refusing it would also
  refuse real corners that face each other across a strand. Corners of `+` are never in doubt.
- Should a gap be allowed to begin with a blank right at a corner, as in `+ | -`, and a `+` to join
  the next `+` directly? Both are refused, since the corner doesn't show which way it turns. The
  first is easy to type when strands are only two lines apart.
- A drawing has no arrows, yet the sign of a crossing between two loops depends on their directions.
  Each loop is followed to the right from its top left corner, and a comparison ignores the signs of
  linking numbers.
- "Simple twists" is taken to mean Reidemeister I moves: a crossing that a loop visits twice in a
  row.
- The coloring count includes the three colorings that use one color, so a plain loop has 3 and a
  trefoil has 9.

## Rules that must always hold
1. Every crossing is visited exactly twice, once over and once under.
2. Removing a twist never changes the coloring count.
3. Two drawings of the same knot are never called different.
4. Matching counts are never presented as proof that two knots are the same.
5. The signs, linking numbers and coloring count are exactly those of the drawing, however large.
6. A broken drawing is refused, with the place that's wrong, and never read as some other knot.

## Other rules
- Only the first fault in a drawing is reported. Stray characters come first, then bad corners, and
  then loose ends and bad gaps, each in reading order. A gap takes its turn at the strand's end just
  before it. Columns count characters, from 1.
- Crossings are numbered in the order they're first met, and keep their numbers when twists are
  removed.
- A dash or a bar that touches just one dash at its side and one bar above or below could be a corner
  or the top of a crossing. The page is read with none of these as corners, then with the dashes,
  then with the bars and then with both, and the first reading that joins up is used. If none does,
  the fault is reported from the one with the fewest loose ends.
- A strand may go under another straight after a `+`, unless strands run past both sides of the `+`.
- A `>` that comes before a line's first mark counts as a blank, so a quote has to be as wide on each
  line. It's never an arrow.
- CR LF line ends, a byte-order mark and no-break spaces are accepted.
- Only one of the drawings that `compare` reads can be standard input.
