# Notes

## Rules that must always hold
1. Every crossing is visited exactly twice, once over and once under.
2. Removing a twist never changes the coloring count or the Jones polynomial.
3. Two drawings of the same knot or link are never called different, whichever way their loops happen
   to be followed, and even if only one is too large for the Jones polynomial. A mirror image may be
   another knot.
4. Matching counts or polynomials are never presented as proof that two knots are the same.
5. The signs, linking numbers and coloring count are exactly those of the drawing, however large. So
   is the Jones polynomial, of any drawing that's within its limit.
6. A broken drawing, which includes one with a label or a mistyped letter, is refused with the place
   that's wrong. It's never guessed at or read as another knot, except as README.md says under
   "Limits".
7. The wording of a greeting or a signature never changes a code, a count, a polynomial or a verdict,
   except as README.md says under "Limits". It can get a mail refused, by the rules on labels and
   typos there and below.
8. Every line and column that's printed counts from the top of the file as it was given.
9. A quoted signature never hides anything outside its quote.
10. Two drawings that are quoted to different depths are never read as one link.

## Other rules
- A typo that makes another correct drawing isn't a broken drawing, and isn't refused. Typing `-`
  for the `|` on top of a crossing switches that crossing, and may give another knot. A file that's
  cut short between two loops just has fewer loops.
- Corner styles may be mixed in one drawing. So `-- |-` can be a gap or two corners, and a slip
  beside such a gap can give another link with no warning. Without its last line this Hopf link is
  read as a plain loop.

      +-----+
      | +-+ |
      | | | |
      +-- |-+
        +-+

- A page that can be read in two ways isn't refused, and means what its first reading says (see
  below). If its corners are `-` or `|`, a ring of crossings that look just like them is read as
  corners, with no warning. Corners of `+` are never in doubt.
- `+ | -` and `++` are refused, since the corner doesn't show which way it turns.
- A drawing has no arrows, so each loop is followed to the right from its top left corner. `show` and
  `jones` use those directions. `compare` ignores the signs of linking numbers, and multiplies each
  Jones polynomial by t^(-3L/2), where L is the sum of that drawing's linking numbers.
- A simple twist is a Reidemeister I move: a crossing that a loop visits twice in a row.
- The coloring count includes the three colorings that use one color.
- A drawing is too large for the Jones polynomial if it has more than 20 loops, or more than 100
  crossings left after `simplify`. `jones` then exits with 4, and its error gives both counts and
  both limits. `compare` then works out neither polynomial, and judges by the other properties.
- Within that limit a polynomial takes under ten seconds, and 20 crossings feel instant.
- `compare` says that two drawings may be mirror images just when their polynomials are the only
  difference, and one is the other with 1/t for t.
- Only the first fault in a drawing is reported. Stray characters come first, then a difference in
  quoting, then bad corners, and then loose ends and bad gaps, each in reading order. A gap takes its
  turn at the strand's end just before it. Columns count characters, from 1.
- Crossings are numbered in the order they're first met, and keep their numbers when twists are
  removed.
- A dash or a bar that touches just one dash at its side and one bar above or below could be a corner
  or the top of a crossing. The page is read with none of these as corners, then with the dashes,
  then with the bars and then with both, and the first reading that joins up is used. If none does,
  the fault is reported from the one with the fewest loose ends.
- A strand may go under another straight after a `+`, unless strands run past both sides of the `+`.
- A `>` that comes before a line's first mark counts as a blank, so a quote has to be as wide on each
  line. It's never an arrow. Blanks between the `>` don't change how many a line begins with.
- A tab isn't a blank. So a line of just a tab is words, and `--` with a tab doesn't begin a signature.
- A line of just `>` has more than blanks, so it ends a signature that began with `> > --`.
- A signature's lines count as empty, even where they come between two parts of a drawing.
- A letter is one of Unicode's letters, and a digit one of its decimal digits. A byte that isn't UTF-8
  is neither. A line such as `:-)` or `-----` isn't words, so it's refused unless it's in a signature.
- A loop's top or bottom is a whole run of dashes, with two bars: each is straight above or below an
  end, or one column outside it. Bars in a signature don't count.
- A line of just `--` is part of the drawing, and doesn't begin a signature, in three cases. A stray
  character here is any that a drawing can't have.
  - It's a loop's top or bottom, whatever else the line with the bars has. That holds even above
    `|| Topology group ||`, or straight below a drawing's last line of `|-|`.
  - A bar in the line above or below touches it, straight or at a corner, and that line has no stray
    character. The line below may have one, if the line after it has no words and isn't blank. The
    corner of a box, which is a bar that begins its line as `|-` or ends it as `-|`, doesn't count.
  - One of the next two lines has a bar with no dash beside it and nothing above it, straight or at a
    corner, and there's no stray character down to that line's end.
- A line of words straight above or below a correct drawing is refused, at its first stray character,
  in two cases. The first goes ahead of the second, and the line above ahead of the line below.
  - The drawing's corners are mixed. The last line of a signature isn't a line of words.
  - It's the drawing's own edge with a slip in it. That's when it has just one stray character, and
    one of its marks touches a bar that isn't the corner of a box.
- CR LF line ends, a byte-order mark and no-break spaces are accepted.
- Only one of the drawings that `compare` reads can be standard input.
