# Notes

## Rules that must always hold
1. Every crossing is visited exactly twice, once over and once under.
2. Removing a twist never changes the coloring count or the Jones polynomial.
3. Two drawings of the same knot or link are never called different, whichever way their loops happen
   to be followed, and even if only one is too large for the Jones polynomial. A mirror image may be
   another knot.
4. Matching counts or polynomials are never presented as proof that two knots are the same.
5. The signs, linking numbers and coloring count are exactly those of the drawing, however large. So
   is the Jones polynomial, of any drawing that's within its limit.
6. A broken drawing, which includes one with a label or a mistyped letter, is refused with the place
   that's wrong. It's never guessed at or read as another knot, except as README.md says under
   "Limits".
7. The wording of a greeting or a signature never changes a code, a count, a polynomial or a verdict,
   except as README.md says under "Limits". It can get a mail refused, by the rules on labels and
   typos there and below.
8. Every line and column that's printed counts from the top of the file as it was given.
9. A quoted signature never hides anything outside its quote.
10. Two drawings that are quoted to different depths are never read as one link.

## Other rules
These add to README.md, and use its terms.

### Reading a drawing
- CR LF line ends, a byte-order mark and no-break spaces are accepted.
- A dash or a bar that touches just one dash at its side and one bar above or below could be a corner
  or the top of a crossing. The page is read with none of these as corners, then with the dashes,
  then with the bars and then with both. The first reading that joins up is used, even if a later one
  would too. If none does, the fault is reported from the one with the fewest loose ends.
- A strand may go under another straight after a `+`, unless strands run past both sides of the `+`.
- Only the first fault in a drawing is reported. Stray characters come first, then a difference in
  quoting, then bad corners, and then loose ends and bad gaps, each in reading order. A gap takes its
  turn at the strand's end just before it. Columns count characters, from 1.

### Words and quoting
- A letter is one of Unicode's letters, and a digit one of its decimal digits. A byte that isn't UTF-8
  is neither. A line such as `:-)` or `-----` isn't words, so it's refused unless it's in a signature.
- A tab isn't a blank. So a line of just a tab is words, and `--` with a tab doesn't begin a signature.
- A `>` with only blanks and other `>` before it counts as a blank, so a quote has to be as wide on
  each line. It's never an arrow. Blanks between the `>` don't change how many a line begins with.

### Signatures
- A signature's lines count as empty, even where they come between two parts of a drawing. So their
  bars don't make a loop's top or bottom, or a strand of a later `--`.
- A line of just `>` has more than blanks, so it ends a signature that began with `> > --`.
- A line of just `--` is part of the drawing, and doesn't begin a signature, in three cases.
  - It's a loop's top or bottom, whatever else the line with the bars has. That holds even above
    `|| Topology group ||`, or straight below a drawing's last line of `|-|`.
  - A bar in the line above or below touches it, straight or diagonally, and that line has no stray
    character. The line below may have one, if the line after it has no words and isn't blank. The
    corner of a box, which is a bar that begins its line as `|-` or ends it as `-|`, doesn't count.
  - One of the next two lines has a bar with no dash beside it and nothing above it, straight or
    diagonally, and there's no stray character down to that line's end.

### Labels and typos
- A loop's top or bottom is a whole run of dashes, with two different bars. Each is straight above or
  below an end, or one column outside it.
- Words straight above or below a drawing are only judged once the drawing has joined up, and are
  refused at their first stray character. Mixed corners go ahead of a line with just one stray
  character, and the line above goes ahead of the line below. The bar that such a line touches can't
  be the corner of a box.

### Commands
- The error for a drawing that's too large for `jones` gives both counts and both limits. If either
  drawing is too large, `compare` works out neither polynomial.
- Within the limit a polynomial takes under ten seconds, and 20 crossings feel instant.
- Only one of the drawings that `compare` reads can be standard input.
