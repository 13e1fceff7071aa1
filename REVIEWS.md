# Reviews

## 2027-01-09, at 893772b
One bug was found, and there are five gaps for the owner to decide on.

### What was tried
- 30,000 random drawings, with every style of corner and gap, against a model written for this review:
  the code, the signs, the colorings and, up to 9 crossings, the Jones polynomial. Each was also put in
  a random mail, quoted or not. All agreed.
- 150,000 small, cramped drawings, good and broken, against the build from before mail was read. Every
  one that it accepted prints the same, and none crashes. The good ones were also given a label.
- About 10,000 tangles at or near the Jones limit, most from a search for slow ones. The slowest took
  0.3 seconds. The limits of 20 loops and 100 crossings are exact.
- By hand: the given cases, other alphabets and encodings, line ends, signatures with boxes and rules,
  a mail quoted in another, the same drawing twice, a file cut at each byte, a link, a folder, a full
  disk, the program's own output, and drawings of up to 99,999 crossings above a long attachment.

### Bug: a label on a drawing's first or last line can give another knot, with no warning
This is the Hopf link of NOTES.md, with a label that has a dash in it:

    +-----+
    | +-+ |
    | | | |
    +-- |-+
      +-+  left-handed

**The right answer** is to refuse it at line 5, column 8, with exit code 1, as happens with the label
`left handed`. README.md says "If the rest would be another knot, the letter is refused". NOTES.md says
that this link "is refused if its last line has a label", and its rule 6 rules out another knot.

**What it did:** `show` exits with 0 and prints one loop with no crossings, and `jones` prints 1.
`compare` with the same drawing without its label prints "Different: the loop counts, linking numbers
and Jones polynomials prove that neither can be deformed into the other", against rule 3.

The labels `lk = -1`, `(Hopf, lk = +1)`, `<- B` and `-- Al` do the same, and so does the page upside
down. So do the last lines `  +xx` and `  x-+ Hopf`. It was only seen beside a gap with blanks on just
one side.

### Gaps for the owner to decide on
README.md, NOTES.md or the ticket allows each of these. The first four give a wrong answer with exit
code 0.

1. **One label can hide a narrow loop.** Below drawings/trefoil.txt and an empty line, put the three
   lines `--`, `|| loop` and `--`. `show` prints 1 loop and 9 colorings, and without the label 2 and 27.
   The first `--` is taken for a signature, so whatever is below it goes too. With the label `B` the
   page is refused. Should a longer label be refused as well?
2. **Labels on several lines can hide a loop.** Below the trefoil, `+--+ a`, `|  | plain` and
   `+--+ loop` are all skipped. The Hopf link above is read as a plain loop if it ends with the lines
   `  | |  Hopf` and `  +-+  link`, or if its last line is lost.
3. **A signature can add a loop, or get a good mail refused** (question 1 in NOTES.md, which names only
   the refusal). After the trefoil, an empty line and `-- `, the signature `| |`, `+-+`, `Al` gives 2
   loops and 27 colorings, against rule 7. These signatures are refused, though the ticket expects
   boxes and rules: `|` above `| Al Smith`, `||------||` above `|| Room ||`, `-|-|-|-|-`, and `| A |`
   above `+---+`, where `| Al |` is skipped. So is any signature whose `--` is straight below the two
   loops `|-| |-|`, `| | | |`, `|-| |-|`.
4. **A ring of crossings is read as corners.** This was drawn as 2 loops with 5 crossings, and is read
   so with `+` at its corners. As it stands, the crossings at line 7, column 5 and line 9, column 3 are
   taken for corners, which gives 1 loop with 1 crossing. Should a page that can be read in two ways
   be refused?

         |-|
         | |
         | | |---|
         | | |   |
         | | | |-|
         | | | |
       |-- |---|
       |     |
       |-| --|
         | |
         |-|

5. **A huge broken drawing is refused slowly in a long mail.** Take the torus knot of test/large.sh
   with `-` for each `+`, drop the last bar of its second line, and add 100,000 lines of words below.
   The error takes 5 seconds for 9,999 crossings and 53 for 99,999, against 0.3 without the words or
   without the slip. At 1,001 crossings it's 0.6 seconds, so no drawing typed by hand would show it.

## 2027-01-09, a second review, at 5d7cc79
One more bug was found, and four more gaps. The first review's bug is still there. The new one does
the same harm, but it takes just one letter, and no dash in a label.

### What was tried
- 143,000 cramped drawings, with strands side by side and with corner styles mixed, against a model of
  the code written for this review. None was misread. None was refused whose corners were all `+` or
  blank. Of the rest, 2,300 were refused. Those that I looked at have a crossing that looks like a
  corner, as README.md warns, or are like gap 9.
- Every single typo in 5,900 small drawings, and two million letters and labels near the edges of
  36,000 more. With `+` corners and no blanks at a gap's ends, no typo did more than switch a crossing.
- Whole mails from a mail library: 8-bit, quoted-printable and base64, with HTML and with attachments.
  Replies above and below a quote. 92,000 drawings that were rewrapped, respaced or shifted.
- 19,000 dense tangles with chains of small rings hung on them, to mislead the order of smoothing. The
  slowest polynomial took 0.2 seconds.
- Regular weaves, chain mail and key rings of up to 100,000 crossings (18 seconds at most), 2,000 nested
  loops, a million separate ones, and an attachment of 110 MB.
- Odd file names, named pipes, input that comes slowly, and closed input and output. All were right.

### Bug: one mistyped letter can give another knot, with no warning
These are two Hopf links, each with one typo. The first has `x` for a `-`, and the second `l` for a `|`.

      +x+          +------+
    +-----+        | +--+ |
    |     |        | |  | |
    +-- |-+        +--  |-+
      | |            |  l
      +-+             --

**The right answer** is to refuse each with exit code 1: the first at line 1, column 4, and the second
at line 5, column 6. NOTES.md's rule 6 rules out another knot. README.md says of a first or last line
"If the rest would be another knot, the letter is refused", and that "a `--` with a loop's bars next to
it" is part of the drawing. Its warning under "Only tested" is about "a label or several typos", and it
says there that one letter never gave another knot. The second is refused if it has `!` for the `l`, or
if its last line is `  +--+`.

**What it did:** for each, `show` exits with 0 and prints one loop with no crossings, and `jones` prints
1. `compare` with the same drawing without its typo prints "Different: the loop counts, linking numbers
and Jones polynomials prove that neither can be deformed into the other".

The first does the same with `x +-+`, `  +-+  A` or `  +-+  Hopf link` as its first line, though all
its corners are `+`. So does this pair of loops, with `x` for the dash in its first line:

       -
     -| |-
    | | | |
     -|-|-
       -

It's rare: about 60 of the two million. Each that I looked at had a crossing with a blank on just one
side. That blank may be between two strands that one gap passes under, as in `-| |-`, where the gap's
two ends are alike. The first review's bug shows there too, with `+-| |-+` as its fourth line.

### More gaps for the owner to decide on
The ticket, README.md or NOTES.md allows each of these. Gaps 6 and 7 give a wrong answer with exit code 0.

6. **A quoted signature hides the reply below it.** Quote drawings/trefoil.txt with `> `, and then add
   `> -- `, `> Al`, `No, I meant this one:` and drawings/mirrored-trefoil.txt. `jones` prints
   `t + t^3 - t^4`, which is the old drawing's polynomial. Without the two lines of signature, the mail is
   refused for having two drawings. If the quote has no drawing, the error is "there's no drawing". Should
   a quoted signature end where its quote does?
7. **A reply's drawing is joined to the one that it quotes,** if no words come between them. The quoted
   trefoil, an empty line and its mirror image are read as one link of two loops. Should a drawing that's
   quoted only in part be refused?
8. **Many ordinary saved mails are refused,** with an error that doesn't say what to do. Each of these has
   one good trefoil:
   - a mail with Outlook's or a mailing list's rule of `____`, or with `> [...]`, outside the signature
   - a quoted-printable mail with a box in its signature, since its `-- ` is saved as `--=20`
   - a mail with an HTML copy of the drawing in `<pre>`, and no signature
   - a `format=flowed` mail, where each line that begins with a blank is saved with one more. The trefoil
     gets "the strand stops here". Just one of 11,500 drawings became another link in this way.
   - a base64 mail, which gets "there's no drawing"

   Should mails be decoded, or should README.md say to save them as plain text?
9. **Corners of two styles can't be diagonal neighbors.** Put README.md's second plain loop straight above
   its fourth. The error is "line 2, column 1: the strand stops here", though that strand is whole. With
   an empty line between them there are 2 loops. NOTES.md says that styles may be mixed. Does "may touch
   nothing else" in README.md include the diagonals?
