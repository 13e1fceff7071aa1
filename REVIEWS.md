# Reviews

## 2027-01-09, at 893772b
One bug was found, and there are five gaps for the owner to decide on.

### What was tried
- 30,000 random drawings, with every style of corner and gap, against a model written for this review:
  the code, the signs, the colorings and, up to 9 crossings, the Jones polynomial. Each was also put in
  a random mail, quoted or not. All agreed.
- 150,000 small, cramped drawings, good and broken, against the build from before mail was read. Every
  one that it accepted prints the same, and none crashes. The good ones were also given a label.
- About 10,000 tangles at or near the Jones limit, most from a search for slow ones. The slowest took
  0.3 seconds. The limits of 20 loops and 100 crossings are exact.
- By hand: the given cases, other alphabets and encodings, line ends, signatures with boxes and rules,
  a mail quoted in another, the same drawing twice, a file cut at each byte, a link, a folder, a full
  disk, the program's own output, and drawings of up to 99,999 crossings above a long attachment.

### Bug: a label on a drawing's first or last line can give another knot, with no warning
This is the Hopf link of NOTES.md, with a label that has a dash in it:

    +-----+
    | +-+ |
    | | | |
    +-- |-+
      +-+  left-handed

**The right answer** is to refuse it at line 5, column 8, with exit code 1, as happens with the label
`left handed`. README.md says "If the rest would be another knot, the letter is refused". NOTES.md says
that this link "is refused if its last line has a label", and its rule 6 rules out another knot.

**What it did:** `show` exits with 0 and prints one loop with no crossings, and `jones` prints 1.
`compare` with the same drawing without its label prints "Different: the loop counts, linking numbers
and Jones polynomials prove that neither can be deformed into the other", against rule 3.

The labels `lk = -1`, `(Hopf, lk = +1)`, `<- B` and `-- Al` do the same, and so does the page upside
down. So do the last lines `  +xx` and `  x-+ Hopf`. It was only seen beside a gap with blanks on just
one side.

### Gaps for the owner to decide on
README.md, NOTES.md or the ticket allows each of these. The first four give a wrong answer with exit
code 0.

1. **One label can hide a narrow loop.** Below drawings/trefoil.txt and an empty line, put the three
   lines `--`, `|| loop` and `--`. `show` prints 1 loop and 9 colorings, and without the label 2 and 27.
   The first `--` is taken for a signature, so whatever is below it goes too. With the label `B` the
   page is refused. Should a longer label be refused as well?
2. **Labels on several lines can hide a loop.** Below the trefoil, `+--+ a`, `|  | plain` and
   `+--+ loop` are all skipped. The Hopf link above is read as a plain loop if it ends with the lines
   `  | |  Hopf` and `  +-+  link`, or if its last line is lost.
3. **A signature can add a loop, or get a good mail refused** (question 1 in NOTES.md, which names only
   the refusal). After the trefoil, an empty line and `-- `, the signature `| |`, `+-+`, `Al` gives 2
   loops and 27 colorings, against rule 7. These signatures are refused, though the ticket expects
   boxes and rules: `|` above `| Al Smith`, `||------||` above `|| Room ||`, `-|-|-|-|-`, and `| A |`
   above `+---+`, where `| Al |` is skipped. So is any signature whose `--` is straight below the two
   loops `|-| |-|`, `| | | |`, `|-| |-|`.
4. **A ring of crossings is read as corners.** This was drawn as 2 loops with 5 crossings, and is read
   so with `+` at its corners. As it stands, the crossings at line 7, column 5 and line 9, column 3 are
   taken for corners, which gives 1 loop with 1 crossing. Should a page that can be read in two ways
   be refused?

         |-|
         | |
         | | |---|
         | | |   |
         | | | |-|
         | | | |
       |-- |---|
       |     |
       |-| --|
         | |
         |-|

5. **A huge broken drawing is refused slowly in a long mail.** Take the torus knot of test/large.sh
   with `-` for each `+`, drop the last bar of its second line, and add 100,000 lines of words below.
   The error takes 5 seconds for 9,999 crossings and 53 for 99,999, against 0.3 without the words or
   without the slip. At 1,001 crossings it's 0.6 seconds, so no drawing typed by hand would show it.
