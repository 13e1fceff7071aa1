import random
import ./model { Grid }
import ./plat { Move, Plat, mirrored, turned }
import ./samples { Sample, code_of }

fn judged(first: Str, second: Str) -> Verdict {
  judge(Invariants.of(code_of(first)), Invariants.of(code_of(second)))
}

test "each invariant tells some links apart" {
  unknot = Sample.unknot.drawn()
  expect judged(unknot, Sample.trefoil.drawn()) == :different([:colorings])
  expect judged(unknot, Sample.borromean.drawn()) == :different([:loop_count])
  expect judged(unknot.repeat(3), Sample.borromean.drawn()) == :different([:colorings])
  expect judged(unknot + Sample.hopf.drawn(), Sample.borromean.drawn())
    == :different([:colorings, :windings])
}

test "the figure-eight knot can't be told from a plain loop, though they differ" {
  expect judged(Sample.unknot.drawn(), Sample.figure_eight.drawn()) == :inconclusive
}

test "loops that only lie on each other aren't told from loops that lie apart" {
  overlapping = "+---+\n|   |\n| +---+\n| | | |\n+-|-+ |\n  +---+"
  expect judged(overlapping, Sample.unknot.drawn().repeat(2)) == :inconclusive
}

test "a link isn't called different from itself with blanks in its gaps" {
  page = """
              +-+
              | |
        +-----| |-----+
        |             |
    +---|-----------------+
    |   |             |   |
    |   +-----| |-----+   |
    |         | |         |
    |         +-+         |
    +---------------------+
    """
  expect judged(page, page.replace("-| |-", "-|-|-")) == :inconclusive
}

// This needs no model of the counts, so it can try drawings with hundreds of crossings.
type LargeSize = Int where 2 <= it <= 50

test "two drawings of one link are never called different" (
  size: LargeSize,
  seed: u64,
  rows: u8,
  columns: u8,
) {
  diagram = Grid { ..Grid.random(size, seed), dashes_on_top: Set() }
  expect judged(diagram.drawn(), diagram.shifted(rows, columns).drawn()) == :inconclusive
}

test "a Reidemeister move never makes a link different" (seed: u64) {
  var rng = random.new(seed)
  start = Plat.random(edit rng)
  for move in Move.all {
    (before, after) = start.around(move, edit rng)
    expect code_of(after.drawn()).signs.size == after.steps.size
    expect judged(before.drawn(), after.drawn()) == :inconclusive
  }
}

// This shows that the test above could fail. The two crossings are the second move's, but for which
// strand is on top at one of them.
test "passing one strand through another often makes a link different" {
  var rng = random.new(1), reasons = List<Property>()
  for _ in 0..40 {
    before = Plat.random(edit rng)
    after = before.inserted(before.steps.size / 2, [:swap(1, true), :swap(1, true)])
    if judged(before.drawn(), after.drawn()) is :different(found) { reasons.extend(found) }
  }

  expect reasons.has(:colorings) and reasons.has(:windings) and not reasons.has(:loop_count)
}

// Turning a page changes the order of its loops, where each starts and which way it's followed.
test "a turned or mirrored drawing is never called different" (size: LargeSize, seed: u64) {
  var rng = random.new(seed)
  for original in [Grid.random(size, seed).drawn(), Plat.random(edit rng).drawn()] {
    var page = copy original
    for _ in 0..4 {
      page = turned(page)
      expect judged(original, page) == :inconclusive
      expect judged(original, mirrored(page)) == :inconclusive
    }
  }
}
