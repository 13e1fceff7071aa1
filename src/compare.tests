import random
import ./model { Grid }
import ./plat { Move, Plat, Step, mirrored, turned }
import ./samples { Sample, code_of }

fn compared(first: Str, second: Str) -> Comparison {
  Comparison.of(code_of(first), code_of(second))
}

fn judged(first: Str, second: Str) -> Verdict { compared(first, second).judge() }

test "each invariant tells some links apart" {
  unknot = Sample.unknot.drawn()
  expect judged(unknot, Sample.trefoil.drawn()) == :different([:colorings, :polynomials])
  expect judged(unknot, Sample.borromean.drawn()) == :different([:loop_count, :polynomials])
  expect judged(unknot.repeat(3), Sample.borromean.drawn())
    == :different([:colorings, :polynomials])
  expect judged(unknot + Sample.hopf.drawn(), Sample.borromean.drawn())
    == :different([:colorings, :windings, :polynomials])
}

test "only its polynomial tells the figure-eight knot from a plain loop" {
  expect judged(Sample.unknot.drawn(), Sample.figure_eight.drawn()) == :different([:polynomials])
}

test "a link isn't called different from itself if only one drawing is too large" {
  small = Plat { strands: 4, steps: List.filled(each(3, 4), Step.swap(1, true)) }
  there_and_back = List.filled(50, Step.swap(1, true)) + List.filled(50, Step.swap(1, false))
  large = small.inserted(0, there_and_back)
  for both in [compared(small.drawn(), large.drawn()), compared(large.drawn(), small.drawn())] {
    expect both.polynomials is none and both.judge() == :inconclusive
  }
}

test "mirror images aren't suggested if anything else differs" {
  trefoils = compared(Sample.trefoil.drawn(), Sample.mirrored_trefoil.drawn())
  expect trefoils.suggests_mirror_images()
  expect not Comparison {
    ..trefoils,
    second: Invariants.of(Sample.unknot.code()),
  }.suggests_mirror_images()
}

test "loops that only lie on each other aren't told from loops that lie apart" {
  overlapping = "+---+\n|   |\n| +---+\n| | | |\n+-|-+ |\n  +---+"
  expect judged(overlapping, Sample.unknot.drawn().repeat(2)) == :inconclusive
}

test "a link isn't called different from itself with blanks in its gaps" {
  page = """
              +-+
              | |
        +-----| |-----+
        |             |
    +---|-----------------+
    |   |             |   |
    |   +-----| |-----+   |
    |         | |         |
    |         +-+         |
    +---------------------+
    """
  expect judged(page, page.replace("-| |-", "-|-|-")) == :inconclusive
}

// This needs no model of the counts, so it can try drawings with hundreds of crossings.
type LargeSize = Int where 2 <= it <= 50

test "two drawings of one link are never called different" (
  size: LargeSize,
  seed: u64,
  rows: u8,
  columns: u8,
) {
  diagram = Grid { ..Grid.random(size, seed), dashes_on_top: Set() }
  expect judged(diagram.drawn(), diagram.shifted(rows, columns).drawn()) == :inconclusive
}

test "a Reidemeister move never makes a link different" (seed: u64) {
  var rng = random.new(seed)
  start = Plat.random(edit rng)
  for move in Move.all {
    (before, after) = start.around(move, edit rng)
    expect code_of(after.drawn()).signs.size == after.steps.size
    expect judged(before.drawn(), after.drawn()) == :inconclusive
  }
}

// This shows that the test above could fail. The two crossings are the second move's, but for which
// strand is on top at one of them.
test "passing one strand through another often makes a link different" {
  var rng = random.new(1), reasons = List<Property>()
  for _ in 0..40 {
    before = Plat.random(edit rng)
    after = before.inserted(before.steps.size / 2, [:swap(1, true), :swap(1, true)])
    if judged(before.drawn(), after.drawn()) is :different(found) { reasons.extend(found) }
  }

  expect reasons.has(:colorings) and reasons.has(:windings) and reasons.has(:polynomials)
  expect not reasons.has(:loop_count)
}

// Turning a page changes the order of its loops, where each starts and which way it's followed.
test "a turned drawing is never called different, and a mirrored one only by its polynomial" (
  size: LargeSize,
  seed: u64,
) {
  set_time_limit(120s)
  var rng = random.new(seed)
  for original in [Grid.random(size, seed).drawn(), Plat.random(edit rng).drawn()] {
    var page = copy original
    for _ in 0..4 {
      page = turned(page)
      expect judged(original, page) == :inconclusive
      reflection = compared(original, mirrored(page))
      expect reflection.first == reflection.second
      if reflection.polynomials is some((a, b)) { expect a.mirrored() == b }
      expect reflection.judge()
        == if reflection.suggests_mirror_images() {
          :different([:polynomials])
        } else {
          :inconclusive
        }
    }
  }
}
