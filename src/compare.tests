import ./model { Grid }
import ./samples { Sample, code_of }

fn judged(first: Str, second: Str) -> Verdict {
  judge(Invariants.of(code_of(first)), Invariants.of(code_of(second)))
}

test "each invariant tells some links apart" {
  unknot = Sample.unknot.drawn()
  expect judged(unknot, Sample.trefoil.drawn()) == :different([:colorings])
  expect judged(unknot, Sample.borromean.drawn()) == :different([:loop_count])
  expect judged(unknot.repeat(3), Sample.borromean.drawn()) == :different([:colorings])
  expect judged(unknot + Sample.hopf.drawn(), Sample.borromean.drawn())
    == :different([:colorings, :windings])
}

test "the figure-eight knot can't be told from a plain loop, though they differ" {
  expect judged(Sample.unknot.drawn(), Sample.figure_eight.drawn()) == :inconclusive
}

test "loops that only lie on each other aren't told from loops that lie apart" {
  overlapping = "+---+\n|   |\n| +---+\n| | | |\n+-|-+ |\n  +---+"
  expect judged(overlapping, Sample.unknot.drawn().repeat(2)) == :inconclusive
}

// This needs no model of the counts, so it can try drawings with hundreds of crossings.
type LargeSize = Int where 2 <= it <= 50

test "two drawings of one link are never called different" (
  size: LargeSize,
  seed: u64,
  rows: u8,
  columns: u8,
) {
  diagram = Grid { ..Grid.random(size, seed), dashes_on_top: Set() }
  expect judged(diagram.drawn(), diagram.shifted(rows, columns).drawn()) == :inconclusive
}
