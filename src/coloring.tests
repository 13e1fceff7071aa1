import ./model { Grid, GridSize }
import ./samples { Sample, code_of }

fn counted(text: Str) -> Text { count(code_of(text)).decimal() }

test "the counts of well-known knots and links" {
  expect counted(Sample.unknot.drawn()) == "3"
  expect counted(Sample.trefoil.drawn()) == "9"
  expect counted(Sample.figure_eight.drawn()) == "3"
  expect counted(Sample.hopf.drawn()) == "3"
  expect counted(Sample.borromean.drawn()) == "3"
  expect counted(Sample.trefoil.drawn() + Sample.unknot.drawn()) == "27"
}

test "a count too large for 64 bits is exact" {
  expect counted(Sample.trefoil.drawn().repeat(25)) == "717897987691852588770249"
}

test "the count is what trying every coloring finds" (size: GridSize, seed: u64) {
  diagram = Grid.random(size, seed)
  expect counted(diagram.drawn()) == "{diagram.colorings()}"
}
