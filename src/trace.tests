import ./drawing
import ./samples { Sample, code_of, written }

test "the codes of well-known knots" {
  expect written(Sample.unknot.code()) == ""
  expect written(Sample.trefoil.code()) == "O1+ U2+ O3+ U1+ O2+ U3+"
  expect written(Sample.hopf.code()) == "U1- O2- / O1- U2-"
  expect written(Sample.figure_eight.code()) == "O1- U2+ O3+ U1- O4- U3+ O2+ U4-"
}

test "a crossing is positive if the lower strand runs from right to left" {
  // The lower strand is heading south and the upper one west, and then the other way around.
  expect written(code_of("+-+\n| |\n+---+\n  | |\n  +-+")) == "U1+ O1+"
  expect written(code_of("+-+\n| |\n+-|-+\n  | |\n  +-+")) == "O1- U1-"
}

test "loops and crossings keep their places" {
  tracing = follow_loops(drawing.read(Sample.hopf.drawn()))
  expect tracing.starts == [Point { row: 0, column: 0 }, Point { row: 2, column: 4 }]
  expect tracing.crossings == [Point { row: 2, column: 8 }, Point { row: 4, column: 4 }]
}

test "a loop inside another is found" {
  expect code_of("+---+\n|+-+|\n|| ||\n|+-+|\n+---+").loops.size == 2
}
