import sim
import tasks
import ./code { Visit }
import ./model { Grid, GridSize }
import ./samples { Sample, code_of }

fn listed(traced: Code) -> List<(Int, Int, Int)> {
  numbers(traced).map(pair => (Int(pair.first), Int(pair.second), pair.number))
}

test "the linking numbers of well-known links" {
  expect listed(Sample.trefoil.code()) == []
  expect listed(Sample.hopf.code()) == [(0, 1, -1)]
  expect listed(Sample.borromean.code()) == [(0, 1, 0), (0, 2, 0), (1, 2, 0)]
}

test "Solomon's knot winds twice" {
  solomon = ["  +-+", "  | |", "+---|-+", "| | | |", "+-|---+", "  | |", "  +-+"]
  expect listed(code_of(solomon.join("\n"))) == [(0, 1, 2)]
}

test "the linking numbers are the model's" (size: GridSize, seed: u64) {
  diagram = Grid.random(size, seed)
  expect listed(code_of(diagram.drawn())) == diagram.linking_numbers()
}

test "loops that cross just once can't be drawn, and get no number" {
  loops: List<List<Visit>> = [
    [Visit { crossing: 0, level: :over }],
    [Visit { crossing: 0, level: :under }],
  ]
  impossible = Code.of(loops, [:positive]) else panic("the test's code isn't paired")
  sim.allow_panics(1)
  expect tasks.isolated(() => numbers(impossible)) fails _
}
