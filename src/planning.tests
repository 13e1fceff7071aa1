import random

// The most strands that ever run between the crossings that have had their turn and the rest.
fn widest_cut(neighbors: [[Size; 4]]) -> Int {
  found = turns(neighbors)
  expect found.sorted() == List.filled_by(neighbors.size, turn => Size(turn))

  var widest = 0
  for now in 0..found.size {
    var cut = 0
    for crossing, around in neighbors {
      if found[crossing] <= now { cut += around.count(other => found[other] > now) }
    }

    widest = max(widest, cut)
  }

  widest
}

// A weave whose strands turn back at its edges, with its crossings numbered at random.
fn weave(rows: Int, columns: Int) -> List<[Size; 4]> {
  var numbers = List.filled_by(rows * columns, number => Size(number)), rng = random.new(1)
  rng.shuffle(edit numbers)
  var neighbors = List.filled(numbers.size, [Size(0); 4])
  for at, number in numbers {
    (row, column) = (at / columns, at % columns)
    (turned_row, turned_column) = ((row ^ 1) * columns + column, row * columns + (column ^ 1))
    neighbors[number] = [
      numbers[if row > 0 { at - columns } else { turned_column }],
      numbers[if row < rows - 1 { at + columns } else { turned_column }],
      numbers[if column > 0 { at - 1 } else { turned_row }],
      numbers[if column < columns - 1 { at + 1 } else { turned_row }],
    ]
  }

  neighbors
}

// The search needn't find the best order. Row by row, the square's widest cut would be 12.
test "a weave gets a narrow cut, however it's numbered" {
  expect widest_cut(weave(4, 24)) <= 6
  expect widest_cut(weave(10, 10)) <= 14
}

test "separate pieces are done one after another" {
  expect turns([]) == []
  expect widest_cut([[0; 4], [1; 4]]) == 0
  expect widest_cut([[2; 4], [3; 4], [0; 4], [1; 4]]) == 4
}
