import ./coloring
import ./linking
import ./model { Grid, GridSize }
import ./samples { code_of, written }

fn over(crossing: Size) -> Visit { Visit { crossing, level: :over } }
fn under(crossing: Size) -> Visit { Visit { crossing, level: :under } }

test "a code needs each crossing once over and once under" {
  expect Code.of([[over(0), under(0)]], [:positive]) is not none
  expect Code.of([[over(0)], [under(0)]], [:positive]) is not none
  expect Code.of([[over(0)]], [:positive]) is none
  expect Code.of([[over(0), over(0)]], [:positive]) is none
  expect Code.of([[over(0), under(0), under(0)]], [:positive]) is none
  expect Code.of([[over(0), under(0)]], [:positive, :positive]) is none
  expect Code.of([[over(0), under(0), over(1), under(1)]], [:positive]) is none
}

fn untwisted(take loops: List<List<Visit>>) -> Text {
  signs = List.filled(loops.sum(visits => visits.size) / 2, Sign.positive)
  var made = Code.of(loops, signs) else panic("the test's code isn't paired")
  made.remove_twists()
  written(made)
}

test "a twist inside a twist is removed" {
  expect untwisted([[over(0), under(1), over(1), under(0)]]) == ""
}

test "a twist that the loop starts in is removed" {
  expect untwisted([[over(0), under(1), over(2), under(3), over(1), under(0)], [under(2), over(3)]])
    == "O3+ U4+ / U3+ O4+"
}

test "a crossing that ends one loop and starts the next isn't a twist" {
  expect untwisted([[over(0), under(1)], [over(1), under(0)]]) == "O1+ U2+ / O2+ U1+"
}

test "a figure-eight with a curl keeps its own crossings, though a plain loop has its count" {
  eight = [over(0), under(1), over(2), under(0), over(3), under(2), over(1), under(3)]
  at = each(0..=8)
  expect untwisted([eight[..at] + [under(4), over(4)] + eight[at..]])
    == "O1+ U2+ O3+ U1+ O4+ U3+ O2+ U4+"
}

// Removes one twist at a time, and starts again after each.
fn slowly_untwisted(visits: [Visit]) -> List<Visit> {
  for at, visit in visits {
    if visits.size > 1 and visit.crossing == visits[(at + 1) % visits.size].crossing {
      return slowly_untwisted(visits.filter(other => other.crossing != visit.crossing))
    }
  }

  copy visits
}

test "only twists go, and the counts stay as they were" (size: GridSize, seed: u64) {
  before = code_of(Grid.random(size, seed).drawn())
  var after = copy before
  after.remove_twists()
  expect after.loops == before.loops.map(visits => slowly_untwisted(visits))
  expect after.crossings_left() == before.signs.size - after.removed_crossings().size
  expect coloring.count(after) == coloring.count(before)
  expect linking.numbers(after) == linking.numbers(before)
}
