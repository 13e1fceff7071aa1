fn over(crossing: Size) -> Visit { Visit { crossing, level: :over } }
fn under(crossing: Size) -> Visit { Visit { crossing, level: :under } }

test "a code needs each crossing once over and once under" {
  expect Code.of([[over(0), under(0)]], [:positive]) is not none
  expect Code.of([[over(0)], [under(0)]], [:positive]) is not none
  expect Code.of([[over(0)]], [:positive]) is none
  expect Code.of([[over(0), over(0)]], [:positive]) is none
  expect Code.of([[over(0), under(0), under(0)]], [:positive]) is none
  expect Code.of([[over(0), under(0)]], [:positive, :positive]) is none
  expect Code.of([[over(0), under(0), over(1), under(1)]], [:positive]) is none
}
