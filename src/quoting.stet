// The > that a reply puts before each line that it quotes. Their number is the line's depth.
part of drawing

// A line of just > is more than blanks here, since it shows how deep the quote is.
fn Page.leaves_quote(self, row: Size, start: Size) -> Bool {
  is_blank = @depths[row] == 0 and @rows[row].all(mark => mark == :space)
  not is_blank and @depths[row] < @depths[start]
}

// A reply's drawing may come straight after the one that it quotes, with no words between them.
fn Page.refuse_mixed_quoting(self, depth: Size) {
  claim succeeds == every row, marks in @rows {
    @depths[row] == depth or every mark in marks { mark == :space }
  }

  for row, marks in @rows {
    column = marks.find_where(mark => mark != :space) else continue
    if @depths[row] != depth { fail BadDrawing.fault(:mixed_quoting, Point { row, column }) }
  }
}
