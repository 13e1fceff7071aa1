// The > that a reply puts before each line that it quotes. Their number is the line's depth.
part of drawing

// The > and the blanks that a line begins with, in any order. Its width counts characters.
data Margin { depth: Size, width: Size }

// Returns a line's margin, and the rest of the line.
fn split_margin(line: Str) -> (Margin, Str) {
  var depth: Size = 0, width: Size = 0
  for (at, character) in unicode.char_indices(line) {
    if character == '>' {
      depth += 1
    } else if Mark.of(character) != :space {
      return (Margin { depth, width }, line[at..])
    }

    width += 1
  }

  (Margin { depth, width }, "")
}

// A line of just > is more than blanks here, since it shows how deep the quote is.
fn Page.leaves_quote(self, row: Size, start: Size) -> Bool {
  is_blank = @depths[row] == 0 and @rows[row].all(mark => mark == :space)
  not is_blank and @depths[row] < @depths[start]
}

// A reply's drawing may come straight after the one that it quotes, with no words between them.
fn Page.refuse_mixed_quoting(self, depth: Size) {
  claim succeeds == every row, marks in @rows {
    @depths[row] == depth or every mark in marks { mark == :space }
  }

  for row, marks in @rows {
    column = marks.find_where(mark => mark != :space) else continue
    if @depths[row] != depth { fail BadDrawing.fault(:mixed_quoting, Point { row, column }) }
  }
}
