// Finds the drawing's lines among the words of a mail, and empties the others.
part of drawing

// The rows from the first to the last, which are both included.
data Span { first: Size, last: Size }

fn Page.find_drawing(self) -> Span? {
  // Only words and blank lines are skipped, and all of those at either end, but never a line with
  // a loop's top or bottom.
  claim every row in 0..@rows.size {
    if @must_keep(row) { result is some(span) and span.first <= row <= span.last }
  }

  claim if result is some(span) {
    span.first <= span.last < @rows.size and @must_keep(span.first) and @must_keep(span.last)
  }

  kept = List.filled_by(@rows.size, row => @must_keep(row))
  Span { first: try kept.find(true), last: try kept.find_last_where(is_kept => is_kept) }
}

// The drawing has to take in this line, though it also takes in any others between two such lines.
// A loop's top or bottom is kept even among words, so that a label beside it is refused, and the
// loop doesn't vanish.
fn Page.must_keep(self, row: Size) -> Bool {
  marks = @rows[row]
  is_line_of_strands(marks)
    or has_loop_edge(marks, @line(row - 1))
    or has_loop_edge(marks, @line(row + 1))
}

// Returns whether the line is neither blank nor words, going by its own characters alone.
fn is_line_of_strands(marks: [Mark]) -> Bool {
  claim result
    == ((every mark in marks { mark != :letter })
      and any mark in marks { mark is :dash | :bar | :plus })

  not marks.has(:letter) and marks.any(mark => mark is :dash | :bar | :plus)
}

// The other rows are emptied and not removed, so that places still count from the top of the file.
fn Page.keep_only(edit self, span: Span) {
  claim @rows.size == (old @rows).size and @depths == old @depths
  claim every row, marks in @rows {
    if span.first <= row <= span.last { marks == (old @rows)[row] } else { marks.is_empty() }
  }

  for row in 0..@rows.size {
    if row < span.first or row > span.last { @rows[row].clear() }
  }
}
