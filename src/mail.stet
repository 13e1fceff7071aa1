// Finds the drawing among the words of a mail.
part of drawing

// The rows from the first to the last, which are both included.
data Span { first: Size, last: Size }

fn Page.find_drawing(self) -> Span? {
  first = try @rows.find_where(marks => is_drawn(marks))
  last = try @rows.find_last_where(marks => is_drawn(marks))
  Span { first, last }
}

// Returns whether the line has something on it, but no words.
fn is_drawn(marks: [Mark]) -> Bool { not marks.has(:letter) and marks.any(mark => mark != :space) }

// The other rows are emptied and not removed, so that places still count from the top of the file.
fn Page.keep_only(edit self, span: Span) {
  for row in 0..@rows.size {
    if row < span.first or row > span.last { @rows[row].clear() }
  }
}
