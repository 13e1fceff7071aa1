// Signs that a strand runs from one line into the next. They tell a drawing's own lines from words
// and signatures, before anything is known about its corners.
part of drawing

// Looks for a loop's top or bottom. That's a run of dashes with a bar at each end in the next line,
// straight or diagonally. One bar can't serve both ends of a lone dash.
fn has_loop_edge(marks: [Mark], next_line: [Mark]) -> Bool {
  var start = 0
  for end, mark in marks {
    if mark != :dash {
      start = end + 1
    } else if marks.get(end + 1) != :dash {
      left = [start - 1, start].first_where(column => next_line.get(column) == :bar) else continue
      if [end, end + 1].any(right => right > left and next_line.get(right) == :bar) { return true }
    }
  }

  false
}

// Returns whether a dash, bar or plus touches an inner bar of the next line, straight or
// diagonally.
fn touches_inner_bar(marks: [Mark], next_line: [Mark]) -> Bool {
  for column, mark in marks {
    if mark is :dash | :bar | :plus and has_inner_bar(next_line, column - 1, column + 1) {
      return true
    }
  }

  false
}

// Looks between two columns, which are both included, for a bar that a strand could run into. One
// that begins its line as |- or ends it as -| can only be a corner, as in a signature's box.
fn has_inner_bar(marks: [Mark], from: Int, to: Int) -> Bool {
  for column in from..=to {
    if column < 0 or marks.get(column) != :bar { continue }

    (before, after) = (marks[..column], marks[column + 1..])
    opens_box = after.first() == :dash and before.all(mark => mark == :space)
    closes_box = before.last() == :dash and after.all(mark => mark == :space)
    if not opens_box and not closes_box { return true }
  }

  false
}
