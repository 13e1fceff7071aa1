// Finds a mail's signatures, which each begin at a line of just --, and empties their lines.
part of drawing

fn Page.clear_signatures(edit self) {
  claim @rows.size == (old @rows).size and @depths == old @depths
  claim every row, marks in @rows {
    if (old self).signatures()[row] is none { marks == (old @rows)[row] } else { marks.is_empty() }
  }

  starts = @signatures()
  for row, start in starts {
    if start is not none { @rows[row].clear() }
  }
}

// For each row that's in a signature, this gives the row of that signature's --.
fn Page.signatures(self) -> List<Size?> {
  claim result.size == @rows.size

  // A signature goes on until a line leaves its quote. Any other line begins one just if it's a
  // lone -- that can't be a strand, going by the lines that aren't in a signature already.
  claim every row, found in result {
    above = if row > 0 { result[row - 1] } else { none }
    if above is some(start) and not @leaves_quote(row, start) {
      found == above
    } else {
      line_above = if above is none { @line(row - 1) } else { [] }
      found == if @begins_signature(row, line_above) { some(row) } else { none }
    }
  }

  claim every row, found in result {
    if found is some(start) { @is_in_quote(start, row) }
  }

  var starts = List<Size?>(), open: Size? = none
  for row in 0..@rows.size {
    goes_on = open is some(start) and not @leaves_quote(row, start)
    if not goes_on {
      // If a signature has just ended, its last line counts as empty, since its bars aren't
      // strands.
      line_above = if open is none { @line(row - 1) } else { [] }
      open = if @begins_signature(row, line_above) { row } else { none }
    }

    starts.push(open)
  }

  starts
}

fn Page.begins_signature(self, row: Size, line_above: [Mark]) -> Bool {
  claim result == any column in 0..@rows[row].size {
    has_lone_dashes(@rows[row], column) and not @may_be_strand(row, column, line_above)
  }

  column = find_lone_dashes(@rows[row]) else return false
  not @may_be_strand(row, column, line_above)
}

// Returns the column of a -- that's all that the line has.
fn find_lone_dashes(marks: [Mark]) -> Size? {
  claim every start: Int {
    has_lone_dashes(marks, start) == (result is some(found) and found == start)
  }

  column = try marks.find_where(mark => mark != :space)
  is_pair = marks[column] == :dash and marks.get(column + 1) == :dash
  if is_pair and marks[column + 2..].all(mark => mark == :space) { column } else { none }
}

// A lone -- is also the top or the bottom of a narrow loop whose corners aren't +. Taking that for
// a signature would drop the loop and all that's below it, with no warning. Text can't settle which
// it is, so these are guesses. A wrong yes is safer, as it nearly always gets the mail refused.
fn Page.may_be_strand(self, row: Size, column: Size, line_above: [Mark]) -> Bool {
  @has_bar_at_each_end(row, line_above)
    or @is_touched_by_bar(row, column, line_above)
    or @has_loose_bar_below(row)
}

// This keeps a whole loop from being dropped. The line with the bars may have anything else too, so
// a loop with a label, such as `|| loop`, is refused and doesn't vanish.
fn Page.has_bar_at_each_end(self, row: Size, line_above: [Mark]) -> Bool {
  has_loop_edge(@rows[row], line_above) or has_loop_edge(@rows[row], @line(row + 1))
}

// This keeps a loop that has lost one of its two bars from being dropped. One bar is weak evidence,
// as words such as `| Al` can have one, so it has to be in a line with no stray character. The line
// below may have one typo, such as `x  |`, if the drawing goes on after it.
fn Page.is_touched_by_bar(self, row: Size, column: Size, line_above: [Mark]) -> Bool {
  (left, right) = (column - 1, column + 2)
  if stray_count(line_above) == 0 and has_inner_bar(line_above, left, right) { return true }

  line_below = @line(row + 1)
  strays = stray_count(line_below)
  may_be_drawing = strays == 0 or (strays == 1 and is_line_of_strands(@line(row + 2)))
  may_be_drawing and has_inner_bar(line_below, left, right)
}

// This keeps a loop from being dropped when a line break has been typed into its top or just below
// it. That can leave a lone --, and a bar in one of the next two lines that hangs from nothing. The
// search stops at a stray character, since the rest is then likely to be a signature.
fn Page.has_loose_bar_below(self, top: Size) -> Bool {
  for row in top + 1..=top + 2 {
    marks = @line(row)
    if marks.any(mark => mark.is_stray()) { return false }

    for column, mark in marks {
      if mark == :bar and @hangs_from_nothing(Point { row, column }) { return true }
    }
  }

  false
}

// A bar with a dash beside it may be a top corner, which needs nothing above it. If that counted, a
// mail would be refused whenever its signature opened with a box, such as |------|.
fn Page.hangs_from_nothing(self, bar: Point) -> Bool {
  may_be_corner = @mark(bar.step(:west)) == :dash or @mark(bar.step(:east)) == :dash
  above = bar.step(:north)
  not may_be_corner and [above.step(:west), above, above.step(:east)].all(at => @mark(at) == :space)
}
