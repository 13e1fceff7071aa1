// Finds the drawing among the words of a mail.
part of drawing

// The rows from the first to the last, which are both included.
data Span { first: Size, last: Size }

fn Page.find_drawing(self) -> Span? {
  // Only words and blank lines are skipped, and all of those at either end, but never a line with
  // a loop's top or bottom.
  claim every row in 0..@rows.size {
    if @is_in_drawing(row) { result is some(span) and span.first <= row <= span.last }
  }

  claim if result is some(span) {
    span.first <= span.last < @rows.size
      and @is_in_drawing(span.first)
      and @is_in_drawing(span.last)
  }

  kept = List.filled_by(@rows.size, row => @is_in_drawing(row))
  Span { first: try kept.find(true), last: try kept.find_last_where(is_kept => is_kept) }
}

fn Page.is_in_drawing(self, row: Size) -> Bool {
  is_drawn(@rows[row]) or [row - 1, row + 1].any(side => {
    @rows.get(side) is some(next_line) and has_loop_edge(@rows[row], next_line)
  })
}

// Looks for a loop's top or bottom. That's a run of dashes with a bar at each end in the next line,
// straight or diagonally. One bar can't serve both ends of a lone dash.
fn has_loop_edge(marks: [Mark], next_line: [Mark]) -> Bool {
  var start = 0
  for end, mark in marks {
    if mark != :dash {
      start = end + 1
    } else if marks.get(end + 1) != :dash {
      left = [start - 1, start].first_where(column => next_line.get(column) == :bar) else continue
      if [end, end + 1].any(right => right > left and next_line.get(right) == :bar) { return true }
    }
  }

  false
}

// Returns whether the line is neither blank nor words.
fn is_drawn(marks: [Mark]) -> Bool {
  claim result
    == ((every mark in marks { mark != :letter })
      and any mark in marks { mark is :dash | :bar | :plus })

  not marks.has(:letter) and marks.any(mark => mark is :dash | :bar | :plus)
}

// The other rows are emptied and not removed, so that places still count from the top of the file.
fn Page.keep_only(edit self, span: Span) {
  claim @rows.size == (old @rows).size and @depths == old @depths
  claim every row, marks in @rows {
    if span.first <= row <= span.last { marks == (old @rows)[row] } else { marks.is_empty() }
  }

  for row in 0..@rows.size {
    if row < span.first or row > span.last { @rows[row].clear() }
  }
}

// A reply's drawing may come straight after the one that it quotes, with no words between them.
fn Page.refuse_mixed_quoting(self, depth: Size) {
  claim succeeds == every row, marks in @rows {
    @depths[row] == depth or every mark in marks { mark == :space }
  }

  for row, marks in @rows {
    column = marks.find_where(mark => mark != :space) else continue
    if @depths[row] != depth { fail BadDrawing.fault(:mixed_quoting, Point { row, column }) }
  }
}

fn Page.clear_signatures(edit self) {
  claim @rows.size == (old @rows).size and @depths == old @depths
  claim every row, marks in @rows {
    if (old self).signatures()[row] is none { marks == (old @rows)[row] } else { marks.is_empty() }
  }

  starts = @signatures()
  for row, start in starts {
    if start is not none { @rows[row].clear() }
  }
}

// For each row that's in a signature, this gives the row of that signature's --.
fn Page.signatures(self) -> List<Size?> {
  claim result.size == @rows.size

  // A signature goes on until a line leaves its quote. Any other line begins one just if it's a
  // lone -- that can't be a strand, going by the lines that aren't in a signature already.
  claim every row, found in result {
    above = if row > 0 { result[row - 1] } else { none }
    if above is some(start) and not @leaves_quote(row, start) {
      found == above
    } else {
      line_above = if above is none { @line(row - 1) } else { [] }
      found == if @begins_signature(row, line_above) { some(row) } else { none }
    }
  }

  claim every row, found in result {
    if found is some(start) { @is_in_quote(start, row) }
  }

  var starts = List<Size?>(), open: Size? = none
  for row in 0..@rows.size {
    goes_on = open is some(start) and not @leaves_quote(row, start)
    if not goes_on {
      // If a signature has just ended, its last line counts as empty, since its bars aren't
      // strands.
      line_above = if open is none { @line(row - 1) } else { [] }
      open = if @begins_signature(row, line_above) { row } else { none }
    }

    starts.push(open)
  }

  starts
}

// A line of just > is more than blanks here, since it shows how deep the quote is.
fn Page.leaves_quote(self, row: Size, start: Size) -> Bool {
  is_blank = @depths[row] == 0 and @rows[row].all(mark => mark == :space)
  not is_blank and @depths[row] < @depths[start]
}

fn Page.begins_signature(self, row: Size, line_above: [Mark]) -> Bool {
  claim result == any column in 0..@rows[row].size {
    has_lone_dashes(@rows[row], column) and not @may_be_strand(row, column, line_above)
  }

  column = find_lone_dashes(@rows[row]) else return false
  not @may_be_strand(row, column, line_above)
}

// This line or one above is just --, and each line from there to here is quoted at least as deeply,
// or has nothing in it.
spec fn Page.is_below_dashes(self, row: Int) -> Bool {
  any start in 0..=row { @is_in_quote(start, row) }
}

spec fn Page.is_in_quote(self, start: Int, last: Int) -> Bool {
  0 <= start <= last < @rows.size
    and (any column in 0..@rows[start].size { has_lone_dashes(@rows[start], column) })
    and every row in start..=last {
      @depths[row] >= @depths[start]
        or (@depths[row] == 0 and every mark in @rows[row] { mark == :space })
    }
}

spec fn has_lone_dashes(marks: [Mark], start: Int) -> Bool {
  0 <= start < marks.size - 1 and every column, mark in marks {
    mark == if start <= column <= start + 1 { Mark.dash } else { Mark.space }
  }
}

// Returns the column of a -- that's all that the line has.
fn find_lone_dashes(marks: [Mark]) -> Size? {
  claim every start: Int {
    has_lone_dashes(marks, start) == (result is some(found) and found == start)
  }

  column = try marks.find_where(mark => mark != :space)
  is_pair = marks[column] == :dash and marks.get(column + 1) == :dash
  if is_pair and marks[column + 2..].all(mark => mark == :space) { column } else { none }
}

// A lone -- is also the top or the bottom of a narrow loop whose corners aren't +. Taking that for
// a signature would drop the loop and all that's below it, with no warning. Text can't settle which
// it is, so these are guesses. A wrong yes is safer, as it nearly always gets the mail refused.
fn Page.may_be_strand(self, row: Size, column: Size, line_above: [Mark]) -> Bool {
  @has_bar_at_each_end(row, line_above)
    or @is_touched_by_bar(row, column, line_above)
    or @has_loose_bar_below(row)
}

// This keeps a whole loop from being dropped. The line with the bars may have anything else too, so
// a loop with a label, such as `|| loop`, is refused and doesn't vanish.
fn Page.has_bar_at_each_end(self, row: Size, line_above: [Mark]) -> Bool {
  has_loop_edge(@rows[row], line_above) or has_loop_edge(@rows[row], @line(row + 1))
}

// This keeps a loop that has lost one of its two bars from being dropped. One bar is weak evidence,
// as words such as `| Al` can have one, so it has to be in a line with no stray character. The line
// below may have one typo, such as `x  |`, if the drawing goes on after it.
fn Page.is_touched_by_bar(self, row: Size, column: Size, line_above: [Mark]) -> Bool {
  (left, right) = (column - 1, column + 2)
  if stray_count(line_above) == 0 and has_inner_bar(line_above, left, right) { return true }

  line_below = @line(row + 1)
  strays = stray_count(line_below)
  may_be_drawing = strays == 0 or (strays == 1 and is_drawn(@line(row + 2)))
  may_be_drawing and has_inner_bar(line_below, left, right)
}

// This keeps a loop from being dropped when a line break has been typed into its top or just below
// it. That can leave a lone --, and a bar in one of the next two lines that hangs from nothing. The
// search stops at a stray character, since the rest is then likely to be a signature.
fn Page.has_loose_bar_below(self, top: Size) -> Bool {
  for row in top + 1..=top + 2 {
    marks = @line(row)
    if marks.any(mark => mark.is_stray()) { return false }

    for column, mark in marks {
      if mark == :bar and @hangs_from_nothing(Point { row, column }) { return true }
    }
  }

  false
}

// A bar with a dash beside it may be a top corner, which needs nothing above it. If that counted, a
// mail would be refused whenever its signature opened with a box, such as |------|.
fn Page.hangs_from_nothing(self, bar: Point) -> Bool {
  may_be_corner = @mark(bar.step(:west)) == :dash or @mark(bar.step(:east)) == :dash
  above = bar.step(:north)
  not may_be_corner and [above.step(:west), above, above.step(:east)].all(at => @mark(at) == :space)
}

// Looks between two columns, which are both included, for a bar that a strand could run into. One
// that begins its line as |- or ends it as -| can only be a corner, as in a signature's box.
fn has_inner_bar(marks: [Mark], from: Int, to: Int) -> Bool {
  for column in from..=to {
    if column < 0 or marks.get(column) != :bar { continue }

    (before, after) = (marks[..column], marks[column + 1..])
    opens_box = after.first() == :dash and before.all(mark => mark == :space)
    closes_box = before.last() == :dash and after.all(mark => mark == :space)
    if not opens_box and not closes_box { return true }
  }

  false
}

// A line of words straight above or below the drawing. It may be the drawing's own first or last
// line, with a label or a mistyped letter.
data Caption { first_stray: Point, is_slip: Bool }

fn Page.captions(self, span: Span) -> List<Caption> {
  var found = List<Caption>()
  for (inside, row) in [(span.first, span.first - 1), (span.last, span.last + 1)] {
    marks = @rows.get(row) else continue
    column = marks.find_where(mark => mark.is_stray()) else continue
    is_slip = stray_count(marks) == 1 and touches_inner_bar(marks, @rows[inside])
    found.push(Caption { first_stray: Point { row, column }, is_slip })
  }

  found
}

// Without its edge, a drawing may join up as some other knot. The cut ends are then read as
// corners, which are seldom in the style of the real ones.
fn Page.refuse_possible_edges(self, captions: [Caption], sheet: Sheet) {
  if captions.first() is some(caption) and @has_mixed_corners(sheet) {
    fail BadDrawing.fault(:close_words, caption.first_stray)
  }

  slip = captions.first_where(caption => caption.is_slip) else return
  fail BadDrawing.fault(:unknown_mark, slip.first_stray)
}

// A corner's style is the mark that it was typed with.
fn Page.has_mixed_corners(self, sheet: Sheet) -> Bool {
  var style: Mark? = none
  for row, tiles in sheet.rows {
    for column, tile in tiles {
      if tile is not :corner(_, _) { continue }

      mark = @mark(Point { row, column })
      if style is some(earlier) and earlier != mark { return true }
      style = mark
    }
  }

  false
}

fn touches_inner_bar(marks: [Mark], next_line: [Mark]) -> Bool {
  for column, mark in marks {
    if mark is :dash | :bar | :plus and has_inner_bar(next_line, column - 1, column + 1) {
      return true
    }
  }

  false
}
