// Refuses words straight above or below a drawing, where they may really be one of its lines.
part of drawing

// A line of words straight above or below the drawing. It may be the drawing's own first or last
// line, with a label or a mistyped letter.
data Caption { first_stray: Point, is_slip: Bool }

fn Page.captions(self, span: Span) -> List<Caption> {
  var found = List<Caption>()
  for (inside, row) in [(span.first, span.first - 1), (span.last, span.last + 1)] {
    marks = @rows.get(row) else continue
    column = marks.find_where(mark => mark.is_stray()) else continue
    is_slip = stray_count(marks) == 1 and touches_inner_bar(marks, @rows[inside])
    found.push(Caption { first_stray: Point { row, column }, is_slip })
  }

  found
}

// Without its edge, a drawing may join up as some other knot. The cut ends are then read as
// corners, which are seldom in the style of the real ones.
fn Page.refuse_possible_edges(self, captions: [Caption], sheet: Sheet) {
  if captions.first() is some(caption) and @has_mixed_corners(sheet) {
    fail BadDrawing.fault(:close_words, caption.first_stray)
  }

  slip = captions.first_where(caption => caption.is_slip) else return
  fail BadDrawing.fault(:unknown_mark, slip.first_stray)
}

// A corner's style is the mark that it was typed with.
fn Page.has_mixed_corners(self, sheet: Sheet) -> Bool {
  var style: Mark? = none
  for row, tiles in sheet.rows {
    for column, tile in tiles {
      if tile is not :corner(_, _) { continue }

      mark = @mark(Point { row, column })
      if style is some(earlier) and earlier != mark { return true }
      style = mark
    }
  }

  false
}
