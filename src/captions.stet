// Refuses words straight above or below a drawing, where they may really be one of its lines.
part of drawing

// A line of words straight above or below the drawing, and the drawing's row that's next to it.
data Caption { marks: List<Mark>, first_stray: Point, drawing_row: Size }

// Returns a copy of each caption, with the upper one first.
fn Page.captions(self, span: Span) -> List<Caption> {
  var found = List<Caption>()
  for (drawing_row, row) in [(span.first, span.first - 1), (span.last, span.last + 1)] {
    marks = @line(row)
    column = marks.find_where(mark => mark.is_stray()) else continue
    found.push(Caption { marks, first_stray: Point { row, column }, drawing_row })
  }

  found
}

// A caption may be the drawing's own first or last line, with a label or a typo in it. The rest has
// joined up without that edge, but it may have done so as some other knot.
fn Page.refuse_possible_edges(self, captions: [Caption], sheet: Sheet) {
  // If an edge is missing, its cut ends have been read as corners, which are seldom in the style of
  // the real ones. So no caption is trusted beside mixed corners.
  if captions.first() is some(caption) and @has_mixed_corners(sheet) {
    fail BadDrawing.fault(:close_words, caption.first_stray)
  }

  // The cut ends can also match the real corners, as when those are all bars. So whatever the
  // corners are, a caption that looks like an edge is refused, just as a typo inside would be.
  if captions.first_where(caption => @is_edge_with_typo(caption)) is some(edge) {
    fail BadDrawing.fault(:unknown_mark, edge.first_stray)
  }
}

// Such a line would be all strands and blanks but for one character, as in |x|, and one of those
// strands touches a bar of the drawing. Real words seldom have just one stray character.
fn Page.is_edge_with_typo(self, caption: Caption) -> Bool {
  stray_count(caption.marks) == 1 and touches_inner_bar(caption.marks, @line(caption.drawing_row))
}

// A corner's style is the mark that it was typed with.
fn Page.has_mixed_corners(self, sheet: Sheet) -> Bool {
  var style: Mark? = none
  for row, tiles in sheet.rows {
    for column, tile in tiles {
      if tile is not :corner(_, _) { continue }

      mark = @mark(Point { row, column })
      if style is some(earlier) and earlier != mark { return true }
      style = mark
    }
  }

  false
}
