// Reads a drawing from a file's text, or says what's wrong with it. This file has the result, the
// faults and the order of the steps. Each step is a part of its own.
import unicode
import ./grid { Axis, Heading, Point }

// From the text to a page of marks.
part page, quoting

// From a whole mail to just the drawing's lines.
part signatures, mail, captions, clues

// From those marks to a sheet of tiles that join up.
part sheet, corners, gaps

part drawing_rule, drawing_proofs

pub table Fault | message: LogLine {
  tab           | "a tab has no fixed width, so use spaces"
  unknown_mark  | "a drawing can only have -, |, + and spaces"
  bad_corner    | "a + must join one dash to one bar (to cross, leave a gap in the lower strand)"
  loose_end     | "the strand stops here, and nothing carries it on"
  empty_gap     | "nothing passes over the gap that begins here"
  crossed_gaps  | "two gaps cross here, so neither strand is on top"
  mixed_quoting | "the quoting differs from the drawing's first line, so this may be another drawing"
  close_words   | "a drawing with mixed corners may go on into this line, so leave an empty line between it and any words"
}

pub type BadDrawing = empty | fault(Fault, Point)

pub BadDrawing is Shown {
  fn text(self) -> LogLine {
    match self {
      :empty => "there's no drawing"
      :fault(fault, at) => "{at}: {fault.message}"
    }
  }
}

// A drawing in which every strand is part of a closed loop.
pub type Drawing { pub readonly sheet: Sheet }
  claim @sheet.is_closed()

pub fn read(text: Str) -> Drawing {
  claim never panics
  claim terminates

  spec typed = Page.read(text)

  // Two drawings that are quoted to different depths are never read as one link.
  claim if succeeds {
    every one: Point, other: Point {
      if result.shows_stroke(one) and result.shows_stroke(other) {
        typed.depths[one.row] == typed.depths[other.row]
      }
    }
  }

  // A line of strands is read, unless it's within the quote of a -- above it.
  claim if succeeds {
    every at: Point {
      if 0 <= at.row < typed.rows.size
          and is_line_of_strands(typed.rows[at.row])
          and not typed.is_below_dashes(at.row) {
        can_show(typed.mark(at), result.sheet.tile(at))
      }
    }
  }

  var page = Page.read(text)
  page.clear_signatures()
  span = page.find_drawing() else fail BadDrawing.empty

  // The captions are copied first, since keep_only empties their lines.
  captions = page.captions(span)
  page.keep_only(span)
  for row, marks in page.rows { refuse_strays(marks, row) }
  page.refuse_mixed_quoting(page.depths[span.first])
  picture = page.first_reading()

  // They're judged last, since only a reading shows which marks are corners. A page that doesn't
  // join up has been refused by now, at its own fault, which may have nothing to do with them.
  page.refuse_possible_edges(captions, picture.sheet)
  picture
}
