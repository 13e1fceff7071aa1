// The terms that the claims about reading a drawing use. None of this runs.
part of drawing

// This line or one above is just --, and each line from there to here is quoted at least as deeply,
// or has nothing in it.
spec fn Page.is_below_dashes(self, row: Int) -> Bool {
  any start in 0..=row { @is_in_quote(start, row) }
}

spec fn Page.is_in_quote(self, start: Int, last: Int) -> Bool {
  0 <= start <= last < @rows.size
    and (any column in 0..@rows[start].size { has_lone_dashes(@rows[start], column) })
    and every row in start..=last {
      @depths[row] >= @depths[start]
        or (@depths[row] == 0 and every mark in @rows[row] { mark == :space })
    }
}

spec fn has_lone_dashes(marks: [Mark], start: Int) -> Bool {
  0 <= start < marks.size - 1 and every column, mark in marks {
    mark == if start <= column <= start + 1 { Mark.dash } else { Mark.space }
  }
}
