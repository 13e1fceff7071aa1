// Places and directions on a page of text.

// Both numbers count from 0, and rows run down the page.
pub data Point { row: Int, column: Int }

// People count lines and columns from 1.
pub Point is Shown {
  fn text(self) -> LogLine { "line {@row + 1}, column {@column + 1}" }
}

pub type Axis = horizontal | vertical

pub table Heading | axis: Axis  | rows: Int | columns: Int {
  north           | :vertical   | -1        | 0
  east            | :horizontal | 0         | 1
  south           | :vertical   | 1         | 0
  west            | :horizontal | 0         | -1
}

pub fn Heading.turned_left(self) -> Heading {
  match self {
    :north => :west
    :east => :north
    :south => :east
    :west => :south
  }
}

pub fn Heading.reversed(self) -> Heading {
  claim result.rows == -@rows and result.columns == -@columns

  @turned_left().turned_left()
}

pub fn Point.step(self, heading: Heading) -> Point {
  require Int.min_value() < @row < Int.max_value(), Int.min_value() < @column < Int.max_value()
  claim never panics
  claim @faces(heading, result) and (result.row - @row).abs() + (result.column - @column).abs() == 1

  Point { row: @row + heading.rows, column: @column + heading.columns }
}

// The other place is straight ahead, at any distance.
pub spec fn Point.faces(self, heading: Heading, other: Point) -> Bool {
  match heading {
    :north => other.column == @column and other.row < @row
    :east => other.row == @row and other.column > @column
    :south => other.column == @column and other.row > @row
    :west => other.row == @row and other.column < @column
  }
}
