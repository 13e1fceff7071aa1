// Turns a file's text into a page, which has a mark for each character.
part of drawing

// The last three are stray characters, which a drawing can't have. A digit counts as a letter.
type Mark = space | dash | bar | plus | letter | tab | symbol

// Mail programs swap some spaces for ones that don't break.
fn Mark.of(character: Char) -> Mark {
  match character {
    ' ' | '\u{a0}' => :space
    '-' => :dash
    '|' => :bar
    '+' => :plus
    '\t' => :tab
    _ if unicode.is_letter(character) or unicode.is_digit(character) => :letter
    else => :symbol
  }
}

fn Mark.is_stray(self) -> Bool { self is :letter | :tab | :symbol }

fn stray_count(marks: [Mark]) -> Size { marks.count(mark => mark.is_stray()) }

// The characters as they were typed, but with blanks for the > that a line begins with, so that
// each mark keeps its column. A row's depth is the number of those >.
type Page { rows: List<List<Mark>>, depths: List<Size> }
  claim @depths.size == @rows.size

const byte_order_mark = "\u{feff}"

fn Page.read(text: Str) -> Page {
  var rows = List<List<Mark>>(), depths = List<Size>()
  for line in text.trim_prefix(byte_order_mark).lines() {
    (margin, rest) = split_margin(line)
    var marks = List<Mark>()
    marks.reserve(line.size)
    for _ in 0..margin.width { marks.push(:space) }
    for character in rest.chars { marks.push(Mark.of(character)) }
    rows.push(marks)
    depths.push(margin.depth)
  }

  Page { rows, depths }
}

// The page is blank beyond the text.
fn Page.line(self, row: Int) -> [Mark] { @rows.get(row) else [] }

fn Page.mark(self, at: Point) -> Mark {
  marks = @rows.get(at.row) else return :space
  marks.get(at.column) else :space
}

fn refuse_strays(marks: [Mark], row: Size) {
  column = marks.find_where(mark => mark.is_stray()) else return
  fault: Fault = if marks[column] == :tab { :tab } else { :unknown_mark }
  fail BadDrawing.fault(fault, Point { row, column })
}
