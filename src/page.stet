// Turns a file's text into a page, which has a mark for each character.
part of drawing

// The last three are stray characters, which a drawing can't have. A digit counts as a letter.
type Mark = space | dash | bar | plus | letter | tab | symbol

fn Mark.is_stray(self) -> Bool { self is :letter | :tab | :symbol }

fn stray_count(marks: [Mark]) -> Size { marks.count(mark => mark.is_stray()) }

// The characters as they were typed. A row's depth is the number of > that it begins with.
type Page { rows: List<List<Mark>>, depths: List<Size> }
  claim @depths.size == @rows.size

const byte_order_mark = "\u{feff}"

fn Page.read(text: Str) -> Page {
  var rows = List<List<Mark>>(), depths = List<Size>()
  for line in text.trim_prefix(byte_order_mark).lines() {
    var marks = List<Mark>(), is_in_margin = true, depth: Size = 0
    for character in line.chars {
      // Mail programs put > before a quoted line, and swap spaces for ones that don't break.
      mark: Mark = match character {
        ' ' | '\u{a0}' => :space
        '>' if is_in_margin => {
          depth += 1
          :space
        }
        '-' => :dash
        '|' => :bar
        '+' => :plus
        '\t' => :tab
        _ if unicode.is_letter(character) or unicode.is_digit(character) => :letter
        else => :symbol
      }

      marks.push(mark)
      if mark != :space { is_in_margin = false }
    }

    rows.push(marks)
    depths.push(depth)
  }

  Page { rows, depths }
}

// The page is blank beyond the text.
fn Page.line(self, row: Int) -> [Mark] { @rows.get(row) else [] }

fn Page.mark(self, at: Point) -> Mark {
  marks = @rows.get(at.row) else return :space
  marks.get(at.column) else :space
}

fn refuse_strays(marks: [Mark], row: Size) {
  column = marks.find_where(mark => mark.is_stray()) else return
  fault: Fault = if marks[column] == :tab { :tab } else { :unknown_mark }
  fail BadDrawing.fault(fault, Point { row, column })
}
