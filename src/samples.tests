// The drawings that come with the program, and shorthands for tests.
import ./code { Code }
import ./drawing { BadDrawing, Fault }
import ./grid { Point }
import ./polynomial { Polynomial }
import ./skein { Terms }
import ./trace

const unknot_file: [u8] = embed "../drawings/unknot.txt"
const trefoil_file: [u8] = embed "../drawings/trefoil.txt"
const twisted_trefoil_file: [u8] = embed "../drawings/twisted-trefoil.txt"
const mirrored_trefoil_file: [u8] = embed "../drawings/mirrored-trefoil.txt"
const figure_eight_file: [u8] = embed "../drawings/figure-eight.txt"
const hopf_file: [u8] = embed "../drawings/hopf.txt"
const borromean_file: [u8] = embed "../drawings/borromean.txt"
const weave_file: [u8] = embed "../drawings/weave.txt"

pub type Sample =
  | unknot
  | trefoil
  | twisted_trefoil
  | mirrored_trefoil
  | figure_eight
  | hopf
  | borromean
  | weave

pub fn Sample.drawn(self) -> Text {
  match self {
    :unknot => unknot_file.utf8_lossy()
    :trefoil => trefoil_file.utf8_lossy()
    :twisted_trefoil => twisted_trefoil_file.utf8_lossy()
    :mirrored_trefoil => mirrored_trefoil_file.utf8_lossy()
    :figure_eight => figure_eight_file.utf8_lossy()
    :hopf => hopf_file.utf8_lossy()
    :borromean => borromean_file.utf8_lossy()
    :weave => weave_file.utf8_lossy()
  }
}

pub fn Sample.code(self) -> Code { code_of(@drawn()) }

pub fn code_of(text: Str) -> Code { trace.follow_loops(drawing.read(text)).code }

pub fn loops_in(lines: [Str]) -> Int { code_of(lines.join("\n")).loops.size }

// Returns the code and where its loops start, or else the error.
pub fn outcome(lines: [Str]) -> Text {
  tracing = trace.follow_loops(drawing.read(lines.join("\n"))) catch e { return "{e}" }
  "{written(tracing.code)} from {tracing.starts}"
}

// The line and the column count from 1, as they do in messages.
pub fn expect_refused(lines: [Str], fault: Fault, line: Int, column: Int) {
  _ = drawing.read(lines.join("\n")) catch e {
    expect e == BadDrawing.fault(fault, Point { row: line - 1, column: column - 1 })
    return
  }

  panic("the drawing was accepted")
}

// Plain loops, side by side.
pub fn loops_apart(count: Size) -> Text {
  ["+-+ ", "| | ", "+-+ "].map(line => "{line.repeat(count).trim_end()}\n").join("")
}

// Returns lines that can be changed, and joined to other lists of lines.
pub fn lines_of(text: Str) -> List<Text> { text.lines().map(line => Text(line)) }

// Puts a margin before each line, as a reply does.
pub fn quoted_lines(lines: [Str], margin: Str) -> List<Text> { lines.map(line => "{margin}{line}") }

pub fn quoted(text: Str) -> Text { quoted_lines(text.lines(), "> ").join("\n") + "\n" }

// Writes all of a code on one line, with a slash between loops.
pub fn written(traced: Code) -> Text {
  List.filled_by(traced.loops.size, index => traced.loop_text(index)).join(" / ")
}

// Puts a polynomial in the model's form.
pub fn terms_of(found: Polynomial) -> Terms {
  var terms = Terms()
  for at, coefficient in found.coefficients {
    if coefficient != 0 { terms[found.lowest + at] = coefficient }
  }

  terms
}
