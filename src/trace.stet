// Follows each loop of a drawing, and records the crossings that it meets.
import ./code { Code, Level, Sign, Visit }
import ./drawing { Drawing }
import ./grid { Heading, Point }

// A code, with the place in the drawing where each loop starts and where each crossing is.
pub data Tracing { code: Code, starts: List<Point>, crossings: List<Point> }

// The ways that the two strands were heading as they went through a crossing.
type Passes { over: Heading? = none, under: Heading? = none }

type Tracer {
  turned: Set<Point> = Set(),
  numbers: Map<Point, Size> = Map(),
  passes: List<Passes> = [],
}

// Loops are in the order of their top left corners, and crossings in the order they're first met.
pub fn follow_loops(picture: Drawing) -> Tracing {
  var tracer = Tracer {}, starts = List<Point>(), loops = List<List<Visit>>()
  for row, tiles in picture.sheet.rows {
    for column, tile in tiles {
      start = Point { row, column }
      if tile is :corner(_, _) and not tracer.turned.has(start) {
        starts.push(start)
        loops.push(tracer.follow(picture, start))
      }
    }
  }

  signs = tracer.passes.map(sign_of)
  traced = Code.of(loops, signs) else panic("a crossing wasn't visited once over and once under")
  Tracing { code: traced, starts, crossings: tracer.numbers.keys() }
}

// Goes once around a loop, to the right from its top left corner.
fn Tracer.follow(edit self, picture: Drawing, start: Point) -> List<Visit> {
  var visits = List<Visit>(), at = start, heading = Heading.east
  loop {
    at = at.step(heading)
    if at == start { return visits }

    match picture.sheet.tile(at) {
      :blank | :gap(_) | :stroke(_) => {}
      :crossing(over) => {
        visits.push(@record(at, if over == heading.axis { :over } else { :under }, heading))
      }
      :corner(across, along) => {
        @turned.add(at)
        heading = if heading.axis == :horizontal { along } else { across }
      }
    }
  }
}

fn Tracer.record(edit self, at: Point, level: Level, heading: Heading) -> Visit {
  crossing = @numbers.get_or_insert(at, @passes.size)
  if crossing == @passes.size { @passes.push(Passes {}) }
  match level {
    :over => @passes[crossing].over = heading
    :under => @passes[crossing].under = heading
  }

  Visit { crossing, level }
}

// The right-hand rule: at a positive crossing, someone who walks along the upper strand sees the
// lower one run from right to left.
fn sign_of(passes: Passes) -> Sign {
  (some(over), some(under)) = (passes.over, passes.under) else panic("a crossing has one strand")
  if under == over.turned_left() { :positive } else { :negative }
}
