// Follows each loop of a drawing, and records the crossings that it meets.
import ./code { Code, Level, Sign, Visit, times }
import ./drawing { Drawing, Sheet }
import ./grid { Axis, Heading, Point }

part trace_proofs

// A code, with the place in the drawing where each loop starts and where each crossing is.
pub data Tracing { code: Code, starts: List<Point>, crossings: List<Point> }

// The ways that the two strands were heading as they went through a crossing.
type Passes { over: Heading? = none, under: Heading? = none }

type Tracer {
  turned: Set<Point> = Set(),
  numbers: Map<Point, Size> = Map(),
  passes: List<Passes> = [],
  unwalked: ProofOnly<SpecSet<Piece>>,  // all that no loop has run along yet
}

// Loops are in the order of their top left corners, and crossings in the order they're first met.
pub fn follow_loops(picture: Drawing) -> Tracing {
  claim never panics
  claim terminates

  // The code has each of the drawing's crossings and no others, once over and once under.
  claim every at: Point {
    result.crossings.count_of(at) == Int(picture.sheet.tile(at) is :crossing(_))
  }

  claim every visit: Visit {
    times(result.code.loops, visit) == Int(visit.crossing < result.crossings.size)
  }

  claim result.code.signs.size == result.crossings.size
  claim result.code.loops.size == result.starts.size

  spec sheet = picture.sheet
  var tracer = Tracer { unwalked: proof_only(all_pieces(sheet.rows.size)) }
  var starts = List<Point>(), loops = List<List<Visit>>()
  for row, tiles in picture.sheet.rows {
    invariant tracer.is_between_loops(sheet) and tracer.has_turned_before(sheet, row, 0)
    invariant every visit: Visit { times(loops, visit) == Int(tracer.has_made(visit)) }

    for column, tile in tiles {
      invariant tracer.is_between_loops(sheet) and tracer.has_turned_before(sheet, row, column)
      invariant every visit: Visit { times(loops, visit) == Int(tracer.has_made(visit)) }

      start = Point { row, column }
      if tile is :corner(_, _) and not tracer.turned.has(start) {
        // If this corner led west, it would be on a loop with an earlier one.
        proof walked_from_corners(tracer, sheet, start, :west)
        starts.push(start)
        loops.push(tracer.follow(picture, start))
      }
    }
  }

  proof all_is_recorded(tracer, sheet)
  signs = tracer.passes.map(sign_of)
  traced = Code.of(loops, signs) else panic("a crossing wasn't visited once over and once under")
  Tracing { code: traced, starts, crossings: tracer.numbers.keys() }
}

// Goes once around a loop, to the right from its top left corner.
fn Tracer.follow(edit self, picture: Drawing, start: Point) -> List<Visit> {
  spec sheet = picture.sheet
  proved require @is_between_loops(sheet) and not @turned.has(start)
  proved require sheet.tile(start) is :corner(:east, _)
  claim never panics
  claim terminates
  claim @is_between_loops(sheet) and @turned.has(start)
  claim every corner: Point {
    if (old @turned).has(corner) { @turned.has(corner) }
  }

  claim every visit: Visit {
    Int(@has_made(visit)) == Int((old self).has_made(visit)) + result.count_of(visit)
  }

  var visits = List<Visit>(), at = start, heading = Heading.east
  proof first_step(@unwalked, sheet, start)
  @turned.add(start)
  @unwalked = proof_only(@unwalked.without(piece_at(sheet, start, :east)))
  loop {
    // The next step either closes the loop or goes where no walk has been.
    invariant is_under_way(@unwalked, sheet, start, at, heading)
    invariant @knows_corners(sheet) and @knows_crossings(sheet) and @turned.has(start)
    invariant every visit: Visit {
      Int(@has_made(visit)) == Int((old self).has_made(visit)) + visits.count_of(visit)
    }

    decreases @unwalked.size()

    proof next_step(@unwalked, sheet, start, at, heading)
    at = at.step(heading)
    if at == start { return visits }

    spec before = self
    @unwalked = proof_only(@unwalked.without(piece_at(sheet, at, heading)))
    match picture.sheet.tile(at) {
      :blank | :gap(_) | :stroke(_) => {}
      :crossing(over) => {
        level: Level = if over == heading.axis { :over } else { :under }
        visits.push(@record(at, level, heading))
        proof records_crossing(self, before, sheet, at, heading, level)
      }
      :corner(across, along) => {
        @turned.add(at)
        heading = if heading.axis == :horizontal { along } else { across }
      }
    }
  }
}

fn Tracer.record(edit self, at: Point, level: Level, heading: Heading) -> Visit {
  proved require @is_numbered()
  claim never panics
  claim @is_numbered() and @has_recorded(old self, at, level)
  claim identical(@turned, old @turned) and identical(@unwalked, old @unwalked)
  claim result.level == level and @numbers.get(at) == result.crossing
  claim every visit: Visit {
    @has_made(visit) == ((old self).has_made(visit) or visit == result)
  }

  claim (old self).has_made(result) == (old self).has_passed(at, level)

  crossing = @numbers.get_or_insert(at, @passes.size)
  if crossing == @passes.size { @passes.push(Passes {}) }
  match level {
    :over => @passes[crossing].over = heading
    :under => @passes[crossing].under = heading
  }

  Visit { crossing, level }
}

// The right-hand rule: at a positive crossing, someone who walks along the upper strand sees the
// lower one run from right to left.
fn sign_of(passes: Passes) -> Sign {
  // It's the cross product of their directions, on a page whose rows run downward.
  claim if (passes.over, passes.under) is (some(over), some(under)) and over.axis != under.axis {
    result.value == over.rows * under.columns - over.columns * under.rows
  }

  (some(over), some(under)) = (passes.over, passes.under) else panic("a crossing has one strand")
  if under == over.turned_left() { :positive } else { :negative }
}
