// A sheet has a tile for each place on a page, which says how the strands run there.
part of drawing

pub type Tile =
  | blank
  | gap(Axis)                 // a blank that a strand jumps, on its way under another
  | stroke(Axis)              // a dash or a bar
  | crossing(over: Axis)      // a dash or a bar that another strand passes under
  | corner(Heading, Heading)  // the ways out of it, with the horizontal one first

// Tiles that may not be joined up yet.
pub type Sheet {
  pub readonly rows: List<List<Tile>>,
  // The places past the end of a line that a gap jumps, which have no tile to say so.
  jumped: ProofOnly<SpecSet<Point>> = proof_only(SpecSet<Point>()),
}

// The page is blank beyond the text.
pub fn Sheet.tile(self, at: Point) -> Tile {
  claim if 0 <= at.row < @rows.size and 0 <= at.column < @rows[at.row].size {
    result == @rows[at.row][at.column]
  } else {
    result == :blank
  }

  tiles = @rows.get(at.row) else return :blank
  tiles.get(at.column) else :blank
}

// Returns whether the strand that shows on this tile leaves it that way.
fn Tile.leads(self, heading: Heading) -> Bool {
  match self {
    :blank | :gap(_) => false
    :stroke(axis) | :crossing(axis) => axis == heading.axis
    :corner(across, along) => heading == across or heading == along
  }
}
