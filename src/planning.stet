// Chooses the order in which to smooth a diagram's crossings. Every order gives the same
// polynomial, but the work nearly doubles with each strand that runs between the smoothed crossings
// and the rest.
//
// This is a beam search. Always taking the crossing that looks best can cut far more strands than
// it has to, even from the best start, and so can a much narrower beam.

const beam_width = 1000

// A set of crossings, with a bit for each.
type Crossings = i128

// The bits in such a set. One is its sign, so a diagram must have fewer crossings than this.
pub const set_bits = 128

// The start of an order.
type Plan {
  done: Crossings = 0,
  cut: Int = 0,  // the strands between the crossings that are done and the rest
  work: F64 = 0.0,
  last: Size = 0,    // the crossing that was done last
  parent: Size = 0,  // the plan that this one extends, among those of the turn before
}

// Takes the crossings at the far ends of each crossing's four strands, and returns each one's turn.
pub fn turns(neighbors: [[Size; 4]]) -> List<Size> {
  require neighbors.size < set_bits

  var beams: List<List<Plan>> = [[Plan {}]]
  for turn in 0..neighbors.size { beams.push(best_extensions(beams[turn], neighbors)) }

  var found = List.filled(neighbors.size, Size(0)), index: Size = 0
  for turn in reverse 0..neighbors.size {
    plan = beams[turn + 1][index]
    found[plan.last] = turn
    index = plan.parent
  }

  found
}

// Adds one crossing to each plan in every useful way, and returns the best of those, best first.
fn best_extensions(plans: [Plan], neighbors: [[Size; 4]]) -> List<Plan> {
  var cheapest = Map<Crossings, Plan>()
  for parent, plan in plans {
    for crossing, around in neighbors {
      if has(plan.done, crossing) { continue }

      // A plan grows from what it has done, until it finishes a separate piece of the diagram.
      joined = around.count(other => has(plan.done, other))
      if joined == 0 and plan.cut > 0 { continue }

      done = plan.done | (Crossings(1) << crossing)
      cut = plan.cut - joined + around.count(other => not has(done, other))
      longer = Plan { done, cut, work: plan.work + F64(2).powi(cut), last: crossing, parent }
      edit kept = cheapest.get_or_insert(done, longer)
      if longer.work < kept.work { kept = longer }
    }
  }

  var best = cheapest.values()
  best.sort_by(plan => (plan.cut, plan.work))
  best.truncate(beam_width)
  best
}

fn has(crossings: Crossings, crossing: Size) -> Bool { ((crossings >> crossing) & 1) == 1 }
