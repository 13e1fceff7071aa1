// Linear equations modulo 3, each of which says that a sum of a few unknowns is 0.

// The coefficient of each unknown that an equation has. Those that come to 0 are left out.
type Equation = Map<Size, Coefficient>
type Coefficient = Int where 1 <= it <= 2

pub type System {
  equations: List<Equation> = [],
  users: List<Set<Size>>,  // for each unknown, the equations that have it
}

pub fn System.new(unknown_count: Size) -> System {
  System { users: List.filled(unknown_count, Set<Size>()) }
}

// Requires these unknowns to add up to 0. One may be listed more than once.
pub fn System.add_zero_sum(edit self, unknowns: [Size]) {
  index = @equations.size
  @equations.push(Map())
  for unknown in unknowns { @add_term(index, unknown, 1) }
}

// An equation that's waiting to be used, and how many terms it had when it was queued.
type Queued { terms: Size, index: Size }

fn is_shorter(a: Queued, b: Queued) -> Bool { (a.terms, a.index) < (b.terms, b.index) }

// Returns how many unknowns can be chosen freely, so there are 3 to that power solutions.
//
// This is Gaussian elimination. Taking the shortest equation first, and its rarest unknown, keeps
// the equations short however the drawing is laid out.
pub fn System.free_unknowns(take self) -> Size {
  var free = @users.size, queue = Heap<Queued>()
  for index, equation in @equations {
    queue.push(Queued { terms: equation.size, index }, is_shorter)
  }

  while queue.pop(is_shorter) is some(next) {
    // An equation is queued again whenever it changes, so this entry may be out of date.
    if next.terms == 0 or next.terms != @equations[next.index].size { continue }

    for index in @eliminate(next.index) {
      queue.push(Queued { terms: @equations[index].size, index }, is_shorter)
    }

    free -= 1
  }

  free
}

// Uses up an equation to remove one of its unknowns from all the others, and returns those others.
fn System.eliminate(edit self, index: Size) -> List<Size> {
  pivot = replace(edit @equations[index], Map())
  for unknown, _ in pivot { _ = @users[unknown].swap_remove(index) }

  chosen = pivot.keys().min_by(unknown => @users[unknown].size) else panic("the equation is empty")
  others = @users[chosen].keys()
  for other in others {
    // Equal coefficients cancel if the pivot is added twice, and 1 and 2 if it's added once.
    multiple = if @equations[other].get(chosen) == pivot.get(chosen) { 2 } else { 1 }
    for unknown, coefficient in pivot { @add_term(other, unknown, multiple * coefficient) }
  }

  others
}

fn System.add_term(edit self, index: Size, unknown: Size, amount: Int) {
  before = @equations[index].get(unknown) else 0
  if Coefficient.of((before + amount) % 3) is some(coefficient) {
    @equations[index][unknown] = coefficient
    if before == 0 { @users[unknown].add(index) }
  } else {
    _ = @equations[index].swap_remove(unknown)
    _ = @users[unknown].swap_remove(index)
  }
}
