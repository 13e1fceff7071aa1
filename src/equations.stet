// Linear equations modulo 3, each of which says that a sum of a few unknowns is 0. To a
// claim, an unknown's value is a color, which counts as 0, 1 or 2.
import ./choices { all_choices }
import ./code { Color }

part equations_proofs

// The coefficient of each unknown that an equation has. Those that come to 0 are left out.
type Equation = Map<Size, Coefficient>
type Coefficient = Int where 1 <= it <= 2

pub type System {
  equations: List<Equation> = [],
  users: List<Set<Size>>,  // for each unknown, the equations that have it
}
  claim every unknown: Size, index: Size {
    (unknown < @users.size and @users[unknown].has(index))
      == (index < @equations.size and @equations[index].has(unknown))
  }

pub spec fn System.unknown_count(self) -> Int { @users.size }
pub spec fn System.is_solved_by(self, values: [Color]) -> Bool { solves(@equations, values) }

spec fn solves(equations: [Equation], values: [Color]) -> Bool {
  every equation in equations { total(equation, values) == 0 }
}

spec fn total(equation: Equation, values: [Color]) -> Int {
  claim 0 <= result < 3

  last = values.last() else return 0
  rest = values[..values.size - 1]
  (total(equation, rest) + coefficient_of(equation, rest.size) * Int(last)) % 3
}

spec fn coefficient_of(equation: Equation, unknown: Int) -> Int {
  claim 0 <= result < 3

  key = Size.of(unknown) else return 0
  equation.get(key) else 0
}

spec fn solution_count(equations: [Equation], unknown_count: Int) -> Int {
  all_choices(unknown_count).count(values => solves(equations, values))
}

pub fn System.new(unknown_count: Size) -> System {
  claim result.unknown_count() == unknown_count
  claim every values in all_choices(unknown_count) { result.is_solved_by(values) }

  System { users: List.filled(unknown_count, Set<Size>()) }
}

// Requires these unknowns to add up to 0. One may be listed more than once.
pub fn System.add_zero_sum(edit self, unknowns: [Size]) {
  require unknowns.all(unknown => unknown < @users.size)
  claim @unknown_count() == (old self).unknown_count()
  claim every values in all_choices(@unknown_count()) {
    @is_solved_by(values)
      == ((old self).is_solved_by(values)
        and unknowns.sum(unknown => Int(values[unknown])) % 3 == 0)
  }

  index = @equations.size
  @equations.push(Map())
  prove every values in all_choices(@users.size) { total(@equations[index], values) == 0 } by {
    total_of_nothing(@equations[index], values)
  }

  for at, unknown in unknowns {
    invariant @users.size == (old @users).size and @equations.size == index + 1
    invariant every other in 0..index { identical(@equations[other], (old @equations)[other]) }
    invariant every values in all_choices(@users.size) {
      total(@equations[index], values) == unknowns[..at].sum(each => Int(values[each])) % 3
    }

    spec before = @equations[index]
    @add_term(index, unknown, 1)
    prove every values in all_choices(@users.size) {
      total(@equations[index], values) == (total(before, values) + Int(values[unknown])) % 3
    } by {
      total_with_term(@equations[index], before, unknown, values)
    }
  }
}

// An equation that's waiting to be used, and how many terms it had when it was queued.
type Queued { terms: Size, index: Size }

fn is_shorter(a: Queued, b: Queued) -> Bool { (a.terms, a.index) < (b.terms, b.index) }

// Returns how many unknowns can be chosen freely, so there are 3 to that power solutions.
//
// This is Gaussian elimination. Taking the shortest equation first, and its rarest unknown, keeps
// the equations short however the drawing is laid out.
pub fn System.free_unknowns(take self) -> Size {
  claim 3.power(result)
    == all_choices((old self).unknown_count()).count(values => (old self).is_solved_by(values))

  spec size = @users.size
  spec solutions = solution_count(@equations, size)
  var free: Size = @users.size, queue = Heap<Queued>()
  for index, equation in @equations {
    invariant every earlier in 0..index { is_queued(queue, @equations, earlier) }

    queue.push(Queued { terms: equation.size, index }, is_shorter)
  }

  while queue.pop(is_shorter) is some(next) {
    invariant @users.size == size and free <= size
    invariant every index in 0..@equations.size { is_queued(queue, @equations, index) }
    invariant solution_count(@equations, size) == solutions * 3.power(size - free)

    // An equation is queued again whenever it changes, so this entry may be out of date.
    if next.terms == 0 or next.terms != @equations[next.index].size { continue }

    changed = @eliminate(next.index)
    for at, index in changed {
      invariant every other in 0..@equations.size {
        is_queued(queue, @equations, other)
          or any later in at..changed.size { changed[later] == other }
      }

      queue.push(Queued { terms: @equations[index].size, index }, is_shorter)
    }

    free -= 1
  }

  proof all_solve_nothing(@equations, size)
  proof power_of_sum(3, free, size - free)
  free
}

// The equation is used up, or the queue has an entry for it that's up to date.
spec fn is_queued(queue: Heap<Queued>, equations: [Equation], index: Size) -> Bool {
  index < equations.size
    and (equations[index].is_empty()
      or queue.items().has(Queued { terms: equations[index].size, index }))
}

// Uses up an equation to remove one of its unknowns from all the others, and returns those others.
fn System.eliminate(edit self, index: Size) -> List<Size> {
  claim @users.size == (old @users).size and @equations.size == (old @equations).size
  claim solution_count(@equations, @users.size) == 3 * solution_count(old @equations, @users.size)
  claim @equations[index].is_empty()
  claim every other: Size {
    if other < @equations.size and other != index and not result.has(other) {
      identical(@equations[other], (old @equations)[other])
    }
  }

  pivot = replace(edit @equations[index], Map())
  for unknown, _ in pivot {
    invariant @users.size == (old @users).size
    invariant every each: Size, user: Size {
      if each < @users.size {
        @users[each].has(user)
          == ((old @users)[each].has(user) and (user != index or _rest.has(each)))
      }
    }

    _ = @users[unknown].swap_remove(index)
  }

  chosen = pivot.keys().min_by(unknown => @users[unknown].size) else panic("the equation is empty")
  others = @users[chosen].keys()
  prove pivot.has(chosen) and chosen < @users.size and not others.has(index)
  prove every each: Size {
    others.has(each)
      == (each < @equations.size and each != index and (old @equations)[each].has(chosen))
  }

  prove others.all_distinct(each => each)
  for at, other in others {
    invariant @users.size == (old @users).size and @equations.size == (old @equations).size
    invariant @equations[index].is_empty()
    invariant every done in 0..at {
      is_reduced(@equations[others[done]], (old @equations)[others[done]], pivot, chosen)
    }

    invariant every each: Size {
      if each < @equations.size and each != index and not others[..at].has(each) {
        identical(@equations[each], (old @equations)[each])
      }
    }

    prove other != index and not others[..at].has(other)
    prove identical(@equations[other], (old @equations)[other]) and @equations[other].has(chosen)

    // Equal coefficients cancel if the pivot is added twice, and 1 and 2 if it's added once.
    multiple = if @equations[other].get(chosen) == pivot.get(chosen) { 2 } else { 1 }
    prove (coefficient_of(@equations[other], chosen) + multiple * coefficient_of(pivot, chosen)) % 3
      == 0
    @add_multiple(other, multiple, pivot)
    prove coefficient_of(@equations[other], chosen) == 0
    prove is_reduced(@equations[other], (old @equations)[other], pivot, chosen)
  }

  prove every each: Size {
    if each < @equations.size and each != index and not others.has(each) {
      is_sum(@equations[each], (old @equations)[each], 0, pivot)
    }
  }

  proof elimination_triples(@equations, old @equations, @users.size, index, chosen)
  others
}

fn System.add_multiple(edit self, index: Size, multiple: Coefficient, pivot: Equation) {
  proved require index < @equations.size
  claim only_changes(self, old self, index)
  claim is_sum(@equations[index], (old @equations)[index], multiple, pivot)

  for unknown, coefficient in pivot {
    invariant only_changes(self, old self, index)
    invariant every each: Size {
      before = coefficient_of((old @equations)[index], each)
      coefficient_of(@equations[index], each)
        == if _rest.has(each) {
          before
        } else {
          (before + multiple * coefficient_of(pivot, each)) % 3
        }
    }

    @add_term(index, unknown, multiple * coefficient)
  }
}

spec fn only_changes(after: System, before: System, index: Size) -> Bool {
  after.users.size == before.users.size
    and after.equations.size == before.equations.size
    and every other in 0..before.equations.size {
      other == index or identical(after.equations[other], before.equations[other])
    }
}

fn System.add_term(edit self, index: Size, unknown: Size, amount: Size) {
  claim only_changes(self, old self, index)
  claim every each: Size {
    coefficient_of(@equations[index], each)
      == (coefficient_of((old @equations)[index], each) + if each == unknown { amount } else { 0 })
        % 3
  }

  before = @equations[index].get(unknown) else 0
  if Coefficient.of((before + amount) % 3) is some(coefficient) {
    @equations[index][unknown] = coefficient
    if before == 0 { @users[unknown].add(index) }
  } else {
    _ = @equations[index].swap_remove(unknown)
    _ = @users[unknown].swap_remove(index)
  }
}
