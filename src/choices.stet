// Every way to choose some colors, and how to compare two counts of them. None of this runs.
import ./code { Color }

pub spec fn all_choices(size: Int) -> [List<Color>] {
  claim every choice in result { choice.size == max(size, 0) }
  claim result.size == 3.power(max(size, 0))
  decreases size

  if size <= 0 { return [[]] }
  shorter = all_choices(size - 1)
  shorter.map(choice => choice + [:red])
    + shorter.map(choice => choice + [:green])
    + shorter.map(choice => choice + [:blue])
}

pub proof fn is_listed(choice: [Color]) {
  claim all_choices(choice.size).has(choice)
  decreases choice.size

  if choice.size > 0 { is_listed(choice[..choice.size - 1]) }
}

proof fn none_is_listed_twice(size: Int) {
  claim all_choices(size).all_distinct(choice => choice)
  decreases size

  if size > 0 { none_is_listed_twice(size - 1) }
}

// If each choice of one kind leads to one of another kind, and can be recovered from it, then there
// are no more of the first kind than of the second.
pub proof fn count_is_at_most(
  size: Int,
  is_first: fn([Color]) -> Bool,
  other_size: Int,
  is_second: fn([Color]) -> Bool,
  there: fn([Color]) -> [Color],
  back: fn([Color]) -> [Color],
) {
  require every choice in all_choices(size) {
    if is_first(choice) {
      there(choice).size == other_size
        and is_second(there(choice))
        and back(there(choice)) == choice
    }
  }

  claim all_choices(size).count(choice => is_first(choice))
    <= all_choices(other_size).count(choice => is_second(choice))

  firsts = all_choices(size).filter(choice => is_first(choice))
  seconds = all_choices(other_size).filter(choice => is_second(choice))
  none_is_listed_twice(size)
  prove firsts.all_distinct(choice => choice)
  prove every choice in firsts { seconds.has(there(choice)) } by { is_listed(there(choice)) }
  pigeonhole(firsts, choice => there(choice), seconds)
}
