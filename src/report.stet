// The text that each command prints.
import ./code { Code, coloring_count }
import ./coloring
import ./compare { Comparison, Invariants, Property, Verdict }
import ./jones { Untwisted }
import ./linking
import ./polynomial { Polynomial }
import ./trace { Tracing }

pub fn describe(tracing: Tracing) -> Text {
  claim ends_with_count(result.bytes, tracing.code)

  var report = "Loops: {tracing.starts.size}\n"
  for index, start in tracing.starts { report.add("  loop {index + 1}: starts at {start}\n") }

  report.add("Crossings: {tracing.crossings.size}\n")
  for index, at in tracing.crossings {
    report.add("  crossing {index + 1}: {tracing.code.signs[index].name}, at {at}\n")
  }

  report.add(code_section(tracing.code))
  report.add(linking_section(tracing.code))
  report + coloring_line(tracing.code)
}

// The count is worked out again from the shorter code, and isn't carried over.
pub fn simplify(take traced: Code) -> Text {
  claim ends_with_count(result.bytes, old traced)

  traced.remove_twists()
  removed = traced.removed_crossings()
  var report = "Twists removed: {removed.size}\n"
  for crossing in removed { report.add("  crossing {crossing + 1}\n") }

  report.add("Crossings left: {traced.crossings_left()}\n")
  report + code_section(traced) + coloring_line(traced)
}

fn coloring_line(traced: Code) -> Text {
  claim result.bytes == true_count_line(traced)

  "Three-colorings: {coloring.count(traced).decimal()}\n"
}

pub spec fn ends_with_count(report: [u8], traced: Code) -> Bool {
  appears_at(report, true_count_line(traced), report.size - true_count_line(traced).size)
}

pub spec fn true_count_line(traced: Code) -> [u8] {
  "Three-colorings: ".bytes
    + signed_decimal(coloring_count(traced.loops, traced.signs.size))
    + ['\n']
}

fn code_section(traced: Code) -> Text {
  var section = "Code:\n"
  for index, visits in traced.loops {
    listed = if visits.is_empty() { "no crossings" } else { traced.loop_text(index) }
    section.add("  loop {index + 1}: {listed}\n")
  }

  section
}

// A single loop has nothing to wind around, so a knot gets no such section.
fn linking_section(traced: Code) -> Text {
  loop_count = traced.loops.size
  if loop_count == 1 { return "" }

  pairs = linking.numbers(traced)
  var section = "Linking numbers:\n"
  for pair in pairs {
    section.add("  loops {pair.first + 1} and {pair.second + 1}: {pair.number}\n")
  }

  if pairs.size < loop_count * (loop_count - 1) / 2 { section.add("  loops that don't cross: 0\n") }
  section
}

pub fn jones_polynomial(untwisted: Untwisted) -> Text {
  found = untwisted.polynomial()
  report = "Jones polynomial: {found}\nDeterminant: {jones.determinant(found)}\n"
  if untwisted.code.loops.size > 1 { return report }
  report + "Crossings needed: at least {jones.crossings_needed(found)}\n"
}

pub fn comparison(compared: Comparison) -> Text {
  claim if compared.is_match() {
    result.ends_with("\nInconclusive: these counts match, but different knots can share them.\n")
  }

  (first, second) = (compared.first, compared.second)
  has_several_loops = first.loop_count > 1 or second.loop_count > 1
  var report = "Loops: {first.loop_count} versus {second.loop_count}\n"
  report.add("Three-colorings: {first.colorings.decimal()} versus {second.colorings.decimal()}\n")
  if has_several_loops {
    report.add("Linking numbers, without signs or zeros: ")
    report.add("{windings_text(first)} versus {windings_text(second)}\n")
  }

  report.add(polynomials_line(compared.polynomials, has_several_loops))
  report.add(verdict_line(compared.judge()))
  if compared.suggests_mirror_images() {
    report.add("They may be mirror images, but this doesn't prove it.\n")
  }

  report
}

fn polynomials_line(polynomials: (Polynomial, Polynomial)?, has_several_loops: Bool) -> Text {
  (first, second) =
    polynomials else return "Jones polynomial: not worked out, as a drawing is too large\n"
  label = if has_several_loops {
    "Jones polynomial, without directions"
  } else {
    "Jones polynomial"
  }

  "{label}: {first} versus {second}\n"
}

fn windings_text(invariants: Invariants) -> Text {
  if invariants.windings.is_empty() { return "none" }
  invariants.windings.map(number => "{number}").join(" ")
}

fn verdict_line(verdict: Verdict) -> Text {
  match verdict {
    :different(reasons) => {
      listed = in_words(reasons.map(reason => plural(reason)))
      "Different: the {listed} prove that neither can be deformed into the other.\n"
    }
    :inconclusive => "Inconclusive: these counts match, but different knots can share them.\n"
  }
}

// Writes a list as "a", "a and b" or "a, b and c".
fn in_words(items: [Str]) -> Text {
  if items.size <= 2 { return items.join(" and ") }
  "{items[..items.size - 1].join(", ")} and {items[items.size - 1]}"
}

table plural(property: Property) -> Str {
  :loop_count  => "loop counts"
  :colorings   => "coloring counts"
  :windings    => "linking numbers"
  :polynomials => "Jones polynomials"
}
