// The text that each command prints.
import ./code { Code }
import ./trace { Tracing }

pub fn describe(tracing: Tracing) -> Text {
  var report = "Loops: {tracing.starts.size}\n"
  for index, start in tracing.starts { report.add("  loop {index + 1}: starts at {start}\n") }

  report.add("Crossings: {tracing.crossings.size}\n")
  for index, at in tracing.crossings {
    report.add("  crossing {index + 1}: {tracing.code.signs[index].name}, at {at}\n")
  }

  report + code_section("Code", tracing.code)
}

fn code_section(title: Str, traced: Code) -> Text {
  var section = "{title}:\n"
  for index, visits in traced.loops {
    listed = if visits.is_empty() { "no crossings" } else { traced.loop_text(index) }
    section.add("  loop {index + 1}: {listed}\n")
  }

  section
}
