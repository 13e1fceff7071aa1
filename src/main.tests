// These tests run the real main on a simulated machine.
import server/scenarios { CommandResult, run_command, write_file }
import ./samples { Sample }

// Runs commands on a machine that has a file for each sample.
fn with_samples(scene: fn()) {
  scenarios.run(main, autostart: false, () => {
    for sample in Sample.all { write_file(sample.name, sample.drawn()) }
    scene()
  })
}

fn printed(lines: [Str]) -> CommandResult { CommandResult { stdout: lines.join("\n") + "\n" } }

fn refused(exit_code: u8, message: Str) -> CommandResult {
  CommandResult { exit_code, stderr: "knots: {message}\n" }
}

test "show describes a link" with scenarios {
  with_samples(() => {
    expect run_command("show hopf") == printed([
      "Loops: 2",
      "  loop 1: starts at line 1, column 1",
      "  loop 2: starts at line 3, column 5",
      "Crossings: 2",
      "  crossing 1: negative, at line 3, column 9",
      "  crossing 2: negative, at line 5, column 5",
      "Code:",
      "  loop 1: U1- O2-",
      "  loop 2: O1- U2-",
      "Linking numbers:",
      "  loops 1 and 2: -1",
      "Three-colorings: 3",
    ])
  })
}

test "show reads a plain loop from standard input" with scenarios {
  with_samples(() => {
    expect run_command("show -", input: Sample.unknot.drawn()) == printed([
      "Loops: 1",
      "  loop 1: starts at line 1, column 1",
      "Crossings: 0",
      "Code:",
      "  loop 1: no crossings",
      "Three-colorings: 3",
    ])
  })
}

test "show doesn't list each pair of loops that don't cross" with scenarios {
  with_samples(() => {
    shown = run_command("show -", input: Sample.hopf.drawn() + Sample.unknot.drawn()).stdout
    expect shown.contains("Linking numbers:\n  loops 1 and 2: -1\n  loops that don't cross: 0\n")
  })
}

test "simplify removes a twist, and keeps the other crossings' numbers" with scenarios {
  with_samples(() => {
    expect run_command("show twisted_trefoil").stdout
      .contains("  loop 1: O1+ U2+ O3+ U1+ O4- U4- O2+ U3+\nThree-colorings: 9\n")
    expect run_command("simplify twisted_trefoil") == printed([
      "Twists removed: 1",
      "  crossing 4",
      "Crossings left: 3",
      "Code:",
      "  loop 1: O1+ U2+ O3+ U1+ O2+ U3+",
      "Three-colorings: 9",
    ])
  })
}

test "compare says which counts prove two drawings different" with scenarios {
  with_samples(() => {
    expect run_command("compare trefoil -", input: Sample.unknot.drawn()) == printed([
      "Loops: 1 versus 1",
      "Three-colorings: 9 versus 3",
      "Different: the coloring counts prove that neither can be deformed into the other.",
    ])
    expect run_command("compare hopf borromean") == printed([
      "Loops: 2 versus 3",
      "Three-colorings: 3 versus 3",
      "Linking numbers, without signs or zeros: 1 versus none",
      "Different: the loop counts and linking numbers prove that neither can be deformed into "
        + "the other.",
    ])
  })
}

test "compare never says that two drawings are the same" with scenarios {
  with_samples(() => {
    expect run_command("compare unknot " + each("figure_eight", "unknot")) == printed([
      "Loops: 1 versus 1",
      "Three-colorings: 3 versus 3",
      "Inconclusive: these counts match, but different knots can share them.",
    ])
  })
}

test "a bad drawing exits with 1, and says where it's wrong" with scenarios {
  with_samples(() => {
    write_file("open", "+--\n|\n+--\n")
    expect run_command("show open")
      == refused(1, "open: line 1, column 3: the strand stops here, and nothing carries it on")
    expect run_command("compare trefoil open") == run_command("show open")
    write_file("binary", [u8(' '), 0xff])
    expect run_command("show binary")
      == refused(1, "binary: line 1, column 2: a drawing can only have -, |, + and spaces")
    expect run_command("show -") == refused(1, "standard input: there's no drawing")
  })
}

test "a missing file or a wrong command line exits with 2" with scenarios {
  with_samples(() => {
    expect run_command("show absent") == refused(2, "absent: no such file or folder")
    expect run_command("compare - -") == refused(2, "only one drawing can be standard input")
    expect run_command("show").exit_code == 2
    expect run_command("untie hopf").exit_code == 2
  })
}
