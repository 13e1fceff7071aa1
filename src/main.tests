// These tests run the real main on a simulated machine.
import server/scenarios { CommandResult, run_command, write_file }
import ./samples { Sample, loops_apart, quoted }

// Runs commands on a machine that has a file for each sample.
fn with_samples(scene: fn()) {
  scenarios.run(main, autostart: false, () => {
    for sample in Sample.all { write_file(sample.name, sample.drawn()) }
    scene()
  })
}

fn printed(lines: [Str]) -> CommandResult { CommandResult { stdout: lines.join("\n") + "\n" } }

fn refused(exit_code: u8, message: Str) -> CommandResult {
  CommandResult { exit_code, stderr: "knots: {message}\n" }
}

test "show describes a link" with scenarios {
  with_samples(() => {
    expect run_command("show hopf") == printed([
      "Loops: 2",
      "  loop 1: starts at line 1, column 1",
      "  loop 2: starts at line 3, column 5",
      "Crossings: 2",
      "  crossing 1: negative, at line 3, column 9",
      "  crossing 2: negative, at line 5, column 5",
      "Code:",
      "  loop 1: U1- O2-",
      "  loop 2: O1- U2-",
      "Linking numbers:",
      "  loops 1 and 2: -1",
      "Three-colorings: 3",
    ])
  })
}

test "show reads a plain loop from standard input" with scenarios {
  with_samples(() => {
    expect run_command("show -", input: Sample.unknot.drawn()) == printed([
      "Loops: 1",
      "  loop 1: starts at line 1, column 1",
      "Crossings: 0",
      "Code:",
      "  loop 1: no crossings",
      "Three-colorings: 3",
    ])
  })
}

test "show doesn't list each pair of loops that don't cross" with scenarios {
  with_samples(() => {
    shown = run_command("show -", input: Sample.hopf.drawn() + Sample.unknot.drawn()).stdout
    expect shown.contains("Linking numbers:\n  loops 1 and 2: -1\n  loops that don't cross: 0\n")
  })
}

test "show lists loops that cross but don't wind around each other" with scenarios {
  with_samples(() => {
    write_file("a.txt", "{Sample.borromean.drawn()}\n|--|\n|  |\n|--|\n")
    expect run_command("show a.txt") == printed([
      "Loops: 4",
      "  loop 1: starts at line 1, column 1",
      "  loop 2: starts at line 3, column 9",
      "  loop 3: starts at line 5, column 5",
      "  loop 4: starts at line 13, column 1",
      "Crossings: 6",
      "  crossing 1: positive, at line 3, column 13",
      "  crossing 2: negative, at line 5, column 13",
      "  crossing 3: negative, at line 7, column 9",
      "  crossing 4: positive, at line 7, column 5",
      "  crossing 5: positive, at line 9, column 17",
      "  crossing 6: negative, at line 5, column 9",
      "Code:",
      "  loop 1: O1+ U2- O3- U4+",
      "  loop 2: U1+ O5+ U3- O6-",
      "  loop 3: U6- O2- U5+ O4+",
      "  loop 4: no crossings",
      "Linking numbers:",
      "  loops 1 and 2: 0",
      "  loops 1 and 3: 0",
      "  loops 2 and 3: 0",
      "  loops that don't cross: 0",
      "Three-colorings: 9",
    ])
  })
}

test "simplify removes a twist, and keeps the other crossings' numbers" with scenarios {
  with_samples(() => {
    expect run_command("show twisted_trefoil").stdout
      .contains("  loop 1: O1+ U2+ O3+ U1+ O4- U4- O2+ U3+\nThree-colorings: 9\n")
    expect run_command("simplify twisted_trefoil") == printed([
      "Twists removed: 1",
      "  crossing 4",
      "Crossings left: 3",
      "Code:",
      "  loop 1: O1+ U2+ O3+ U1+ O2+ U3+",
      "Three-colorings: 9",
    ])
  })
}

test "simplify reads a drawing with a byte-order mark and no-break spaces" with scenarios {
  with_samples(() => {
    lines = [
      "\u{feff}+-----+  +----+ +--+",
      "|     |  |    | |  |",
      "|  +-\u{a0}|\u{a0}-+  +---+  |",
      "|  |  |     | |    |",
      "+--+  +-----+ +----+",
    ]
    expect run_command("simplify -", input: lines.join("\n") + "\n") == printed([
      "Twists removed: 2",
      "  crossing 1",
      "  crossing 2",
      "Crossings left: 0",
      "Code:",
      "  loop 1: no crossings",
      "Three-colorings: 3",
    ])
  })
}

test "jones prints a knot's polynomial, its determinant and the crossings that it needs"
    with scenarios {
  with_samples(() => {
    expect run_command("jones " + each("trefoil", "twisted_trefoil")) == printed([
      "Jones polynomial: t + t^3 - t^4",
      "Determinant: 3",
      "Crossings needed: at least 3",
    ])
    expect run_command("jones unknot")
      == printed(["Jones polynomial: 1", "Determinant: 1", "Crossings needed: at least 0"])
  })
}

test "jones gives no count of crossings for a link" with scenarios {
  with_samples(() => {
    expect run_command("jones -", input: quoted(Sample.hopf.drawn()))
      == printed(["Jones polynomial: -t^(-5/2) - t^(-1/2)", "Determinant: 2"])
    expect run_command("jones -", input: loops_apart(2))
      == printed(["Jones polynomial: -t^(-1/2) - t^(1/2)", "Determinant: 0"])
  })
}

test "jones is exact on a weave of 100 crossings" with scenarios {
  with_samples(() => {
    expect run_command("jones weave") == printed([
      "Jones polynomial: t^20 - 40t^21 + 820t^22 - 11440t^23 + 121850t^24 - 1054768t^25"
        + " + 7717776t^26 - 49041927t^27 + 276027959t^28 - 1396963753t^29 + 6433013276t^30"
        + " - 27214690233t^31 + 106606315527t^32 - 389247737943t^33 + 1332200299858t^34"
        + " - 4294387570621t^35 + 13092594009207t^36 - 37889007525595t^37 + 104409058579414t^38"
        + " - 274731861718355t^39 + 691978164954245t^40 - 1671985234126987t^41"
        + " + 3882994525172135t^42 - 8682395182174815t^43 + 18720278219709768t^44"
        + " - 38973830688259961t^45 + 78441191154710801t^46 - 152787723410210842t^47"
        + " + 288280323567765672t^48 - 527331523657637074t^49 + 935856989326559435t^50"
        + " - 1612372837127325018t^51 + 2698275634761457160t^52 - 4388041259927365126t^53"
        + " + 6937193179113681155t^54 - 10664961490052275079t^55 + 15947825273625104255t^56"
        + " - 23199943704490838131t^57 + 32837218492717483942t^58 - 45223707819674518583t^59"
        + " + 60602431896619829190t^60 - 79017006937134613855t^61 + 100235284841778662206t^62"
        + " - 123690083189099918927t^63 + 148453741282672601633t^64 - 173261341586494290649t^65"
        + " + 196591316845245790443t^66 - 216802206726275605703t^67 + 232312191776238844651t^68"
        + " - 241796466524969110539t^69 + 244369735678234047439t^70 - 239719868939451429085t^71"
        + " + 228165316561871428558t^72 - 210622451809079305631t^73 + 188486636069429629045t^74"
        + " - 163448169384583403149t^75 + 137276932206893079612t^76 - 111614233468031811361t^77"
        + " + 87806203983456665625t^78 - 66801573826558552289t^79 + 49121334626008624221t^80"
        + " - 34892834525749183965t^81 + 23929902319006683735t^82 - 15835658193108850241t^83"
        + " + 10105790715564441654t^84 - 6215681803110885819t^85 + 3682422403970970471t^86"
        + " - 2100114672131481312t^87 + 1152258869892909657t^88 - 607827732747362650t^89"
        + " + 308070120011143628t^90 - 149919276958353010t^91 + 69997670133891224t^92"
        + " - 31331342834133228t^93 + 13432520858810228t^94 - 5510419891753652t^95"
        + " + 2160554012252628t^96 - 808588871056844t^97 + 288409112185477t^98 - 97866339712447t^99"
        + " + 31527636669599t^100 - 9618643531491t^101 + 2771024561813t^102 - 751245715115t^103"
        + " + 190885403743t^104 - 45238334519t^105 + 9941523674t^106 - 2011583558t^107"
        + " + 371514376t^108 - 61946088t^109 + 9194828t^110 - 1192495t^111 + 131681t^112"
        + " - 11919t^113 + 832t^114 - 40t^115 + t^116",
      "Determinant: 3544863978266468352000",
    ])
  })
}

test "jones exits with 4 for a drawing that's too large" with scenarios {
  with_samples(() => {
    limit = "left after simplify, and the limit is 20 loops and 100 crossings"
    write_file("many", loops_apart(21))
    expect run_command("jones many") == refused(
      4,
      "many: too large for the Jones polynomial: it has 21 loops and 0 crossings {limit}",
    )
    expect run_command("jones -", input: Sample.twisted_trefoil.drawn().repeat(34)) == refused(
      4,
      "standard input: too large for the Jones polynomial: it has 34 loops and 102 crossings {limit}",
    )
  })
}

test "compare says which counts prove two drawings different" with scenarios {
  with_samples(() => {
    expect run_command("compare trefoil -", input: Sample.unknot.drawn()) == printed([
      "Loops: 1 versus 1",
      "Three-colorings: 9 versus 3",
      "Jones polynomial: t + t^3 - t^4 versus 1",
      "Different: the coloring counts and Jones polynomials prove that neither can be deformed into the other.",
    ])
    expect run_command("compare hopf borromean") == printed([
      "Loops: 2 versus 3",
      "Three-colorings: 3 versus 3",
      "Linking numbers, without signs or zeros: 1 versus none",
      "Jones polynomial, without directions: -t^-1 - t versus -t^-3 + 3t^-2 - 2t^-1 + 4 - 2t + 3t^2 - t^3",
      "Different: the loop counts, linking numbers and Jones polynomials prove that neither can be deformed into the other.",
    ])
  })
}

test "compare tells the figure-eight from a plain loop" with scenarios {
  with_samples(() => {
    expect run_command("compare figure_eight unknot") == printed([
      "Loops: 1 versus 1",
      "Three-colorings: 3 versus 3",
      "Jones polynomial: t^-2 - t^-1 + 1 - t + t^2 versus 1",
      "Different: the Jones polynomials prove that neither can be deformed into the other.",
    ])
  })
}

test "compare tells a trefoil from its mirror image" with scenarios {
  with_samples(() => {
    expect run_command("compare trefoil mirrored_trefoil") == printed([
      "Loops: 1 versus 1",
      "Three-colorings: 9 versus 9",
      "Jones polynomial: t + t^3 - t^4 versus -t^-4 + t^-3 + t^-1",
      "Different: the Jones polynomials prove that neither can be deformed into the other.",
      "They may be mirror images, but this doesn't prove it.",
    ])
  })
}

test "compare lists all four reasons" with scenarios {
  with_samples(() => {
    expect run_command("compare trefoil hopf") == printed([
      "Loops: 1 versus 2",
      "Three-colorings: 9 versus 3",
      "Linking numbers, without signs or zeros: none versus 1",
      "Jones polynomial, without directions: t + t^3 - t^4 versus -t^-1 - t",
      "Different: the loop counts, coloring counts, linking numbers and Jones polynomials prove that neither can be deformed into the other.",
    ])
  })
}

test "compare never says that two drawings are the same" with scenarios {
  with_samples(() => {
    (name, polynomial) = each(("unknot", "1"), ("figure_eight", "t^-2 - t^-1 + 1 - t + t^2"))
    expect run_command("compare {name} {name}") == printed([
      "Loops: 1 versus 1",
      "Three-colorings: 3 versus 3",
      "Jones polynomial: {polynomial} versus {polynomial}",
      "Inconclusive: these counts match, but different knots can share them.",
    ])
  })
}

test "compare ignores which way the loops were followed" with scenarios {
  with_samples(() => {
    write_file(
      "a",
      """
              +------+
              |      |
            +-|--+   |
            | |  |   |
            | |  |   |
        +---|-+  |   |
        |   |    |   |
        | +------+   |
        | | |        |
        | | |        |
        | | |        |
        +-|----------+
          | |
          | |
          | |
          +-+
        """,
    )
    write_file(
      "b",
      """
            +-----+
            |     |
        +-------+ |
        |   |   | |
        +---|---|----+
            |   | |  |
            |   | +----+
            |   |    | |
            |   |    | |
            |   +----+ |
            |          |
            |          |
            |          |
            +----------+
        """,
    )
    expect run_command("jones a").stdout != run_command("jones b").stdout
    polynomial = "-t^(-5/2) + t^(-3/2) - t^(-1/2) - t^(3/2)"
    expect run_command("compare a b") == printed([
      "Loops: 2 versus 2",
      "Three-colorings: 3 versus 3",
      "Linking numbers, without signs or zeros: 2 versus 2",
      "Jones polynomial, without directions: {polynomial} versus {polynomial}",
      "Inconclusive: these counts match, but different knots can share them.",
    ])
  })
}

test "compare judges by the other properties if a drawing is too large" with scenarios {
  with_samples(() => {
    expect run_command("compare - hopf", input: loops_apart(21)) == printed([
      "Loops: 21 versus 2",
      "Three-colorings: 10460353203 versus 3",
      "Linking numbers, without signs or zeros: none versus 1",
      "Jones polynomial: not worked out, as a drawing is too large",
      "Different: the loop counts, coloring counts and linking numbers prove that neither can be deformed into the other.",
    ])
  })
}

test "a bad drawing exits with 1, and says where it's wrong" with scenarios {
  with_samples(() => {
    write_file("open", "+--\n|\n+--\n")
    expect run_command("show open")
      == refused(1, "open: line 1, column 3: the strand stops here, and nothing carries it on")
    expect run_command("compare trefoil open") == run_command("show open")
    expect run_command("jones open") == run_command("show open")

    // The dash keeps this line from being skipped as words.
    write_file("binary", [u8(' '), 0xff, '-'])
    expect run_command("show binary")
      == refused(1, "binary: line 1, column 2: a drawing can only have -, |, + and spaces")
    expect run_command("show -") == refused(1, "standard input: there's no drawing")
  })
}

test "a missing file or a wrong command line exits with 2" with scenarios {
  with_samples(() => {
    expect run_command("show absent") == refused(2, "absent: no such file or folder")
    expect run_command("jones absent") == run_command("show absent")
    expect run_command("compare - -") == refused(2, "only one drawing can be standard input")
    expect run_command("show").exit_code == 2
    expect run_command("untie hopf").exit_code == 2
  })
}

const greeting =
  "Date: Sat, 9 Jan 2027 10:15:00 +0100\nSubject: Re: a left-handed knot?\n\nDear colleague,\n\n"

test "show skips the words of a mail, and counts lines from its top" with scenarios {
  with_samples(() => {
    write_file("mail.txt", "{greeting}{Sample.trefoil.drawn()}\nBest wishes\n")
    expect run_command("show mail.txt") == printed([
      "Loops: 1",
      "  loop 1: starts at line 6, column 1",
      "Crossings: 3",
      "  crossing 1: positive, at line 8, column 9",
      "  crossing 2: positive, at line 10, column 13",
      "  crossing 3: positive, at line 12, column 5",
      "Code:",
      "  loop 1: O1+ U2+ O3+ U1+ O2+ U3+",
      "Three-colorings: 9",
    ])
  })
}

const saved_mail: [u8] = embed "../drawings/saved-mail.txt"

test "the mail that README.md shows is read as the trefoil that it quotes" with scenarios {
  with_samples(() => {
    write_file("mail.txt", saved_mail)
    expect run_command("jones mail.txt") == run_command("jones trefoil")
  })
}

test "jones skips words in any alphabet, right next to the drawing" with scenarios {
  with_samples(() => {
    mail = "My figure-eight:\n{Sample.figure_eight.drawn()}\tIs it 4_1?\nСпасибо\n2027\n"
    expect run_command("jones -", input: mail) == printed([
      "Jones polynomial: t^-2 - t^-1 + 1 - t + t^2",
      "Determinant: 5",
      "Crossings needed: at least 4",
    ])
  })
}

test "two drawings with a sentence between them aren't taken for one link" with scenarios {
  with_samples(() => {
    (first, second) = (Sample.trefoil.drawn(), Sample.unknot.drawn())
    write_file("mail.txt", "Hello,\n\nIs this knot\n\n{first}\nthe same as this one?\n\n{second}")
    expect run_command("jones mail.txt")
      == refused(1, "mail.txt: line 15, column 1: a drawing can only have -, |, + and spaces")
  })
}

test "a fault's line counts from the top of the mail" with scenarios {
  with_samples(() => {
    broken = Sample.trefoil.drawn().replace("|   |       |   |", "|   |       |")
    write_file("mail.txt", "{greeting}{broken}\nBest wishes\n")
    expect run_command("show mail.txt") == refused(
      1,
      "mail.txt: line 10, column 17: a + must join one dash to one bar (to cross, leave a gap in the lower strand)",
    )
  })
}

const signature = "-- \nTopology group\n+---------+\n| Room 12 |\n+---------+\n===========\n"

test "show reads a quoted drawing above a quoted signature" with scenarios {
  with_samples(() => {
    original = "Two loops, as promised.\n\n{Sample.hopf.drawn()}\n{signature}"
    trimmed = quoted(original).replace("> \n", ">\n")
    write_file("reply.txt", "On Friday you wrote:\n{trimmed}")
    expect run_command("show reply.txt") == printed([
      "Loops: 2",
      "  loop 1: starts at line 4, column 3",
      "  loop 2: starts at line 6, column 7",
      "Crossings: 2",
      "  crossing 1: negative, at line 6, column 11",
      "  crossing 2: negative, at line 8, column 7",
      "Code:",
      "  loop 1: U1- O2-",
      "  loop 2: O1- U2-",
      "Linking numbers:",
      "  loops 1 and 2: -1",
      "Three-colorings: 3",
    ])
  })
}

test "simplify skips a signature in a mail with CR LF line ends" with scenarios {
  with_samples(() => {
    signed = "--\nSent from the train\n--------------------\n"
    mail = "Hello,\n\n{Sample.twisted_trefoil.drawn()}\n{signed}"
    write_file("mail.txt", mail.replace("\n", "\r\n"))
    expect run_command("simplify mail.txt") == printed([
      "Twists removed: 1",
      "  crossing 4",
      "Crossings left: 3",
      "Code:",
      "  loop 1: O1+ U2+ O3+ U1+ O2+ U3+",
      "Three-colorings: 9",
    ])
  })
}

test "compare reads two mails" with scenarios {
  with_samples(() => {
    write_file("a.txt", "Here is mine.\n\n{Sample.trefoil.drawn()}\n{signature}")
    write_file("b.txt", "{Sample.mirrored_trefoil.drawn()}\nAnd that was the other one.\n")
    expect run_command("compare a.txt b.txt") == printed([
      "Loops: 1 versus 1",
      "Three-colorings: 9 versus 9",
      "Jones polynomial: t + t^3 - t^4 versus -t^-4 + t^-3 + t^-1",
      "Different: the Jones polynomials prove that neither can be deformed into the other.",
      "They may be mirror images, but this doesn't prove it.",
    ])
  })
}

test "a signature's box isn't a drawing" with scenarios {
  with_samples(() => {
    expect run_command("show -", input: "Sorry, I forgot to paste it.\n\n{signature}")
      == refused(1, "standard input: there's no drawing")
  })
}

test "show keeps a narrow loop, and skips a signature with a box of bars" with scenarios {
  with_samples(() => {
    trefoil = Sample.trefoil.drawn().replace("+", " ")
    boxed = "--\n|------|\n| Room |\n|------|\n"
    write_file("mail.txt", "Two loops:\n\n{trefoil}\n --\n|  |\n --\n\n{boxed}")
    expect run_command("show mail.txt") == printed([
      "Loops: 2",
      "  loop 1: starts at line 3, column 1",
      "  loop 2: starts at line 13, column 1",
      "Crossings: 3",
      "  crossing 1: positive, at line 5, column 9",
      "  crossing 2: positive, at line 7, column 13",
      "  crossing 3: positive, at line 9, column 5",
      "Code:",
      "  loop 1: O1+ U2+ O3+ U1+ O2+ U3+",
      "  loop 2: no crossings",
      "Linking numbers:",
      "  loops that don't cross: 0",
      "Three-colorings: 27",
    ])
  })
}

test "a -- that may be a broken loop's top is refused, and not skipped" with scenarios {
  with_samples(() => {
    (below, column) = each(("-- \n|| Topology group ||\n", 1), (" --\n--\n|    |\n ----\n", 2))
    write_file("mail.txt", "{Sample.trefoil.drawn()}\n{below}")
    expect run_command("show mail.txt") == refused(
      1,
      "mail.txt: line 11, column {column}: the strand stops here, and nothing carries it on",
    )
  })
}

test "a line of just > ends a deeper signature" with scenarios {
  with_samples(() => {
    write_file("mail.txt", "> > --\n> > Al\n>\n{quoted(quoted(Sample.mirrored_trefoil.drawn()))}")
    expect run_command("jones mail.txt") == printed([
      "Jones polynomial: -t^-4 + t^-3 + t^-1",
      "Determinant: 3",
      "Crossings needed: at least 3",
    ])
  })
}

test "a quoted signature doesn't hide the reply below it" with scenarios {
  with_samples(() => {
    original = quoted("{Sample.trefoil.drawn()}-- \nAl\n")
    write_file("mail.txt", "{original}No, I meant this one:\n{Sample.mirrored_trefoil.drawn()}")
    expect run_command("jones mail.txt")
      == refused(1, "mail.txt: line 12, column 1: a drawing can only have -, |, + and spaces")
  })
}

test "show reads a reply between a quoted signature and its own" with scenarios {
  with_samples(() => {
    original = "> Which one did you mean?\n> -- \n> +---------+\n\n> | Room 12 |\n>> =========\n"
    reply = "This one:\n{Sample.mirrored_trefoil.drawn()}\n-- \nBo\n"
    write_file("mail.txt", "{original}\n{reply}\n{quoted(Sample.trefoil.drawn())}")
    expect run_command("show mail.txt") == printed([
      "Loops: 1",
      "  loop 1: starts at line 9, column 9",
      "Crossings: 3",
      "  crossing 1: negative, at line 15, column 13",
      "  crossing 2: negative, at line 13, column 5",
      "  crossing 3: negative, at line 11, column 9",
      "Code:",
      "  loop 1: U1- O2- U3- O1- U2- O3-",
      "Three-colorings: 9",
    ])
  })
}

test "a reply's drawing isn't joined to the one that it quotes" with scenarios {
  with_samples(() => {
    write_file("mail.txt", "{quoted(Sample.trefoil.drawn())}\n{Sample.mirrored_trefoil.drawn()}")
    expect run_command("simplify mail.txt") == refused(
      1,
      "mail.txt: line 11, column 9: the quoting differs from the drawing's first line, so this may be another drawing",
    )
  })
}

test "notes beside a loop don't make it vanish" with scenarios {
  with_samples(() => {
    (noted, place) = each(
      ("+--+  This is the\n|  |  second loop,\n+--+  unlinked.\n", "line 11, column 7"),
      ("--\n|| loop\n--\n", "line 12, column 4"),
    )
    write_file("mail.txt", "{Sample.trefoil.drawn()}\n{noted}")
    expect run_command("show mail.txt")
      == refused(1, "mail.txt: {place}: a drawing can only have -, |, + and spaces")
  })
}

test "a label or a typo on a drawing's edge doesn't give another knot" with scenarios {
  with_samples(() => {
    (mail, place) = each(
      ("+-----+\n| +-+ |\n| | | |\n+-- |-+\n  +-+  left-handed\n", "line 5, column 8"),
      ("+-----+\n| +-+ |\n| | | |\n+-- |-+\n  +xx\n", "line 5, column 4"),
      ("  +x+\n+-----+\n|     |\n+-- |-+\n  | |\n  +-+\n", "line 1, column 4"),
      ("  +-+  A\n+-----+\n|     |\n+-- |-+\n  | |\n  +-+\n", "line 1, column 8"),
      ("+------+\n| +--+ |\n| |  | |\n+--  |-+\n  |  l\n   --\n", "line 5, column 6"),
      ("   x\n -| |-\n| | | |\n -|-|-\n   -\n", "line 1, column 4"),
    )
    write_file("mail.txt", mail)
    expect run_command("{each("show", "jones")} mail.txt") == refused(
      1,
      "mail.txt: {place}: a drawing with mixed corners may go on into this line, so leave an empty line between it and any words",
    )
  })
}

test "a typo on the edge of a drawing whose corners are all alike is refused" with scenarios {
  with_samples(() => {
    write_file("a.txt", "  |x|\n|-| |-|\n| | |-|\n| |\n|-|\n")
    expect run_command("jones a.txt")
      == refused(1, "a.txt: line 1, column 4: a drawing can only have -, |, + and spaces")
  })
}

test "words may touch a drawing whose corners are all alike" with scenarios {
  with_samples(() => {
    mixed = " " + Sample.hopf.drawn()[1..]
    write_file("a.txt", "The left-handed one:\n\n{mixed}\nlk = -1\n")
    plain = Sample.hopf.drawn().replace("+", "-")
    write_file("b.txt", "The same, with plain corners:\n{plain}lk = -1\n")
    expect run_command("compare a.txt b.txt") == printed([
      "Loops: 2 versus 2",
      "Three-colorings: 3 versus 3",
      "Linking numbers, without signs or zeros: 1 versus 1",
      "Jones polynomial, without directions: -t^-1 - t versus -t^-1 - t",
      "Inconclusive: these counts match, but different knots can share them.",
    ])
  })
}

test "a rule or a mark of snipping doesn't get a mail refused" with scenarios {
  with_samples(() => {
    below = "________________________________\nFrom: Al\nSubject: a left-handed knot?\n"
    write_file("mail.txt", "> [...]\n\nHere it is.\n{Sample.trefoil.drawn()}{below}")
    expect run_command("jones mail.txt") == printed([
      "Jones polynomial: t + t^3 - t^4",
      "Determinant: 3",
      "Crossings needed: at least 3",
    ])
  })
}
