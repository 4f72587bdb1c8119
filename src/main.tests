// Worked examples of the whole command. The tests on made-up sites are in tests/.
import server/scenarios { CommandResult, run_command }
import ./tests/refusals { stopped }
import ./tests/tool { aim_at, sample, table_rows, with_tool }

const hillside: Str = embed "../examples/hillside.book"
const readme: Str = embed "../README.md"

// The loop and its checks

test "levels prints the reduced book" with scenarios {
  stdout = """
    Setup  Point   Back  Inter   Fore  Correction  Line of sight   Level
    1      TBM    1.425                     -2 mm         51.423  50.000
           HOUSE         1.310                                    50.113
           P1            1.462                                    49.961
           CP1                  1.980                             49.443
    2      CP1    1.210                     -1 mm         50.652  49.443
           P2            0.935                                    49.717
           P3            0.940                                    49.712
           TANK          1.105                                    49.547
           CP2                  1.655                             48.997
    3      CP2    2.105                     -2 mm         51.100  48.997
           TBM                  1.100                             50.000

    Closing error +5 mm over 3 setups, within the limit of 10 mm.

    """
  with_tool(() => {
    expect run_command("levels murphy.book") == CommandResult { stdout }
  })
}

test "an excessive closing error prints no figures" with scenarios {
  command = each("levels -", "plan -")
  with_tool(() => {
    expect run_command(command, input: sample.replace("1.100", "1.116"))
      == refusals.bad_loop("-11 mm", limit: 10)
  })
}

test "the loop's error is reported ahead of a bad check" with scenarios {
  input = sample.replace("1.100", "1.116").replace("fs CP2", "is P1 0.792\nfs CP2")
  with_tool(() => {
    expect run_command("levels -", input: input) == refusals.bad_loop("-11 mm", limit: 10)
  })
}

test "a check on the benchmark is refused a millimeter over the limit" with scenarios {
  with_tool(() => {
    expect run_command("plan -", input: sample.replace("fs CP2", "is TBM 0.644\nfs CP2"))
      == refusals.bad_check(2, "the benchmark", "+11 mm", limit: 10)
  })
}

test "two slips can't cancel out if a check on the benchmark shows one" with scenarios {
  command = each("levels -", "plan -")
  slipped = sample.replace("1.980", "1.880").replace("fs CP2   1.655", "is TBM 0.652\nfs CP2 1.755")
  with_tool(() => {
    expect run_command(command, input: slipped)
      == refusals.bad_check(2, "the benchmark", "+103 mm", limit: 10)
  })
}

// Two foresights are misread by 100 mm, which only the sights on lines 9 and 16 can show.
fn slipped_book(first_name: Str, second_name: Str) -> Text {
  sample
    .replace("fs CP1   1.980", "is {first_name} 1.200\nfs CP1 2.080")
    .replace("fs CP2   1.655", "is {second_name} 0.430\nfs CP2 1.555")
}

test "two slips can't cancel out if a check on any other point shows one" with scenarios {
  command = each("levels -", "plan -")
  with_tool(() => {
    expect run_command(command, input: slipped_book("GATE", "GATE"))
      == refusals.bad_check(2, "GATE", "-100 mm", limit: 10)
  })
}

test "a foresight on a point that was sighted before is a check" with scenarios {
  command = each("levels -", "plan -")
  with_tool(() => {
    expect run_command(command, input: sample.replace("fs CP1", "is CP2 2.436\nfs CP1"))
      == refusals.bad_check(2, "CP2", "+11 mm", limit: 10)
    expect run_command(command, input: sample.replace("fs CP1", "is CP2 2.435\nfs CP1")).exit_code
      == 0
  })
}

test "a name that only looks the same can't hide a bad check" with scenarios {
  command = each("levels -", "plan -")
  (first_name, second_name, code) = each(
    ("GATE", "GATE\u{a0}", "U+00A0"),
    ("GATE", "GA\u{200b}TE", "U+200B"),
    ("GATE", "\u{200e}GATE\u{a0}", "U+200E"),
    ("TÓBAR", "TO\u{301}BAR", "U+0301"),
  )
  with_tool(() => {
    expect run_command(command, input: slipped_book(first_name, second_name))
      == refusals.odd_character(16, code)
  })
}

test "a change of case can't hide a bad check" with scenarios {
  command = each("levels -", "plan -")
  (first_name, second_name) = each(("GATE", "Gate"), ("TÓBAR", "TóBAR"))
  with_tool(() => {
    expect run_command(command, input: slipped_book(first_name, second_name)) == stopped(
      2,
      "line 16: {second_name} differs only in case from {first_name}. "
        + "Spell them alike if they're one point, or else rename one",
    )
  })
}

test "a name with a fada and one without are two points" with scenarios {
  input = sample
      .replace("fs CP1", "is TÓBAR 1.200\nfs CP1")
      .replace("fs CP2", "is TÓBAR 0.430\nis TOBAR 0.900\nis bóthar/2 1.000\nfs CP2")
    + "# Seán’s well,\u{a0}by the gate"
  stdout = """
    Setup  Point      Back  Inter   Fore  Correction  Line of sight   Level
    1      TBM       1.425                     -2 mm         51.423  50.000
           HOUSE            1.310                                    50.113
           P1               1.462                                    49.961
           TÓBAR            1.200                                    50.223
           CP1                     1.980                             49.443
    2      CP1       1.210                     -1 mm         50.652  49.443
           P2               0.935                                    49.717
           P3               0.940                                    49.712
           TANK             1.105                                    49.547
           TÓBAR            0.430                                    50.222
           TOBAR            0.900                                    49.752
           bóthar/2         1.000                                    49.652
           CP2                     1.655                             48.997
    3      CP2       2.105                     -2 mm         51.100  48.997
           TBM                     1.100                             50.000

    Closing error +5 mm over 3 setups, within the limit of 10 mm.

    """
  with_tool(() => {
    expect run_command("levels -", input: input) == CommandResult { stdout }
  })
}

// Reading the book

test "a book that can't be read exits with 2" with scenarios {
  with_tool(() => {
    expect run_command("levels x") == stopped(2, "\"x\": no such file or folder")
    expect run_command("levels -", input: "")
      == stopped(2, "the book needs a line like \"benchmark TBM 50.000\"")
    expect run_command("levels -", input: sample.replace("1.462", "1,462")) == stopped(
      2,
      "line 8: expected meters to at most three places, such as 1.425, but found \"1,462\"",
    )

    scenarios.write_file("latin1.book", [u8(0xe1)])
    expect run_command("levels latin1.book") == stopped(2, "the book isn't UTF-8 text")
  })
}

test "a figure with an exponent is refused" with scenarios {
  command = each("levels -", "plan -")
  with_tool(() => {
    expect run_command(command, input: sample.replace("1.462", "1.4e0"))
      == stopped(2, "line 8: expected a figure with no exponent, but found \"1.4e0\"")
  })
}

test "a figure may have a plus, a bare point or spare zeros" with scenarios {
  figure = each("+.5", ".5", "0.50000", "00.5")
  with_tool(() => {
    expected = run_command("plan - --backsight TBM 0.500", input: sample.replace("1.462", "0.500"))
    expect expected.exit_code == 0
    expect run_command("plan - --backsight TBM {figure}", input: sample.replace("1.462", figure))
      == expected
  })
}

test "a comment that touches a figure is refused" with scenarios {
  command = each("levels -", "plan -")
  figure = each("1.4#0", "1.425# gate")
  with_tool(() => {
    expect run_command(command, input: sample.replace("1.462", figure))
      == stopped(2, "line 8: a # touches the word before it. To start a comment, put a space first")
  })
}

test "a comment can't hide the peg in a hollow" with scenarios {
  hollow = sample.replace("0.935", "1.100")
  with_tool(() => {
    expect run_command("plan -", input: hollow).stderr.contains("the cover at P2 is 55 mm short")
    expect run_command("plan -", input: hollow.replace("\npeg P2", " # the gate\u{2028}peg P2"))
      == refusals.odd_line_break(29)
  })
}

test "an odd character or line break is reported ahead of a # that touches" with scenarios {
  odd_name = sample.replace("P1    1.462", "P1\u{a0}1.462# gate")
  odd_break = sample.replace("\npeg P2", "# gate\u{2028}peg P2")
  with_tool(() => {
    expect run_command("levels -", input: odd_name) == refusals.odd_character(8, "U+00A0")
    expect run_command("plan -", input: odd_break) == refusals.odd_line_break(29)
  })
}

test "a backdrop that isn't at a peg stops the plan, but not the levels" with scenarios {
  input = "{sample}backdrop CP1 300mm 900mm"
  with_tool(() => {
    expect run_command("plan -", input: input) == stopped(2, "line 33: CP1 isn't a peg")
    expect run_command("levels -", input: input) == run_command("levels murphy.book")
  })
}

test "an invert-at with no peg of its own stops the plan, but not the levels" with scenarios {
  stray = "{sample}invert-at CP1 49.000"
  once = "{sample}invert-at HOUSE 49.200\n"
  twice = "{once}invert-at HOUSE 49.200"
  with_tool(() => {
    expect run_command("plan -", input: stray) == stopped(2, "line 33: CP1 isn't a peg")
    expect run_command("plan -", input: twice)
      == stopped(2, "line 34: invert-at HOUSE was already given on line 33")
    for input in [stray, once, twice] {
      expect run_command("levels -", input: input) == run_command("levels murphy.book")
    }
  })
}

// The sheet

test "plan prints the readings to aim for, and each section's slopes" with scenarios {
  stdout = """
    Closing error +5 mm over 3 setups, within the limit of 10 mm.
    Least cover and worst slopes allow for setting the pipe 5 mm high or low.

                                     Invert  Least         Staff on  Staff on
    Peg    Distance  Ground  Invert   depth  cover  Setup    invert  pipe top
    HOUSE     0.000  50.113  49.222   0.891  0.779      1     2.201     2.094
    P1        6.000  49.961  49.082   0.879  0.767      1     2.341     2.234
    P2       12.000  49.717  48.942   0.775  0.663      2     1.710     1.603
    P3       18.000  49.712  48.802   0.910  0.798      2     1.850     1.743
    TANK     22.500  49.547  48.700   0.847  0.735      2     1.952     1.845

    From   To    Length   Fall   Slope  Worst steep  Worst flat
    HOUSE  P1     6.000  0.140  1:42.9       1:40.0      1:46.2
    P1     P2     6.000  0.140  1:42.9       1:40.0      1:46.2
    P2     P3     6.000  0.140  1:42.9       1:40.0      1:46.2
    P3     TANK   4.500  0.102  1:44.1       1:40.1      1:49.0

    A reading only holds until its tripod is moved. After that, sight a surveyed
    point and run this again with --backsight POINT METERS.

    """
  with_tool(() => {
    expect run_command("plan murphy.book") == CommandResult { stdout }
  })
}

fn indented(text: Str) -> Text {
  text.lines().map(line => if line.is_empty() { "\n" } else { "    {line}\n" }).join("")
}

test "README.md shows the whole of that book and its sheet" with scenarios {
  expect readme.contains(indented(sample))
  with_tool(() => {
    expect readme.contains(indented(run_command("plan murphy.book").stdout))
  })
}

test "the benchmark may be a peg, and pegs may be just far enough apart" with scenarios {
  input = sample.replace("peg HOUSE", "peg TBM").replace("22.5", "20.4")
  stdout = """
    Closing error +5 mm over 3 setups, within the limit of 10 mm.
    Least cover and worst slopes allow for setting the pipe 5 mm high or low.

                                    Invert  Least         Staff on  Staff on
    Peg   Distance  Ground  Invert   depth  cover  Setup    invert  pipe top
    TBM      0.000  50.000  49.170   0.830  0.718      3     1.930     1.823
    P1       6.000  49.961  49.030   0.931  0.819      1     2.393     2.286
    P2      12.000  49.717  48.890   0.827  0.715      2     1.762     1.655
    P3      18.000  49.712  48.750   0.962  0.850      2     1.902     1.795
    TANK    20.400  49.547  48.700   0.847  0.735      2     1.952     1.845

    From  To    Length   Fall   Slope  Worst steep  Worst flat
    TBM   P1     6.000  0.140  1:42.9       1:40.0      1:46.2
    P1    P2     6.000  0.140  1:42.9       1:40.0      1:46.2
    P2    P3     6.000  0.140  1:42.9       1:40.0      1:46.2
    P3    TANK   2.400  0.050  1:48.0       1:40.0      1:60.0

    A reading only holds until its tripod is moved. After that, sight a surveyed
    point and run this again with --backsight POINT METERS.

    """
  with_tool(() => {
    expect run_command("plan -", input: input) == CommandResult { stdout }
  })
}

test "the pipe starts at the outlet" with scenarios {
  stdout = """
    Closing error +5 mm over 3 setups, within the limit of 10 mm.
    Least cover and worst slopes allow for setting the pipe 5 mm high or low.

                                     Invert  Least         Staff on  Staff on
    Peg    Distance  Ground  Invert   depth  cover  Setup    invert  pipe top
    HOUSE     0.000  50.113  49.150   0.963  0.851      1     2.273     2.166
    P1        6.000  49.961  49.040   0.921  0.809      1     2.383     2.276
    P2       12.000  49.717  48.930   0.787  0.675      2     1.722     1.615
    P3       18.000  49.712  48.802   0.910  0.798      2     1.850     1.743
    TANK     22.500  49.547  48.700   0.847  0.735      2     1.952     1.845

    From   To    Length   Fall   Slope  Worst steep  Worst flat
    HOUSE  P1     6.000  0.110  1:54.5       1:50.0      1:60.0
    P1     P2     6.000  0.110  1:54.5       1:50.0      1:60.0
    P2     P3     6.000  0.128  1:46.9       1:43.4      1:50.9
    P3     TANK   4.500  0.102  1:44.1       1:40.1      1:49.0

    A reading only holds until its tripod is moved. After that, sight a surveyed
    point and run this again with --backsight POINT METERS.

    """
  with_tool(() => {
    expect run_command("plan -", input: "{sample}outlet 49.150") == CommandResult { stdout }
  })
}

test "a backdrop has two rows, and a table of its own" with scenarios {
  stepped = sample.replace("48.700", "48.290") + "backdrop P2 500mm 900mm"
  with_tool(() => {
    sheet = run_command("plan -", input: stepped).stdout
    expect table_rows(sheet, "Peg")[2..4] == [
      "P2 in 12.000 49.717 49.005 0.712 0.600 2 1.647 1.540",
      "P2 out 12.000 49.717 48.495 1.222 1.110 2 2.157 2.050",
    ]
    expect table_rows(sheet, "Backdrop") == ["P2 0.510 0.500 0.520"]
  })
}

test "the first peg and the last may have backdrops" with scenarios {
  input = sample.replace("48.700", "48.000")
    + "outlet 49.350\nbackdrop HOUSE 100mm 600mm\nbackdrop TANK 0mm 500mm"
  stdout = """
    Closing error +5 mm over 3 setups, within the limit of 10 mm.
    Least cover and worst slopes allow for setting the pipe 5 mm high or low.

                                         Invert  Least         Staff on  Staff on
    Peg        Distance  Ground  Invert   depth  cover  Setup    invert  pipe top
    HOUSE in      0.000  50.113  49.350   0.763  0.651    new     2.150     2.043
    HOUSE out     0.000  50.113  49.012   1.101  0.989    new     2.488     2.381
    P1            6.000  49.961  48.872   1.089  0.977    new     2.628     2.521
    P2           12.000  49.717  48.732   0.985  0.873    new     2.768     2.661
    P3           18.000  49.712  48.592   1.120  1.008    new     2.908     2.801
    TANK in      22.500  49.547  48.490   1.057  0.945    new     3.010     2.903
    TANK out     22.500  49.547  48.000   1.547  1.435    new     3.500     3.393

    From   To    Length   Fall   Slope  Worst steep  Worst flat
    HOUSE  P1     6.000  0.140  1:42.9       1:40.0      1:46.2
    P1     P2     6.000  0.140  1:42.9       1:40.0      1:46.2
    P2     P3     6.000  0.140  1:42.9       1:40.0      1:46.2
    P3     TANK   4.500  0.102  1:44.1       1:40.1      1:49.0

    Backdrop   Drop  Least   Most
    HOUSE     0.338  0.328  0.348
    TANK      0.490  0.480  0.500

    A reading only holds until its tripod is moved. After that, sight a surveyed
    point and run this again with --backsight POINT METERS.

    """
  with_tool(() => {
    expect run_command("plan - --backsight TBM 1.500", input: input) == CommandResult { stdout }
  })
}

test "on a hillside, the pipe steps down in its chambers" with scenarios {
  stdout = """
    Closing error -4 mm over 3 setups, within the limit of 10 mm.
    Least cover and worst slopes allow for setting the pipe 5 mm high or low.

                                         Invert  Least         Staff on  Staff on
    Peg        Distance  Ground  Invert   depth  cover  Setup    invert  pipe top
    HOUSE         0.000  50.121  49.450   0.671  0.559      1     1.371     1.264
    DRIVE in      8.000  50.181  49.306   0.875  0.763      1     1.515     1.408
    DRIVE out     8.000  50.181  48.739   1.442  1.330      1     2.082     1.975
    P1           14.000  49.631  48.599   1.032  0.920      1     2.222     2.115
    MH1 in       20.000  49.171  48.459   0.712  0.600      1     2.362     2.255
    MH1 out      20.000  49.171  47.370   1.801  1.689      1     3.451     3.344
    P2           26.000  48.303  47.230   1.073  0.961      2     2.553     2.446
    P3           32.000  47.893  47.090   0.803  0.691      2     2.693     2.586
    TANK         36.000  47.943  47.000   0.943  0.831      2     2.783     2.676

    From   To     Length   Fall   Slope  Worst steep  Worst flat
    HOUSE  DRIVE   8.000  0.144  1:55.6       1:51.9      1:59.8
    DRIVE  P1      6.000  0.140  1:42.9       1:40.0      1:46.2
    P1     MH1     6.000  0.140  1:42.9       1:40.0      1:46.2
    MH1    P2      6.000  0.140  1:42.9       1:40.0      1:46.2
    P2     P3      6.000  0.140  1:42.9       1:40.0      1:46.2
    P3     TANK    4.000  0.090  1:44.4       1:40.0      1:50.0

    Backdrop   Drop  Least   Most
    DRIVE     0.567  0.557  0.577
    MH1       1.089  1.079  1.099

    A reading only holds until its tripod is moved. After that, sight a surveyed
    point and run this again with --backsight POINT METERS.

    """
  with_tool(() => {
    expect run_command("plan -", input: hillside) == CommandResult { stdout }
  })
}

// A new setup

test "a new backsight gives readings from the new setup" with scenarios {
  backsight = each("TBM 1.5", "CP2 2.503")
  with_tool(() => {
    sheet = run_command("plan murphy.book --backsight {backsight}").stdout
    expect aim_at("HOUSE", sheet) == "new 2.278 2.171"
    expect aim_at("TANK", sheet) == "new 2.800 2.693"
    expect not sheet.contains("needs a higher setup")
  })
}

test "a peg above the new line of sight gets no reading" with scenarios {
  with_tool(() => {
    sheet = run_command("plan murphy.book --backsight CP2 0.964").stdout
    expect aim_at("HOUSE", sheet) == "new - -"
    expect aim_at("P1", sheet) == "new 0.879 0.772"
    expect sheet.contains("needs a higher setup")
  })
}

test "a peg a millimeter above the new line of sight gets no reading" with scenarios {
  with_tool(() => {
    expect aim_at("P1", run_command("plan murphy.book --backsight CP2 0.963").stdout) == "new - -"
  })
}

test "a backsight needs a surveyed point and a real reading" with scenarios {
  with_tool(() => {
    expect run_command("plan murphy.book --backsight X 1")
      == stopped(2, "no reading was taken on X")
    for reading in ["-0.001", "1.2345", "high", "1000001"] {
      expect run_command("plan murphy.book --backsight TBM {reading}")
        is CommandResult { exit_code: 2, stdout: "", .. }
    }
  })
}

test "a backsight with an exponent is refused" with scenarios {
  with_tool(() => {
    expect run_command("plan murphy.book --backsight TBM 1.5E0")
      == stopped(2, "--backsight has to be a number with at most 3 decimal places (see --help)")
  })
}

test "a second backsight is refused, even if it's the same" with scenarios {
  arguments = each(
    "murphy.book --backsight TBM 1.500 --backsight CP1 1.957",
    "murphy.book --backsight TBM 1.500 --backsight TBM 1.500",
    "--backsight TBM 1.500 murphy.book --backsight TBM 1.500 --backsight CP1 2.057",
    "murphy.book --backsight NOWHERE high --backsight TBM 1.500",
  )
  with_tool(() => {
    expect run_command("plan {arguments}") == stopped(2, "--backsight was given twice (see --help)")
  })
}

// Points that were sighted more than once

test "a check that finds a peg higher, or that's on no peg, leaves the plan alone" with scenarios {
  check = each("is P1 1.138", "is CP1 1.658")
  with_tool(() => {
    expect run_command("plan -", input: sample.replace("fs TBM", "{check}\nfs TBM"))
      == run_command("plan murphy.book")
  })
}

test "a check that finds a change point lower counts when it's the backsight's mark"
    with scenarios {
  with_tool(() => {
    expect run_command(
      "plan - --backsight CP1 1.5",
      input: sample.replace("fs TBM", "is CP1 1.658\nfs TBM"),
    ) == run_command("plan murphy.book --backsight CP1 1.499")
  })
}

test "a check that agrees with a peg's first sight gets a plan" with scenarios {
  with_tool(() => {
    stdout = run_command("plan murphy.book").stdout.replace(
      "P1        6.000  49.961  49.082   0.879  0.767      1     2.341     2.234",
      "P1        6.000  49.960  49.082   0.878  0.766      2     1.570     1.463",
    )
    expect run_command("plan -", input: sample.replace("is P2", "is P1 0.692\nis P2"))
      == CommandResult { stdout }
  })
}

test "a peg and a backsight's mark have the lowest of their levels" with scenarios {
  checked = sample.replace("is P2", "is P1 0.702\nis P2").replace("fs TBM", "is P2 1.375\nfs TBM")
  with_tool(() => {
    expect table_rows(run_command("plan - --backsight P1 1.500", input: checked).stdout, "Peg") == [
      "HOUSE 0.000 50.113 49.222 0.891 0.779 new 2.228 2.121",
      "P1 6.000 49.950 49.082 0.868 0.756 new 2.368 2.261",
      "P2 12.000 49.717 48.942 0.775 0.663 new 2.508 2.401",
      "P3 18.000 49.712 48.802 0.910 0.798 new 2.648 2.541",
      "TANK 22.500 49.547 48.700 0.847 0.735 new 2.750 2.643",
    ]
  })
}

test "a check that finds a peg a millimeter lower counts against its cover" with scenarios {
  checked = sample.replace("48.700", "48.810").replace("fs TBM", "is P2 1.384\nfs TBM")
  with_tool(() => {
    expect run_command("plan -", input: checked) == refusals.inlet_too_high("P2", 1, "48.809")
  })
}

test "a check that finds a peg higher counts against its depth" with scenarios {
  input = sample.replace("48.700", "48.290").replace("fs TBM", "is P2 1.377\nfs TBM")
    + "max-depth 1232mm\nbackdrop P2 500mm 900mm"
  with_tool(() => {
    expect run_command("plan -", input: input) == refusals.too_deep("P2", 1)
    expect run_command("plan -", input: input.replace("1232mm", "1233mm"))
      == refusals.too_deep("P3", 99)
  })
}

// When no pipe fits

test "a section that's too short for the tolerance is refused" with scenarios {
  with_tool(() => {
    expect run_command("plan -", input: sample.replace("22.5", "20"))
      == refusals.section_too_short("P3", "TANK")
  })
}

test "a backdrop that's too tight for the tolerance is refused" with scenarios {
  with_tool(() => {
    expect run_command("plan -", input: "{sample}backdrop P2 300mm 319mm")
      == refusals.backdrop_too_tight("P2")
  })
}

test "of a section and a backdrop with no safe fall, the one upstream is named" with scenarios {
  short = sample.replace("22.5", "20.399")
  with_tool(() => {
    expect run_command("plan -", input: "{short}backdrop TANK 300mm 319mm")
      == refusals.section_too_short("P3", "TANK")
    expect run_command("plan -", input: "{short}backdrop P3 300mm 319mm")
      == refusals.backdrop_too_tight("P3")
  })
}

test "an inlet that's too high is refused, with the highest one that works" with scenarios {
  with_tool(() => {
    expect run_command("plan -", input: sample.replace("48.700", "48.811"))
      == refusals.inlet_too_high("P2", 1, "48.810")
    expect run_command("plan -", input: sample.replace("48.700", "48.810")).exit_code == 0
  })
}

test "a backdrop can't give cover to the pipe that arrives at it" with scenarios {
  with_tool(() => {
    expect run_command("plan -", input: hillside.replace("750mm", "900mm"))
      == refusals.too_shallow("DRIVE", 91)
  })
}

test "an inlet that the outlet can't reach is refused, with the range that works" with scenarios {
  text = "{sample}outlet 49.114"
  with_tool(() => {
    for inlet in ["48.591", "48.700"] {
      expect run_command("plan -", input: text.replace("48.700", inlet))
        == refusals.inlet_out_of_range("48.592", "48.699")
    }

    for inlet in ["48.592", "48.699"] {
      expect run_command("plan -", input: text.replace("48.700", inlet)).exit_code == 0
    }
  })
}

test "a depth limit catches a mistyped inlet" with scenarios {
  with_tool(() => {
    expect run_command("plan -", input: sample.replace("48.700", "4.870") + "max-depth 1500mm")
      == refusals.inlet_out_of_range("48.115", "48.810")
  })
}

// Given levels

test "invert-at replaces one peg's invert, and all that's worked out from it" with scenarios {
  input = "{sample}outlet 49.180\ninvert-at P1 49.060"
  stdout = """
    Closing error +5 mm over 3 setups, within the limit of 10 mm.
    Least cover and worst slopes allow for setting the pipe 5 mm high or low.

                                     Invert  Least         Staff on  Staff on
    Peg    Distance  Ground  Invert   depth  cover  Setup    invert  pipe top
    HOUSE     0.000  50.113  49.180   0.933  0.821      1     2.243     2.136
    P1        6.000  49.961  49.060   0.901  0.789      1     2.363     2.256
    P2       12.000  49.717  48.942   0.775  0.663      2     1.710     1.603
    P3       18.000  49.712  48.802   0.910  0.798      2     1.850     1.743
    TANK     22.500  49.547  48.700   0.847  0.735      2     1.952     1.845

    From   To    Length   Fall   Slope  Worst steep  Worst flat
    HOUSE  P1     6.000  0.120  1:50.0       1:46.1      1:54.6
    P1     P2     6.000  0.118  1:50.8       1:46.8      1:55.6
    P2     P3     6.000  0.140  1:42.9       1:40.0      1:46.2
    P3     TANK   4.500  0.102  1:44.1       1:40.1      1:49.0

    A reading only holds until its tripod is moved. After that, sight a surveyed
    point and run this again with --backsight POINT METERS.

    """
  with_tool(() => {
    expect run_command("plan -", input: input) == CommandResult { stdout }
  })
}

test "a new backsight's readings aim at a given level" with scenarios {
  input = "{sample}invert-at HOUSE 49.200"
  stdout = """
    Closing error +5 mm over 3 setups, within the limit of 10 mm.
    Least cover and worst slopes allow for setting the pipe 5 mm high or low.

                                     Invert  Least         Staff on  Staff on
    Peg    Distance  Ground  Invert   depth  cover  Setup    invert  pipe top
    HOUSE     0.000  50.113  49.200   0.913  0.801    new     2.300     2.193
    P1        6.000  49.961  49.082   0.879  0.767    new     2.418     2.311
    P2       12.000  49.717  48.942   0.775  0.663    new     2.558     2.451
    P3       18.000  49.712  48.802   0.910  0.798    new     2.698     2.591
    TANK     22.500  49.547  48.700   0.847  0.735    new     2.800     2.693

    From   To    Length   Fall   Slope  Worst steep  Worst flat
    HOUSE  P1     6.000  0.118  1:50.8       1:46.8      1:55.6
    P1     P2     6.000  0.140  1:42.9       1:40.0      1:46.2
    P2     P3     6.000  0.140  1:42.9       1:40.0      1:46.2
    P3     TANK   4.500  0.102  1:44.1       1:40.1      1:49.0

    A reading only holds until its tripod is moved. After that, sight a surveyed
    point and run this again with --backsight POINT METERS.

    """
  with_tool(() => {
    expect run_command("plan - --backsight TBM 1.500", input: input) == CommandResult { stdout }
  })
}

test "at a backdrop, invert-at is where the pipe leaves" with scenarios {
  input = "{hillside}invert-at MH1 47.350\ninvert-at DRIVE 48.720"
  stdout = """
    Closing error -4 mm over 3 setups, within the limit of 10 mm.
    Least cover and worst slopes allow for setting the pipe 5 mm high or low.

                                         Invert  Least         Staff on  Staff on
    Peg        Distance  Ground  Invert   depth  cover  Setup    invert  pipe top
    HOUSE         0.000  50.121  49.450   0.671  0.559      1     1.371     1.264
    DRIVE in      8.000  50.181  49.306   0.875  0.763      1     1.515     1.408
    DRIVE out     8.000  50.181  48.720   1.461  1.349      1     2.101     1.994
    P1           14.000  49.631  48.599   1.032  0.920      1     2.222     2.115
    MH1 in       20.000  49.171  48.459   0.712  0.600      1     2.362     2.255
    MH1 out      20.000  49.171  47.350   1.821  1.709      1     3.471     3.364
    P2           26.000  48.303  47.230   1.073  0.961      2     2.553     2.446
    P3           32.000  47.893  47.090   0.803  0.691      2     2.693     2.586
    TANK         36.000  47.943  47.000   0.943  0.831      2     2.783     2.676

    From   To     Length   Fall   Slope  Worst steep  Worst flat
    HOUSE  DRIVE   8.000  0.144  1:55.6       1:51.9      1:59.8
    DRIVE  P1      6.000  0.121  1:49.6       1:45.8      1:54.1
    P1     MH1     6.000  0.140  1:42.9       1:40.0      1:46.2
    MH1    P2      6.000  0.120  1:50.0       1:46.1      1:54.6
    P2     P3      6.000  0.140  1:42.9       1:40.0      1:46.2
    P3     TANK    4.000  0.090  1:44.4       1:40.0      1:50.0

    Backdrop   Drop  Least   Most
    DRIVE     0.586  0.576  0.596
    MH1       1.109  1.099  1.119

    A reading only holds until its tripod is moved. After that, sight a surveyed
    point and run this again with --backsight POINT METERS.

    """
  with_tool(() => {
    expect run_command("plan -", input: input) == CommandResult { stdout }
  })
}

test "given levels may be negative" with scenarios {
  input = sample.replace("50.000", "0.000").replace("48.700", "-1.300")
    + "outlet -0.820\ninvert-at P1 -0.935\ninvert-at P3 -1.198"
  stdout = """
    Closing error +5 mm over 3 setups, within the limit of 10 mm.
    Least cover and worst slopes allow for setting the pipe 5 mm high or low.

                                     Invert  Least         Staff on  Staff on
    Peg    Distance  Ground  Invert   depth  cover  Setup    invert  pipe top
    HOUSE     0.000   0.113  -0.820   0.933  0.821      1     2.243     2.136
    P1        6.000  -0.039  -0.935   0.896  0.784      1     2.358     2.251
    P2       12.000  -0.283  -1.058   0.775  0.663      2     1.710     1.603
    P3       18.000  -0.288  -1.198   0.910  0.798      2     1.850     1.743
    TANK     22.500  -0.453  -1.300   0.847  0.735      2     1.952     1.845

    From   To    Length   Fall   Slope  Worst steep  Worst flat
    HOUSE  P1     6.000  0.115  1:52.2       1:48.0      1:57.2
    P1     P2     6.000  0.123  1:48.8       1:45.1      1:53.1
    P2     P3     6.000  0.140  1:42.9       1:40.0      1:46.2
    P3     TANK   4.500  0.102  1:44.1       1:40.1      1:49.0

    A reading only holds until its tripod is moved. After that, sight a surveyed
    point and run this again with --backsight POINT METERS.

    """
  with_tool(() => {
    expect run_command("plan -", input: input) == CommandResult { stdout }
  })
}

test "a peg is lowered if it would fall too steeply to a given level" with scenarios {
  with_tool(() => {
    sheet = run_command("plan -", input: "{sample}invert-at P1 49.060").stdout
    expect table_rows(sheet, "Peg")[..3] == [
      "HOUSE 0.000 50.113 49.200 0.913 0.801 1 2.223 2.116",
      "P1 6.000 49.961 49.060 0.901 0.789 1 2.363 2.256",
      "P2 12.000 49.717 48.942 0.775 0.663 2 1.710 1.603",
    ]
  })
}

test "the sheet lists each other invert that a given level lowers" with scenarios {
  stdout = """
    Closing error -4 mm over 3 setups, within the limit of 10 mm.
    Least cover and worst slopes allow for setting the pipe 5 mm high or low.

                                         Invert  Least         Staff on  Staff on
    Peg        Distance  Ground  Invert   depth  cover  Setup    invert  pipe top
    HOUSE         0.000  50.121  49.450   0.671  0.559      1     1.371     1.264
    DRIVE in      8.000  50.181  49.306   0.875  0.763      1     1.515     1.408
    DRIVE out     8.000  50.181  48.450   1.731  1.619      1     2.371     2.264
    P1           14.000  49.631  48.340   1.291  1.179      1     2.481     2.374
    MH1 in       20.000  49.171  48.230   0.941  0.829      1     2.591     2.484
    MH1 out      20.000  49.171  47.370   1.801  1.689      1     3.451     3.344
    P2           26.000  48.303  47.230   1.073  0.961      2     2.553     2.446
    P3           32.000  47.893  47.090   0.803  0.691      2     2.693     2.586
    TANK         36.000  47.943  47.000   0.943  0.831      2     2.783     2.676

    From   To     Length   Fall   Slope  Worst steep  Worst flat
    HOUSE  DRIVE   8.000  0.144  1:55.6       1:51.9      1:59.8
    DRIVE  P1      6.000  0.110  1:54.5       1:50.0      1:60.0
    P1     MH1     6.000  0.110  1:54.5       1:50.0      1:60.0
    MH1    P2      6.000  0.140  1:42.9       1:40.0      1:46.2
    P2     P3      6.000  0.140  1:42.9       1:40.0      1:46.2
    P3     TANK    4.000  0.090  1:44.4       1:40.0      1:50.0

    Backdrop   Drop  Least   Most
    DRIVE     0.856  0.846  0.866
    MH1       0.860  0.850  0.870

    Moved for invert-at  Lowered by
    P1                        0.259
    MH1 in                    0.229

    A reading only holds until its tripod is moved. After that, sight a surveyed
    point and run this again with --backsight POINT METERS.

    """
  with_tool(() => {
    expect run_command("plan -", input: "{hillside}invert-at DRIVE 48.450")
      == CommandResult { stdout }
  })
}

test "a backdrop's in row is listed, even where its out was given" with scenarios {
  command = each("plan -", "plan - --backsight TBM 1.500", "plan - --backsight P3 0.100")
  input = sample.replace("48.700", "48.290") + "backdrop P2 300mm 400mm\ninvert-at P2 48.500"
  with_tool(() => {
    expect table_rows(run_command(command, input: input).stdout, "Moved")
      == ["HOUSE 0.032", "P1 0.032", "P2 in 0.032", "P3 0.002"]
  })
}

test "both of a backdrop's rows are listed, even where they get no reading" with scenarios {
  input = sample.replace("48.700", "48.290") + "backdrop P2 300mm 400mm\ninvert-at P3 48.380"
  stdout = """
    Closing error +5 mm over 3 setups, within the limit of 10 mm.
    Least cover and worst slopes allow for setting the pipe 5 mm high or low.

                                      Invert  Least         Staff on  Staff on
    Peg     Distance  Ground  Invert   depth  cover  Setup    invert  pipe top
    HOUSE      0.000  50.113  49.190   0.923  0.811    new         -         -
    P1         6.000  49.961  49.050   0.911  0.799    new         -         -
    P2 in     12.000  49.717  48.910   0.807  0.695    new         -         -
    P2 out    12.000  49.717  48.520   1.197  1.085    new         -         -
    P3        18.000  49.712  48.380   1.332  1.220    new     1.333     1.226
    TANK      22.500  49.547  48.290   1.257  1.145    new     1.423     1.316

    From   To    Length   Fall   Slope  Worst steep  Worst flat
    HOUSE  P1     6.000  0.140  1:42.9       1:40.0      1:46.2
    P1     P2     6.000  0.140  1:42.9       1:40.0      1:46.2
    P2     P3     6.000  0.140  1:42.9       1:40.0      1:46.2
    P3     TANK   4.500  0.090  1:50.0       1:45.0      1:56.3

    Backdrop   Drop  Least   Most
    P2        0.390  0.380  0.400

    Moved for invert-at  Lowered by
    HOUSE                     0.012
    P1                        0.012
    P2 in                     0.012
    P2 out                    0.012

    A reading only holds until its tripod is moved. After that, sight a surveyed
    point and run this again with --backsight POINT METERS.
    A peg marked - is above the line of sight, and needs a higher setup.

    """
  with_tool(() => {
    expect run_command("plan - --backsight CP2 0.716", input: input) == CommandResult { stdout }
  })
}

// Given levels that leave no pipe

test "a refusal names the invert-at that caused it, and the levels that would do" with scenarios {
  with_tool(() => {
    expect run_command("plan -", input: "{sample}invert-at P3 48.750")
      == refusals.blaming(refusals.inlet_out_of_range("48.648", "48.665"), "P3", "48.785", "48.802")
    expect run_command("plan -", input: "{sample}invert-at P1 49.300") == refusals.blaming(
      refusals.invert_too_high("P1", "49.300", "49.249"),
      "P1",
      "49.005",
      "49.082",
    )
  })
}

test "given levels are put back going downstream, whatever the order of their lines"
    with scenarios {
  input = "{sample}invert-at P3 48.790\ninvert-at P1 49.300\ninvert-at HOUSE 49.200"
  with_tool(() => {
    expect run_command("plan -", input: input) == refusals.blaming(
      refusals.invert_too_high("P1", "49.300", "49.090"),
      "P1",
      "49.060",
      "49.082",
      has_levels_downstream: true,
    )
  })
}

test "the level that's blamed may be upstream of the peg that's refused" with scenarios {
  input = "{sample}invert-at HOUSE 49.000\ninvert-at P3 48.790"
  with_tool(() => {
    expect run_command("plan -", input: input) == refusals.blaming(
      refusals.invert_too_high("P3", "48.790", "48.670"),
      "HOUSE",
      "49.115",
      "49.222",
      has_levels_downstream: true,
    )
  })
}

test "no level is blamed if there's no plan without them either" with scenarios {
  input = sample.replace("48.700", "48.811") + "invert-at P3 48.750"
  with_tool(() => {
    expect run_command("plan -", input: input) == refusals.inlet_out_of_range("48.648", "48.665")
  })
}

test "a range may reach beyond 1,000 km, but a given level may not" with scenarios {
  book = "benchmark A 1000000\nclosing-limit 0mm\nbs A 3\nis HOUSE 1\nis TANK 1\nfs A 3\n"
    + "steepest 1:40\nflattest 1:60\ncover 600mm\npipe-diameter 110mm\npipe-wall 3mm\n"
    + "tolerance 5mm\ninlet 999999.880\npeg HOUSE 0\npeg TANK 6\n"
  with_tool(() => {
    expect run_command("plan -", input: "{book}invert-at HOUSE 0") == refusals.blaming(
      refusals.inlet_out_of_range("-0.140", "-0.110"),
      "HOUSE",
      "999999.990",
      "1000000.020",
    )
    expect run_command("plan -", input: "{book}invert-at HOUSE 1000000").exit_code == 0
    expect run_command("plan -", input: "{book}invert-at HOUSE 1000000.001")
      == stopped(2, "line 16: expected no more than 1,000 km, but found \"1000000.001\"")
  })
}

test "a given level never overrides the cover, the outlet or the inlet" with scenarios {
  with_tool(() => {
    expect run_command("plan -", input: "{sample}invert-at P2 49.006") == refusals.blaming(
      refusals.invert_too_high("P2", "49.006", "49.005"),
      "P2",
      "48.895",
      "48.942",
    )
    expect run_command("plan -", input: "{sample}outlet 49.180\ninvert-at HOUSE 49.179")
      == refusals.blaming(
        refusals.invert_too_low("HOUSE", "49.179", "49.180"),
        "HOUSE",
        "49.180",
        "49.180",
      )
    expect run_command("plan -", input: "{sample}invert-at TANK 48.699") == refusals.blaming(
      refusals.inlet_out_of_range("48.699", "48.699"),
      "TANK",
      "48.700",
      "48.700",
    )
    expect run_command("plan -", input: "{hillside}invert-at HOUSE 49.450\ninvert-at TANK 47")
      == run_command("plan -", input: hillside)
  })
}
