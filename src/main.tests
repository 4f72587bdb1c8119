// These tests run the real main on a simulated machine.
import server/scenarios { CommandResult, run_command }

const sample: Str = embed "../examples/murphy.book"

fn with_tool(scene: fn()) {
  scenarios.run(main, autostart: false, files: [("murphy.book", sample)], scene)
}

fn stopped(exit_code: u8, message: Str) -> CommandResult {
  CommandResult { exit_code, stderr: "drain-levels: {message}\n" }
}

test "levels prints the reduced book" with scenarios {
  stdout = """
    Setup  Point   Back  Inter   Fore  Correction  Line of sight   Level
    1      TBM    1.425                     -2 mm         51.423  50.000
           HOUSE         1.310                                    50.113
           P1            1.462                                    49.961
           CP1                  1.980                             49.443
    2      CP1    1.210                     -1 mm         50.652  49.443
           P2            0.935                                    49.717
           P3            0.940                                    49.712
           TANK          1.105                                    49.547
           CP2                  1.655                             48.997
    3      CP2    2.105                     -2 mm         51.100  48.997
           TBM                  1.100                             50.000

    Closing error +5 mm over 3 setups, within the limit of 10 mm.

    """
  with_tool(() => {
    expect run_command("levels murphy.book") == CommandResult { stdout }
  })
}

test "an excessive closing error prints no figures" with scenarios {
  with_tool(() => {
    expect run_command("levels -", input: sample.replace("1.100", "1.116")) == stopped(
      1,
      "the closing error is -11 mm, over the limit of 10 mm. "
        + "Check the readings, or level the loop again.",
    )
  })
}

test "a book that can't be read exits with 2" with scenarios {
  with_tool(() => {
    expect run_command("levels x") == stopped(2, "\"x\": no such file or folder")
    expect run_command("levels -", input: "")
      == stopped(2, "the book needs a line like \"benchmark TBM 50.000\"")
    expect run_command("levels -", input: sample.replace("1.462", "1,462")) == stopped(
      2,
      "line 8: expected meters to at most three places, such as 1.425, but found \"1,462\"",
    )

    scenarios.write_file("latin1.book", [u8(0xe1)])
    expect run_command("levels latin1.book") == stopped(2, "the book isn't UTF-8 text")
  })
}
