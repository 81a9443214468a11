// These tests run the real main on a simulated machine.
import server/scenarios { CommandResult, run_command }

fn with_tool(scene: fn()) { scenarios.run(main, autostart: false, scene) }

test "each satin repeat is ranked once" with scenarios {
  expected = """
    Steps, best scatter first
    repeat  rank  nearest ties  steps
        16     1          3.16  3 5 11 13
        16     2          2.83  7 9
         5     1          2.24  2 3

    """
  with_tool(() => {
    expect run_command("satin:16:16 plain:2 sateen:16:16 satin:5:5").stdout.starts_with(expected)
  })
}

test "a mistake on the command line exits with 2" with scenarios {
  with_tool(() => {
    expect run_command("plain:2 satin:8:7") == CommandResult {
      exit_code: 2,
      stderr: "satin: stripe 2: a stripe needs at least as many threads as its repeat\n",
    }

    expect run_command("").exit_code == 2
  })
}

test "the help says how to write a stripe" with scenarios {
  with_tool(() => {
    expect run_command("--help").stdout.contains("satin:REPEAT:THREADS")
  })
}
