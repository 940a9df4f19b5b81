// These tests run the real main on a simulated machine.
import server/scenarios { CommandResult, run_command }

test "the game ends at quit or at the end of its input" with scenarios {
  scenarios.run(main, autostart: false, () => {
    greeting = "{Session().greeting()}\n"
    expect run_command("", input: each("", "\n\n", "quit\ncross c3\n"))
      == CommandResult { stdout: greeting }
  })
}

test "lines may end in CR LF, and the last needs no ending" with scenarios {
  scenarios.run(main, autostart: false, () => {
    expect run_command("", input: "cross c3\r\nblue\r\nboil").stdout
      .contains("Finished in 3 steps.")
  })
}

test "it takes no arguments" with scenarios {
  scenarios.run(main, autostart: false, () => {
    expect run_command("--help").stdout.contains("usage")
    expect run_command("extra").exit_code == 2
  })
}
