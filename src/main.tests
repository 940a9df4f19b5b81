// These tests run the real main on a simulated machine. Those of --save are in save_file.tests.
import server/scenarios { CommandResult, main_host, run_command, start_command }
import ./screen

test "the game ends at quit or at the end of its input" with scenarios {
  scenarios.run(main, autostart: false, () => {
    greeting = "{Session().greeting()}\n"
    expect run_command("", input: each("", "\n\n", "quit\ncross c3\n", "exit\nboil\n"))
      == CommandResult { stdout: greeting }
  })
}

test "lines may end in CR LF, and the last needs no ending" with scenarios {
  scenarios.run(main, autostart: false, () => {
    expect run_command("", input: "cross c3\r\nblue\r\nboil").stdout
      .contains("Finished in 3 steps.")
  })
}

test "each line is answered once and in order, and a blank one ends nothing" with scenarios {
  scenarios.run(main, autostart: false, () => {
    var session = Session(), printed = "{session.greeting()}\n"
    for line in ["cross c2", "rinse", "blue", "undo"] {
      printed.add("{session.answer(line) else panic("the game ended")}\n")
    }

    blank = each("\n", " \t\n", "\r\n")
    expect run_command("", input: "{blank}cross c2\nrinse\n{blank}{blank}blue\nundo\n")
      == CommandResult { stdout: printed }
  })
}

test "it takes no arguments but --save FILE" with scenarios {
  scenarios.run(main, autostart: false, () => {
    expect run_command("--help").stdout.contains("usage")
    expect run_command("--help").stdout.contains("--save FILE")
    expect run_command(each("extra", "--save")).exit_code == 2
  })
}

// This prints a board in each way that the game can, and has every color, wax and ruin.
const game =
  "play 12\nstar d4\nred\nbud b2\nblue\nboil\nyellow\nundo\nlook\nrestart\nplay 5\nnext\nquit\n"

fn on_terminal(variables: Str) -> Text {
  run_command(variables, input: game, has_terminal: true).stdout.replace("\r\n", "\n")
}

test "on a terminal, each square has its letter's color, and nothing else has any" with scenarios {
  scenarios.run(main, autostart: false, () => {
    plain = run_command("", input: game).stdout
    shown = on_terminal(each("TERM=xterm", "TERM=xterm-256color", "COLORTERM=truecolor"))
    expect screen.read_lines(shown) == plain.lines().map(screen.painted_line)
  })
}

test "NO_COLOR turns the colors off" with scenarios {
  scenarios.run(main, autostart: false, () => {
    expect on_terminal("NO_COLOR=1") == run_command("", input: game).stdout
  })
}

test "output that's piped has no colors, even if the player types at a terminal" with scenarios {
  scenarios.run(main, autostart: false, () => {
    process = start_command("", has_piped_output: true, has_terminal: true)
    process.type_text(game)
    expect process.wait_for_exit(10s) == 0
    expect process.stdout() == run_command("", input: game).stdout
  })
}

test "without --save, no file is touched" with scenarios {
  scenarios.run(main, autostart: false, () => {
    changes = main_host().edit_disk(disk => disk.changes_tried)
    expect run_command("", input: game).exit_code == 0
    expect main_host().edit_disk(disk => disk.changes_tried) == changes
  })
}
