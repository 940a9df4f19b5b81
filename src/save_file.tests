// Runs the real main with --save, on a simulated machine. The tests of locks and of files that
// change during a game are in save_file/, and use these helpers too.
import server/scenarios {
  CommandResult, HostProcess, becomes_true, main_host, read_file, read_file_bytes, run_command,
  start_command, write_file,
}
import ./helpers { game_after }
import ./main

// The lines have commas between them.
fn run_saved(lines: Str) -> CommandResult {
  run_command("--save game.txt", input: lines.replace(",", "\n"))
}

// What a game that never stopped would print for the later lines, after its greeting at that point.
fn unbroken(earlier: Str, later: Str) -> CommandResult {
  var session = game_after(earlier)
  var stdout = "{session.greeting()}\n"
  for line in later.split(',') { stdout.add("{session.answer(line) else break}\n") }
  CommandResult { stdout }
}

fn refused(message: Str) -> CommandResult {
  CommandResult { exit_code: 1, stderr: "wax-before-dye: {message}\n" }
}

fn start_saved(file: Str) -> HostProcess {
  process = start_command("--save {file}")
  expect becomes_true(1s, () => process.stdout().starts_with("WAX BEFORE DYE"))
  process
}

// Types a line, and waits for its answer.
fn type_line(process: HostProcess, line: Str) {
  printed = process.stdout().size
  process.type_text("{line}\n")
  expect becomes_true(1s, () => process.stdout().size > printed)
}

// Makes the link, or repoints it.
fn point(link: Path, target: Path) {
  main_host().run_function(() => {
    io.remove(link)
    file_details.make_symlink(target, link)
  })
}

test "a game goes on from its save as if it had never stopped" with scenarios {
  scenarios.run(main.main, autostart: false, () => {
    first = "boil, cross c3, blue, boil, restart, cross c2, play 2, bud c3, yellow"
    expect run_saved("{first}, quit") == unbroken("", first)
    expect read_file("game.txt") == """
      wax-before-dye 1
      open 2
      best 1: boil, stamp cross c3, dip blue, boil
      cloth 1: stamp cross c2
      cloth 2: stamp bud c3, dip yellow

      """

    second = "patterns, steps, best, undo, play 1, steps, best, undo, cross c3, blue, boil, best"
    expect run_saved(second) == unbroken(first, second)
  })
}

test "steps that were taken back still wait after stopping, until a new step" with scenarios {
  scenarios.run(main.main, autostart: false, () => {
    var earlier = ""
    for lines in [
      "cross c3, blue, boil, undo 2, play 2, bud c3, yellow, red, restart",
      "redo 4, redo, play 1",
      "redo 2, next, yellow",
      "redo, undo 2, redo 3, redo 2",
    ] {
      expect run_saved(lines) == unbroken(earlier, lines)
      earlier += ", {lines}"
    }
  })
}

test "steps that wait on a ruined cloth can all be put back, beside an old lock" with scenarios {
  scenarios.run(main.main, autostart: false, () => {
    write_file("game.txt", "wax-before-dye 1\nredo 1: cross c3, blue, boil, boil\ncloth 1: blue\n")
    write_file("game.txt.lock", "")
    played = "blue, cross c3, blue, boil, boil, undo 4"
    first = "steps, redo 4, restart, cross c3, blue, boil, undo"
    expect run_saved(first) == unbroken(played, first)

    second = "best, redo, undo 3, redo 3, patterns"
    expect run_saved(second) == unbroken("{played}, {first}", second)
  })
}

test "a missing or blank file starts a new game, which is written at once" with scenarios {
  scenarios.run(main.main, autostart: false, () => {
    if each(false, true) { write_file("game.txt", each("", " \r\n\n")) }
    expect run_saved("quit") == unbroken("", "quit")
    expect read_file("game.txt") == "wax-before-dye 1\nopen 1\n"
  })
}

test "an edited file is played as it reads" with scenarios {
  scenarios.run(main.main, autostart: false, () => {
    edited: List<Text> = [
      "",
      "Wax-Before-Dye  1",
      "cloth 1: Cross C3,blue ,  boil",
      "",
      "cloth 4: ring c3, yellow, boil, ring e3, blue, boil",
      "CLOTH 5: gem d4, yellow, boil",
      "best 1: boil, stamp cross c3, dip blue, boil\r\n",
    ]
    write_file("game.txt", edited.join("\r\n"))

    played = "play 4, ring c3, yellow, boil, ring e3, blue, boil, play 5, gem d4, yellow, boil, "
      + "play 1, cross c3, blue, boil"
    lines = "patterns, best, boil, play 4, best, next, steps, hint"
    expect run_saved(lines) == unbroken(played, lines)
  })
}

test "a saved cloth can be undone by a hint's count" with scenarios {
  scenarios.run(main.main, autostart: false, () => {
    steps = "stamp cross c2, dip blue{", boil".repeat(999)}"
    write_file("game.txt", "wax-before-dye 1\nopen 1\ncloth 1: {steps}\n")
    expect run_saved("hint, undo 1000, steps") == unbroken(steps, "hint, undo 1000, steps")
    expect read_file("game.txt")
      == "wax-before-dye 1\nopen 1\ncloth 1: stamp cross c2\nredo 1: dip blue{", boil".repeat(999)}\n"
  })
}

test "a file with a bad line is refused, and left as it was" with scenarios {
  scenarios.run(main.main, autostart: false, () => {
    (lines, message) = each(
      (
        concat(["open 1\n\nbest 1: stamp cross c3, dip blue\nopen 2\n"]),
        "line 4: These steps don't finish the pattern.",
      ),
      (
        concat(["cloth 1: dip blue\ncloth 2: stamp bud c3, dip blue\n"]),
        "line 3: Step 2 isn't allowed. This pattern has no blue dye. Dyes: yellow, red.",
      ),
      (
        concat(["cloth 1: stamp cross c3, dip blue, boil, boil\n"]),
        "line 2: Step 4 comes after the cloth is finished.",
      ),
      (
        concat(["cloth 1: boil", [0xff]]),
        "line 2: Step 1 can't be read as a stamp, a dip or a boil.",
      ),
    )

    contents = concat(["wax-before-dye 1\n", lines])
    write_file("game.txt", contents)
    expect run_saved("patterns") == refused("game.txt, {message}")
    expect read_file_bytes("game.txt") == contents
  })
}

test "a file that can't be read or written is refused, and left as it was" with scenarios {
  scenarios.run(main.main, autostart: false, () => {
    contents = each("wax-before-dye 1\nopen 1\n", "WAX-BEFORE-DYE 1")
    write_file("game.txt", contents)
    main_host().edit_disk(disk => { disk.free_bytes = 0 })
    expect run_saved("boil") == refused("can't write game.txt: the disk is full")
    main_host().edit_disk(disk => { disk.denied = ["game.txt"] })
    expect run_saved("boil") == refused("can't read game.txt: access is denied")
    expect read_file("game.txt") == contents
  })
}

test "a folder or a device is refused" with scenarios {
  scenarios.run(main.main, autostart: false, () => {
    write_file("saves/game.txt", "")
    expect run_command("--save saves") == refused("can't read saves: it's a folder")
    expect run_command("--save /dev/null")
      == refused("can't read /dev/null: it's a pipe, a socket or a device that can't be used here")
  })
}

test "a save that fails is reported in place of its line's answer" with scenarios {
  scenarios.run(main.main, autostart: false, () => {
    process = start_saved("game.txt")
    type_line(process, "boil")
    main_host().edit_disk(disk => { disk.free_bytes = 0 })

    // These change nothing, so they need no save.
    free = "look, steps, best, hint, red, play 1, undo 2"
    for line in free.split(',') { type_line(process, line) }
    process.type_text("{each("blue", "undo", "restart", "next", "play 3")}\nlook\n")

    expect process.wait_for_exit(1s) == 1
    expect process.stdout() == unbroken("", "boil, {free}").stdout
    expect process.stderr() == "wax-before-dye: can't save game.txt: the disk is full\n"
    expect read_file("game.txt") == "wax-before-dye 1\nopen 1\ncloth 1: boil\n"
  })
}

test "whatever fails, the file is a whole save with every step that was answered" with scenarios {
  scenarios.run(main.main, autostart: false, () => {
    original = "WAX-BEFORE-DYE 1\ncloth 1: cross c3\n"
    write_file("game.txt", original)
    result = simulate(() => run_saved("blue, boil"))
    if result.exit_code == 1 and result.stdout.is_empty() {
      expect read_file("game.txt") == original
    }

    // A step may have been saved just before its answer was cut off.
    answered = result.stdout.count("\nStep ")
    games = ["cross c3", "cross c3, blue", "cross c3, blue, boil"]
    resumed = run_saved("steps, best")
    expect games[answered..].any(lines => resumed == unbroken(lines, "steps, best"))
  })
}

test "a file that was rewritten isn't refused, even if it can't be read back" with scenarios {
  scenarios.run(main.main, autostart: false, () => {
    write_file("game.txt", "WAX-BEFORE-DYE 1\ncloth 1: cross c3\n")
    faults = "error(Disk.close, 1, failed(other)), error(Fs.read, 4, failed(other))"
    expect simulate(replay: faults, () => run_saved("blue")) == unbroken("cross c3", "blue")
    expect run_saved("steps") == unbroken("cross c3, blue", "steps")
  })
}
