// These tests run the real main on a simulated machine.
import file_details
import file_trees
import io
import server/scenarios {
  CommandResult, HostProcess, becomes_true, main_host, read_file, read_file_bytes, run_command,
  start_command, write_file,
}
import sim
import tasks
import ./helpers { game_after }
import ./save_format
import ./screen

test "the game ends at quit or at the end of its input" with scenarios {
  scenarios.run(main, autostart: false, () => {
    greeting = "{Session().greeting()}\n"
    expect run_command("", input: each("", "\n\n", "quit\ncross c3\n", "exit\nboil\n"))
      == CommandResult { stdout: greeting }
  })
}

test "lines may end in CR LF, and the last needs no ending" with scenarios {
  scenarios.run(main, autostart: false, () => {
    expect run_command("", input: "cross c3\r\nblue\r\nboil").stdout
      .contains("Finished in 3 steps.")
  })
}

test "each line is answered once and in order, and a blank one ends nothing" with scenarios {
  scenarios.run(main, autostart: false, () => {
    var session = Session(), printed = "{session.greeting()}\n"
    for line in ["cross c2", "rinse", "blue", "undo"] {
      printed.add("{session.answer(line) else panic("the game ended")}\n")
    }

    blank = each("\n", " \t\n", "\r\n")
    expect run_command("", input: "{blank}cross c2\nrinse\n{blank}{blank}blue\nundo\n")
      == CommandResult { stdout: printed }
  })
}

test "it takes no arguments but --save FILE" with scenarios {
  scenarios.run(main, autostart: false, () => {
    expect run_command("--help").stdout.contains("usage")
    expect run_command("--help").stdout.contains("--save FILE")
    expect run_command(each("extra", "--save")).exit_code == 2
  })
}

// This prints a board in each way that the game can, and has every color, wax and ruin.
const game =
  "play 12\nstar d4\nred\nbud b2\nblue\nboil\nyellow\nundo\nlook\nrestart\nplay 5\nnext\nquit\n"

fn on_terminal(variables: Str) -> Text {
  run_command(variables, input: game, has_terminal: true).stdout.replace("\r\n", "\n")
}

test "on a terminal, each square has its letter's color, and nothing else has any" with scenarios {
  scenarios.run(main, autostart: false, () => {
    plain = run_command("", input: game).stdout
    shown = on_terminal(each("TERM=xterm", "TERM=xterm-256color", "COLORTERM=truecolor"))
    expect screen.read_lines(shown) == plain.lines().map(screen.painted_line)
  })
}

test "NO_COLOR turns the colors off" with scenarios {
  scenarios.run(main, autostart: false, () => {
    expect on_terminal("NO_COLOR=1") == run_command("", input: game).stdout
  })
}

test "output that's piped has no colors, even if the player types at a terminal" with scenarios {
  scenarios.run(main, autostart: false, () => {
    process = start_command("", has_piped_output: true, has_terminal: true)
    process.type_text(game)
    expect process.wait_for_exit(10s) == 0
    expect process.stdout() == run_command("", input: game).stdout
  })
}

// The lines have commas between them.
fn run_saved(lines: Str) -> CommandResult {
  run_command("--save game.txt", input: lines.replace(",", "\n"))
}

// What a game that never stopped would print for the later lines, after its greeting at that point.
fn unbroken(earlier: Str, later: Str) -> CommandResult {
  var session = game_after(earlier)
  var stdout = "{session.greeting()}\n"
  for line in later.split(',') { stdout.add("{session.answer(line) else break}\n") }
  CommandResult { stdout }
}

fn refused(message: Str) -> CommandResult {
  CommandResult { exit_code: 1, stderr: "wax-before-dye: {message}\n" }
}

test "a game goes on from its save as if it had never stopped" with scenarios {
  scenarios.run(main, autostart: false, () => {
    first = "boil, cross c3, blue, boil, restart, cross c2, play 2, bud c3, yellow"
    expect run_saved("{first}, quit") == unbroken("", first)
    expect read_file("game.txt") == """
      wax-before-dye 1
      open 2
      best 1: boil, stamp cross c3, dip blue, boil
      cloth 1: stamp cross c2
      cloth 2: stamp bud c3, dip yellow

      """

    second = "patterns, steps, best, undo, play 1, steps, best, undo, cross c3, blue, boil, best"
    expect run_saved(second) == unbroken(first, second)
  })
}

test "steps that were taken back still wait after stopping, until a new step" with scenarios {
  scenarios.run(main, autostart: false, () => {
    var earlier = ""
    for lines in [
      "cross c3, blue, boil, undo 2, play 2, bud c3, yellow, red, restart",
      "redo 4, redo, play 1",
      "redo 2, next, yellow",
      "redo, undo 2, redo 3, redo 2",
    ] {
      expect run_saved(lines) == unbroken(earlier, lines)
      earlier += ", {lines}"
    }
  })
}

test "steps that wait on a ruined cloth can all be put back, beside an old lock" with scenarios {
  scenarios.run(main, autostart: false, () => {
    write_file("game.txt", "wax-before-dye 1\nredo 1: cross c3, blue, boil, boil\ncloth 1: blue\n")
    write_file("game.txt.lock", "")
    played = "blue, cross c3, blue, boil, boil, undo 4"
    first = "steps, redo 4, restart, cross c3, blue, boil, undo"
    expect run_saved(first) == unbroken(played, first)

    second = "best, redo, undo 3, redo 3, patterns"
    expect run_saved(second) == unbroken("{played}, {first}", second)
  })
}

test "a missing or blank file starts a new game, which is written at once" with scenarios {
  scenarios.run(main, autostart: false, () => {
    if each(false, true) { write_file("game.txt", each("", " \r\n\n")) }
    expect run_saved("quit") == unbroken("", "quit")
    expect read_file("game.txt") == "wax-before-dye 1\nopen 1\n"
  })
}

test "an edited file is played as it reads" with scenarios {
  scenarios.run(main, autostart: false, () => {
    edited: List<Text> = [
      "",
      "Wax-Before-Dye  1",
      "cloth 1: Cross C3,blue ,  boil",
      "",
      "cloth 4: ring c3, yellow, boil, ring e3, blue, boil",
      "CLOTH 5: gem d4, yellow, boil",
      "best 1: boil, stamp cross c3, dip blue, boil\r\n",
    ]
    write_file("game.txt", edited.join("\r\n"))

    played = "play 4, ring c3, yellow, boil, ring e3, blue, boil, play 5, gem d4, yellow, boil, "
      + "play 1, cross c3, blue, boil"
    lines = "patterns, best, boil, play 4, best, next, steps, hint"
    expect run_saved(lines) == unbroken(played, lines)
  })
}

test "a saved cloth can be undone by a hint's count" with scenarios {
  scenarios.run(main, autostart: false, () => {
    steps = "stamp cross c2, dip blue{", boil".repeat(999)}"
    write_file("game.txt", "wax-before-dye 1\nopen 1\ncloth 1: {steps}\n")
    expect run_saved("hint, undo 1000, steps") == unbroken(steps, "hint, undo 1000, steps")
    expect read_file("game.txt")
      == "wax-before-dye 1\nopen 1\ncloth 1: stamp cross c2\nredo 1: dip blue{", boil".repeat(999)}\n"
  })
}

test "a file with a bad line is refused, and left as it was" with scenarios {
  scenarios.run(main, autostart: false, () => {
    (lines, message) = each(
      (
        concat(["open 1\n\nbest 1: stamp cross c3, dip blue\nopen 2\n"]),
        "line 4: These steps don't finish the pattern.",
      ),
      (
        concat(["cloth 1: dip blue\ncloth 2: stamp bud c3, dip blue\n"]),
        "line 3: Step 2 isn't allowed. This pattern has no blue dye. Dyes: yellow, red.",
      ),
      (
        concat(["cloth 1: stamp cross c3, dip blue, boil, boil\n"]),
        "line 2: Step 4 comes after the cloth is finished.",
      ),
      (
        concat(["cloth 1: boil", [0xff]]),
        "line 2: Step 1 can't be read as a stamp, a dip or a boil.",
      ),
    )

    contents = concat(["wax-before-dye 1\n", lines])
    write_file("game.txt", contents)
    expect run_saved("patterns") == refused("game.txt, {message}")
    expect read_file_bytes("game.txt") == contents
  })
}

test "a file that can't be read or written is refused, and left as it was" with scenarios {
  scenarios.run(main, autostart: false, () => {
    contents = each("wax-before-dye 1\nopen 1\n", "WAX-BEFORE-DYE 1")
    write_file("game.txt", contents)
    main_host().edit_disk(disk => { disk.free_bytes = 0 })
    expect run_saved("boil") == refused("can't write game.txt: the disk is full")
    main_host().edit_disk(disk => { disk.denied = ["game.txt"] })
    expect run_saved("boil") == refused("can't read game.txt: access is denied")
    expect read_file("game.txt") == contents
  })
}

test "a folder or a device is refused" with scenarios {
  scenarios.run(main, autostart: false, () => {
    write_file("saves/game.txt", "")
    expect run_command("--save saves") == refused("can't read saves: it's a folder")
    expect run_command("--save /dev/null")
      == refused("can't read /dev/null: it's a pipe, a socket or a device that can't be used here")
  })
}

// Types a line, and waits for its answer.
fn type_line(process: HostProcess, line: Str) {
  printed = process.stdout().size
  process.type_text("{line}\n")
  expect becomes_true(1s, () => process.stdout().size > printed)
}

fn start_saved(file: Str) -> HostProcess {
  process = start_command("--save {file}")
  expect becomes_true(1s, () => process.stdout().starts_with("WAX BEFORE DYE"))
  process
}

test "a save that fails is reported in place of its line's answer" with scenarios {
  scenarios.run(main, autostart: false, () => {
    process = start_saved("game.txt")
    type_line(process, "boil")
    main_host().edit_disk(disk => { disk.free_bytes = 0 })

    // These change nothing, so they need no save.
    free = "look, steps, best, hint, red, play 1, undo 2"
    for line in free.split(',') { type_line(process, line) }
    process.type_text("{each("blue", "undo", "restart", "next", "play 3")}\nlook\n")

    expect process.wait_for_exit(1s) == 1
    expect process.stdout() == unbroken("", "boil, {free}").stdout
    expect process.stderr() == "wax-before-dye: can't save game.txt: the disk is full\n"
    expect read_file("game.txt") == "wax-before-dye 1\nopen 1\ncloth 1: boil\n"
  })
}

test "without --save, no file is touched" with scenarios {
  scenarios.run(main, autostart: false, () => {
    changes = main_host().edit_disk(disk => disk.changes_tried)
    expect run_command("", input: game).exit_code == 0
    expect main_host().edit_disk(disk => disk.changes_tried) == changes
  })
}

test "a file is refused while another game is using it, until that game ends" with scenarios {
  scenarios.run(main, autostart: false, () => {
    first = start_saved("game.txt")
    in_use = refused("can't use game.txt: another running game is using it")
    expect run_saved("blue") == in_use
    type_line(first, "cross c3")
    expect run_saved("blue") == in_use
    expect read_file("game.txt") == "wax-before-dye 1\nopen 1\ncloth 1: stamp cross c3\n"
    expect run_command("--save other.txt", input: "blue") == unbroken("", "blue")

    if each(true, false) { first.signal(:kill) } else { first.close_input() }
    expect first.wait_for_exit(1s) is not none
    expect run_saved("steps") == unbroken("cross c3", "steps")
  })
}

test "of games that start together, each is refused or has its step saved" with scenarios {
  scenarios.run(main, autostart: false, () => {
    results = simulate(only: [:slow], () => tasks.map_index(3, _ => run_saved("boil")))
    played = results.count(result => result.exit_code == 0)
    turned_away = refused("can't use game.txt: another running game is using it")
    expect played >= 1 and played + results.count(result => result == turned_away) == 3
    expect run_saved("steps") == unbroken("boil,".repeat(played), "steps")
  })
}

test "whatever fails, the file is a whole save with every step that was answered" with scenarios {
  scenarios.run(main, autostart: false, () => {
    original = "WAX-BEFORE-DYE 1\ncloth 1: cross c3\n"
    write_file("game.txt", original)
    result = simulate(() => run_saved("blue, boil"))
    if result.exit_code == 1 and result.stdout.is_empty() {
      expect read_file("game.txt") == original
    }

    // A step may have been saved just before its answer was cut off.
    answered = result.stdout.count("\nStep ")
    games = ["cross c3", "cross c3, blue", "cross c3, blue, boil"]
    resumed = run_saved("steps, best")
    expect games[answered..].any(lines => resumed == unbroken(lines, "steps, best"))
  })
}

test "a file that was rewritten isn't refused, even if it can't be read back" with scenarios {
  scenarios.run(main, autostart: false, () => {
    write_file("game.txt", "WAX-BEFORE-DYE 1\ncloth 1: cross c3\n")
    faults = "error(Disk.close, 1, failed(other)), error(Fs.read, 4, failed(other))"
    expect simulate(replay: faults, () => run_saved("blue")) == unbroken("cross c3", "blue")
    expect run_saved("steps") == unbroken("cross c3, blue", "steps")
  })
}

const finished_save = "wax-before-dye 1\nopen 1\nbest 1: stamp cross c3, dip blue, boil\n"

// Makes the link, or repoints it.
fn point(link: Path, target: Path) {
  main_host().run_function(() => {
    io.remove(link)
    file_details.make_symlink(target, link)
  })
}

fn replace_folder(folder: Path, moved_to: Path) {
  main_host().run_function(() => {
    io.rename(folder, moved_to)
    io.make_folders(folder)
  })
}

// Types a step, and expects the game to stop for this reason in place of its answer.
fn expect_no_save(process: HostProcess, file: Str, reason: Str = "something else has changed it") {
  printed = process.stdout()
  process.type_text("cross c2\nlook\n")
  expect process.wait_for_exit(1s) == 1
  expect process.stdout() == printed
  expect process.stderr() == "wax-before-dye: can't save {file}: {reason}\n"
}

test "a link that's repointed during a game doesn't cost the other file" with scenarios {
  scenarios.run(main, autostart: false, () => {
    other = each(finished_save, "a shopping list\n")
    write_file("b.txt", other)
    point("current", "a.txt")
    process = start_saved("current")
    point("current", "b.txt")

    expect_no_save(process, "current")
    expect read_file("b.txt") == other
    expect read_file("a.txt") == "wax-before-dye 1\nopen 1\n"
  })
}

test "a folder that's replaced during a game keeps the finish that's made in it" with scenarios {
  scenarios.run(main, autostart: false, () => {
    is_link = each(false, true)
    write_file(if is_link { "first/game.txt" } else { "saves/game.txt" }, "")
    write_file("second/game.txt", "")
    if is_link { point("saves", "first") }
    first = start_saved("saves/game.txt")
    if is_link { point("saves", "second") } else { replace_folder("saves", "first") }

    second = start_saved("saves/game.txt")
    for line in ["cross c3", "blue", "boil", "restart"] { type_line(second, line) }
    if each(false, true) { type_line(second, "next") } else { second.close_input() }
    kept = read_file(if is_link { "second/game.txt" } else { "saves/game.txt" })

    expect_no_save(first, "saves/game.txt")
    expect read_file(if is_link { "second/game.txt" } else { "saves/game.txt" }) == kept
    expect (kept else "").contains("best 1: stamp cross c3, dip blue, boil")
  })
}

// What may happen while a game runs on "current", a link to a file in saves/.
type Event =
  | step
  | look
  | delete
  | delete_lock
  | write(List<u8>)
  | append(u8)
  | cut_to(u8)
  | flip_byte(u8)
  | copy_to_other
  | repoint(to_other: Bool)
  | replace_folder

fn held_by(file: Path) -> List<u8>? {
  main_host().run_function(() => io.read(file) catch io.Error { reason: :missing, .. } { none })
}

fn put(file: Path, contents: [u8]) { main_host().run_function(() => io.save(file, contents)) }

fn all_files() -> Map<Text, List<u8>> { main_host().edit_disk(disk => copy disk.files) }

test "a game saves and keeps others out just when its file is missing or unchanged" (
  events: List<Event>,
) with scenarios {
  scenarios.run(main, autostart: false, () => {
    write_file("saves/a.txt", "")
    point("current", "saves/a.txt")
    process = start_saved("current")

    var session = Session(), saved = save_format.encode(session)
    for at, event in events + [:step] {
      held = held_by("current") else []
      match event {
        :step => {
          if held_by("current") is not none and held != saved.bytes {
            files = all_files()
            expect_no_save(process, "current")
            expect all_files() == files
            return
          }

          type_line(process, "boil")
          _ = session.answer("boil")
          saved = save_format.encode(session)
          expect held_by("current") == saved.bytes
          expect run_command("--save current")
            == refused("can't use current: another running game is using it")
        }
        :look => {
          files = all_files()
          type_line(process, "look")
          expect all_files() == files
        }
        :delete => main_host().run_function(() => io.remove(file_details.resolve_link("current")))
        :delete_lock =>
          main_host().run_function(() => io.remove("{file_details.resolve_link("current")}.lock"))
        :write(contents) => put("current", contents)
        :append(byte) => put("current", held + [byte])
        :cut_to(size) => put("current", held.first_items(size))
        :flip_byte(flipped) => put(
          "current",
          List.filled_by(held.size, i => held[i] ^ u8(if i == flipped { 32 } else { 0 })),
        )
        :copy_to_other => put("saves/b.txt", held)
        :repoint(to_other) => point("current", if to_other { "saves/b.txt" } else { "saves/a.txt" })
        :replace_folder => replace_folder("saves", "./old{at}")
      }
    }
  })
}

test "an edit during a save is only lost in the instant before the rename" with scenarios {
  scenarios.run(main, autostart: false, () => {
    // The edit comes before each file operation in turn, from the game's start to its end.
    var lost_in_a_row = 0
    for operation in 1..=100 {
      write_file("game.txt", "wax-before-dye 1\n")
      (result, edit_made) = sim.pause_at_file_operation(
        operation,
        1m,
        () => run_saved("cross c2"),
        _ => write_file("game.txt", finished_save),
      )

      if edit_made is none { return }
      if result.exit_code != 0 {
        expect result.stderr.ends_with("game.txt: something else has changed it\n")
        expect read_file("game.txt") == finished_save
      }

      // No system call compares and renames at once. The library takes five operations to do both.
      is_kept = (read_file("game.txt") else "").contains("best 1:")
      lost_in_a_row = if is_kept { 0 } else { lost_in_a_row + 1 }
      expect lost_in_a_row <= 5
    }

    panic("some operations weren't tried")
  })
}

test "a file that's no longer readable fails with that reason, at the next change" with scenarios {
  scenarios.run(main, autostart: false, () => {
    write_file("saves/game.txt", "")
    point("current", "a.txt")
    process = start_saved("current")
    main_host().edit_disk(disk => { disk.denied = ["saves/game.txt"] })
    (target, reason): (Path, Str) = each(
      ("saves/game.txt", "access is denied"),
      ("saves", "it's a folder"),
      ("/dev/null", "it's a pipe, a socket or a device that can't be used here"),
    )

    point("current", target)
    for line in ["look", "red", "undo"] { type_line(process, line) }
    expect_no_save(process, "current", reason)
  })
}

// The simulated disk only enforces an owner's rights, so this gives the owner those of anyone else.
// That user may read and write the save.
fn become_another_user(folder: Path) {
  main_host().run_function(() => {
    for name in io.list_names(folder) {
      file: Path = "{folder}/{name}"
      details = file_details.metadata(file, false) else panic("it was just listed")
      mode = match name {
        "game.txt" => 0o666
        // On a real disk, a kill can come before a save's draft has been given its permissions.
        _ if file_trees.is_unfinished(name) => 0
        else => (details.mode & 0o7) * 0o111
      }

      file_details.chmod(file, mode)
    }
  })
}

test "wherever a game is killed or ends, another user can play its save" with scenarios {
  scenarios.run(main, autostart: false, () => {
    for operation in 1..=100 {
      folder: Path = "./shared{operation}"
      main_host().run_function(() => io.make_folders(folder))
      command = "--save shared{operation}/game.txt"
      (_, killed) =
        sim.pause_at_file_operation(operation, 1m, () => run_command(command, "boil"), sim.kill)

      become_another_user(folder)
      result = run_command(command, "cross c3\nsteps")
      expect result.exit_code == 0
      expect ["", "boil"].any(lines => result.stdout == unbroken(lines, "cross c3, steps").stdout)
      if killed is none { return }
    }

    panic("some operations weren't tried")
  })
}

test "a game that has saved in a new place keeps others out of that one" with scenarios {
  scenarios.run(main, autostart: false, () => {
    point("current", "a.txt")
    process = start_saved("current")
    point("current", "game.txt")
    type_line(process, "boil")

    expect run_saved("blue") == refused("can't use game.txt: another running game is using it")
    expect run_command("--save a.txt", input: "blue") == unbroken("", "blue")
  })
}

test "of two games that get into one save, only the first to save goes on" with scenarios {
  scenarios.run(main, autostart: false, () => {
    first = start_saved("game.txt")
    scenarios.remove_file("game.txt.lock")
    second = start_saved("game.txt")

    games = [(first, "blue"), (second, "boil")]
    codes = simulate(only: [:slow], () => tasks.map(games, ((process, line)) => {
      process.type_text(line + "\n")
      process.close_input()
      process.wait_for_exit(1m)
    }))

    winner = if codes[0] == 0 { 0 } else { 1 }
    expect codes[winner] == 0 and codes[1 - winner] == 1
    expect games[1 - winner].0.stderr()
      == "wax-before-dye: can't save game.txt: something else has changed it\n"
    expect run_saved("steps") == unbroken(games[winner].1, "steps")
  })
}
