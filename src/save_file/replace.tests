// Files that change during a game.
import sim
import server/scenarios { HostProcess, main_host, read_file, run_command, write_file }
import ../main

const finished_save = "wax-before-dye 1\nopen 1\nbest 1: stamp cross c3, dip blue, boil\n"

fn held_by(file: Path) -> List<u8>? {
  main_host().run_function(() => io.read(file) catch io.Error { reason: :missing, .. } { none })
}

fn put(file: Path, contents: [u8]) { main_host().run_function(() => io.save(file, contents)) }

fn all_files() -> Map<Text, List<u8>> { main_host().edit_disk(disk => copy disk.files) }

fn replace_folder(folder: Path, moved_to: Path) {
  main_host().run_function(() => {
    io.rename(folder, moved_to)
    io.make_folders(folder)
  })
}

// Types a step, and expects the game to stop for this reason in place of its answer.
fn expect_no_save(process: HostProcess, file: Str, reason: Str = "something else has changed it") {
  printed = process.stdout()
  process.type_text("cross c2\nlook\n")
  expect process.wait_for_exit(1s) == 1
  expect process.stdout() == printed
  expect process.stderr() == "wax-before-dye: can't save {file}: {reason}\n"
}

test "a link that's repointed during a game doesn't cost the other file" with scenarios {
  scenarios.run(main.main, autostart: false, () => {
    other = each(finished_save, "a shopping list\n")
    write_file("b.txt", other)
    point("current", "a.txt")
    process = start_saved("current")
    point("current", "b.txt")

    expect_no_save(process, "current")
    expect read_file("b.txt") == other
    expect read_file("a.txt") == "wax-before-dye 1\nopen 1\n"
  })
}

test "a folder that's replaced during a game keeps the finish that's made in it" with scenarios {
  scenarios.run(main.main, autostart: false, () => {
    is_link = each(false, true)
    write_file(if is_link { "first/game.txt" } else { "saves/game.txt" }, "")
    write_file("second/game.txt", "")
    if is_link { point("saves", "first") }
    first = start_saved("saves/game.txt")
    if is_link { point("saves", "second") } else { replace_folder("saves", "first") }

    second = start_saved("saves/game.txt")
    for line in ["cross c3", "blue", "boil", "restart"] { type_line(second, line) }
    if each(false, true) { type_line(second, "next") } else { second.close_input() }
    kept = read_file(if is_link { "second/game.txt" } else { "saves/game.txt" })

    expect_no_save(first, "saves/game.txt")
    expect read_file(if is_link { "second/game.txt" } else { "saves/game.txt" }) == kept
    expect (kept else "").contains("best 1: stamp cross c3, dip blue, boil")
  })
}

test "a file that's no longer readable fails with that reason, at the next change" with scenarios {
  scenarios.run(main.main, autostart: false, () => {
    write_file("saves/game.txt", "")
    point("current", "a.txt")
    process = start_saved("current")
    main_host().edit_disk(disk => { disk.denied = ["saves/game.txt"] })
    (target, reason): (Path, Str) = each(
      ("saves/game.txt", "access is denied"),
      ("saves", "it's a folder"),
      ("/dev/null", "it's a pipe, a socket or a device that can't be used here"),
    )

    point("current", target)
    for line in ["look", "red", "undo"] { type_line(process, line) }
    expect_no_save(process, "current", reason)
  })
}

test "an edit during a save is only lost in the instant before the rename" with scenarios {
  scenarios.run(main.main, autostart: false, () => {
    // The edit comes before each file operation in turn, from the game's start to its end.
    var lost_in_a_row = 0
    for operation in 1..=100 {
      write_file("game.txt", "wax-before-dye 1\n")
      (result, edit_made) = sim.pause_at_file_operation(
        operation,
        1m,
        () => run_saved("cross c2"),
        _ => write_file("game.txt", finished_save),
      )

      if edit_made is none { return }
      if result.exit_code != 0 {
        expect result.stderr.ends_with("game.txt: something else has changed it\n")
        expect read_file("game.txt") == finished_save
      }

      // No system call compares and renames at once. The library takes five operations to do both.
      is_kept = (read_file("game.txt") else "").contains("best 1:")
      lost_in_a_row = if is_kept { 0 } else { lost_in_a_row + 1 }
      expect lost_in_a_row <= 5
    }

    panic("some operations weren't tried")
  })
}

// What may happen while a game runs on "current", a link to a file in saves/.
type Event =
  | step
  | look
  | delete
  | delete_lock
  | write(List<u8>)
  | append(u8)
  | cut_to(u8)
  | flip_byte(u8)
  | copy_to_other
  | repoint(to_other: Bool)
  | replace_folder

test "a game saves and keeps others out just when its file is missing or unchanged" (
  events: List<Event>,
) with scenarios {
  scenarios.run(main.main, autostart: false, () => {
    write_file("saves/a.txt", "")
    point("current", "saves/a.txt")
    process = start_saved("current")

    var session = Session(), saved = save_format.encode(session)
    for at, event in events + [:step] {
      held = held_by("current") else []
      match event {
        :step => {
          if held_by("current") is not none and held != saved.bytes {
            files = all_files()
            expect_no_save(process, "current")
            expect all_files() == files
            return
          }

          type_line(process, "boil")
          _ = session.answer("boil")
          saved = save_format.encode(session)
          expect held_by("current") == saved.bytes
          expect run_command("--save current")
            == refused("can't use current: another running game is using it")
        }
        :look => {
          files = all_files()
          type_line(process, "look")
          expect all_files() == files
        }
        :delete => main_host().run_function(() => io.remove(file_details.resolve_link("current")))
        :delete_lock =>
          main_host().run_function(() => io.remove("{file_details.resolve_link("current")}.lock"))
        :write(contents) => put("current", contents)
        :append(byte) => put("current", held + [byte])
        :cut_to(size) => put("current", held.first_items(size))
        :flip_byte(flipped) => put(
          "current",
          List.filled_by(held.size, i => held[i] ^ u8(if i == flipped { 32 } else { 0 })),
        )
        :copy_to_other => put("saves/b.txt", held)
        :repoint(to_other) => point("current", if to_other { "saves/b.txt" } else { "saves/a.txt" })
        :replace_folder => replace_folder("saves", "./old{at}")
      }
    }
  })
}
