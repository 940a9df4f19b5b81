// Games that meet at one save, and users who share one.
import file_trees
import sim
import tasks
import server/scenarios { main_host, read_file, run_command }
import ../main

// The simulated disk only enforces an owner's rights, so this gives the owner those of anyone else.
// That user may read and write the save.
fn become_another_user(folder: Path) {
  main_host().run_function(() => {
    for name in io.list_names(folder) {
      file: Path = "{folder}/{name}"
      details = file_details.metadata(file, false) else panic("it was just listed")
      mode = match name {
        "game.txt" => 0o666
        // On a real disk, a kill can come before a save's draft has been given its permissions.
        _ if file_trees.is_unfinished(name) => 0
        else => (details.mode & 0o7) * 0o111
      }

      file_details.chmod(file, mode)
    }
  })
}

test "a file is refused while another game is using it, until that game ends" with scenarios {
  scenarios.run(main.main, autostart: false, () => {
    first = start_saved("game.txt")
    in_use = refused("can't use game.txt: another running game is using it")
    expect run_saved("blue") == in_use
    type_line(first, "cross c3")
    expect run_saved("blue") == in_use
    expect read_file("game.txt") == "wax-before-dye 1\nopen 1\ncloth 1: stamp cross c3\n"
    expect run_command("--save other.txt", input: "blue") == unbroken("", "blue")

    if each(true, false) { first.signal(:kill) } else { first.close_input() }
    expect first.wait_for_exit(1s) is not none
    expect run_saved("steps") == unbroken("cross c3", "steps")
  })
}

test "of games that start together, each is refused or has its step saved" with scenarios {
  scenarios.run(main.main, autostart: false, () => {
    results = simulate(only: [:slow], () => tasks.map_index(3, _ => run_saved("boil")))
    played = results.count(result => result.exit_code == 0)
    turned_away = refused("can't use game.txt: another running game is using it")
    expect played >= 1 and played + results.count(result => result == turned_away) == 3
    expect run_saved("steps") == unbroken("boil,".repeat(played), "steps")
  })
}

test "a game that has saved in a new place keeps others out of that one" with scenarios {
  scenarios.run(main.main, autostart: false, () => {
    point("current", "a.txt")
    process = start_saved("current")
    point("current", "game.txt")
    type_line(process, "boil")

    expect run_saved("blue") == refused("can't use game.txt: another running game is using it")
    expect run_command("--save a.txt", input: "blue") == unbroken("", "blue")
  })
}

test "of two games that get into one save, only the first to save goes on" with scenarios {
  scenarios.run(main.main, autostart: false, () => {
    first = start_saved("game.txt")
    scenarios.remove_file("game.txt.lock")
    second = start_saved("game.txt")

    games = [(first, "blue"), (second, "boil")]
    codes = simulate(only: [:slow], () => tasks.map(games, ((process, line)) => {
      process.type_text(line + "\n")
      process.close_input()
      process.wait_for_exit(1m)
    }))

    winner = if codes[0] == 0 { 0 } else { 1 }
    expect codes[winner] == 0 and codes[1 - winner] == 1
    expect games[1 - winner].0.stderr()
      == "wax-before-dye: can't save game.txt: something else has changed it\n"
    expect run_saved("steps") == unbroken(games[winner].1, "steps")
  })
}

test "wherever a game is killed or ends, another user can play its save" with scenarios {
  scenarios.run(main.main, autostart: false, () => {
    for operation in 1..=100 {
      folder: Path = "./shared{operation}"
      main_host().run_function(() => io.make_folders(folder))
      command = "--save shared{operation}/game.txt"
      (_, killed) =
        sim.pause_at_file_operation(operation, 1m, () => run_command(command, "boil"), sim.kill)

      become_another_user(folder)
      result = run_command(command, "cross c3\nsteps")
      expect result.exit_code == 0
      expect ["", "boil"].any(lines => result.stdout == unbroken(lines, "cross c3, steps").stdout)
      if killed is none { return }
    }

    panic("some operations weren't tried")
  })
}
