// Reads the player's lines and prints the answers. Only this and save_file use ports.
import cli
import io
import terminal
import ./save_file { SaveFile }
import ./session { Session }

// Copy a batik pattern with wax stamps and dye baths. Type help in the game for its commands.
data Options {
  save: cli.File?,  // keep the game in FILE, and go on from what it holds
}

Options is cli.Cli { save as "--save FILE" }

// A blank line sets each answer apart from what's typed next.
fn show(text: Str) {
  if not text.is_empty() { Console.print(text) }
}

fn main() -> u8 {
  options = cli.read<Options>("wax-before-dye") catch e { return cli.report(e) }
  play(options.save?.path()) catch save_file.Failure(failure) {
    io.print_error("wax-before-dye: {failure.message}")
    return 1
  }

  0
}

fn play(take path: Path?) {
  // With a file, no answer is printed until its line has been saved.
  claim before show(_) {
    if save_file.open called {
      save_file.open returned _
        and SaveFile.keep never failed
        and SaveFile.keep.calls.size == Session.answer.calls.size
    }
  }

  claim before SaveFile.keep(_, _) { SaveFile.keep.calls.size + 1 == Session.answer.calls.size }

  // Without one, nothing is written.
  claim never uses files except [files.read, save_file.open, SaveFile.keep]
  claim (save_file.open called) == (old path is not none)
  claim before SaveFile.keep(_, _) { save_file.open returned _ }

  palette = terminal.palette(:output)
  var session = Session(palette), save: SaveFile? = none, input = io.stdin()
  if take path is some(named) { (save, session) = save_file.open(named, palette) }

  show(session.greeting())
  while input.read_line() is some(line) {
    invariant (save is not none) == (save_file.open called)
    invariant if save is not none { SaveFile.keep.calls.size == Session.answer.calls.size }

    answer = session.answer(line.utf8_lossy()) else break
    if edit save is some(file) { file.keep(session) }
    show(answer)
  }
}
