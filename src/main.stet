// Reads the player's lines and prints the answers. The rest of the game uses no ports.
import cli
import io
import terminal
import ./session { Session }

// Copy a batik pattern with wax stamps and dye baths. Type help in the game for its commands.
data Options {}

Options is cli.Cli

// A blank line sets each answer apart from what's typed next.
fn show(text: Str) {
  if not text.is_empty() { Console.print(text) }
}

fn main() -> u8 {
  _ = cli.read<Options>("wax-before-dye") catch e { return cli.report(e) }
  var session = Session(terminal.palette(:output)), input = io.stdin()
  show(session.greeting())
  while input.read_line() is some(line) { show(session.answer(line.utf8_lossy()) else break) }

  0
}
