// A game as the text of a save file.
import colors { ColorSupport }
import ./attempt { Unplayable }
import ./book
import ./cloth { Step }
import ./notation
import ./session { Session }
import ./view

const header = "wax-before-dye 1"
const byte_order_mark = "\u{feff}"

pub fn encode(game: Session) -> Text {
  var text = "{header}\nopen {game.page + 1}\n"
  for page, attempt in game.attempts {
    if attempt.best is some(best) { text.add(steps_line("best", page, best)) }
    if not attempt.steps().is_empty() { text.add(steps_line("cloth", page, attempt.steps())) }
    if not attempt.waiting().is_empty() { text.add(steps_line("redo", page, attempt.waiting())) }
  }

  text
}

fn steps_line(label: Str, page: Size, steps: [Step]) -> Text {
  "{label} {page + 1}: {steps.map(notation.step_text).join(", ")}\n"
}

// What a line gives. A file may give each only once.
type Subject = open | best(Size) | cloth(Size) | redo(Size)

type Problem =
  | wrong_header
  | unknown_form
  | no_such_pattern
  | no_steps
  | repeated
  | unreadable_step(Size)
  | unplayable(Size, Unplayable)  // on this page

pub type BadLine { pub readonly number: Size, problem: Problem }

// A line of waiting steps, each of which its pattern allows.
data RedoLine { number: Size, page: Size, steps: List<Step> }

// A blank text is a new game. Fails with the first BadLine, except that a redo line which runs past
// the finish is only blamed if nothing else is wrong.
pub fn decode(text: Str, palette: ColorSupport = :plain) -> Session {
  lower = text.trim_prefix(byte_order_mark).lower_ascii()
  lines = lower.lines()
  top = lines.find_where(line => not line.is_blank()) else return Session(palette)
  if lines[top].words().list() != header.words().list() {
    fail BadLine { number: top + 1, problem: :wrong_header }
  }

  var game = Session(palette), given = List<Subject>(), redo_lines = List<RedoLine>()
  for at in top + 1..lines.size {
    if lines[at].is_blank() { continue }
    read_line(edit game, edit given, edit redo_lines, at + 1, lines[at]) catch problem {
      fail BadLine { number: at + 1, problem }
    }
  }

  // Where the finish comes depends on the cloth, which is only certain once every line is good.
  for line in redo_lines {
    game.restore_waiting(line.page, line.steps) catch Unplayable(why) {
      fail BadLine { number: line.number, problem: :unplayable(line.page, why) }
    }
  }

  game
}

fn read_line(
  edit game: Session,
  edit given: List<Subject>,
  edit redo_lines: List<RedoLine>,
  line_number: Size,
  line: Str,
) {
  (label, after_colon) = line.cut(':')
  match (label.words().list(), after_colon) {
    (["open", number], none) => {
      mark_given(edit given, :open)
      game.restore_page(read_page(number))
    }
    (["best", number], some(steps)) => {
      page = read_page(number)
      mark_given(edit given, :best(page))
      game.restore_best(page, read_steps(steps)) catch Unplayable(why) {
        fail Problem.unplayable(page, why)
      }
    }
    (["cloth", number], some(steps)) => {
      page = read_page(number)
      mark_given(edit given, :cloth(page))
      game.restore_cloth(page, read_steps(steps)) catch Unplayable(why) {
        fail Problem.unplayable(page, why)
      }
    }
    (["redo", number], some(steps)) => {
      page = read_page(number)
      mark_given(edit given, :redo(page))
      redo_lines.push(RedoLine { number: line_number, page, steps: read_allowed(page, steps) })
    }
    else => fail Problem.unknown_form
  }
}

fn mark_given(edit given: List<Subject>, subject: Subject) {
  if given.has(subject) { fail Problem.repeated }
  given.push(subject)
}

fn read_page(word: Str) -> Size {
  session.page_numbered(word) else fail Problem.no_such_pattern
}

fn read_steps(text: Str) -> List<Step> {
  if text.is_blank() { fail Problem.no_steps }

  var steps = List<Step>()
  for typed in text.split(',') {
    step = notation.parse_step(typed.words().list()) catch _ {
      fail Problem.unreadable_step(steps.size + 1)
    }

    steps.push(step)
  }

  steps
}

// Reads steps, and checks each against the pattern alone, whatever is on its cloth.
fn read_allowed(page: Size, text: Str) -> List<Step> {
  steps = read_steps(text)
  pattern = book.pages[page].pattern
  for at, step in steps {
    if pattern.tools.refusal(pattern.blank, step) is some(refusal) {
      fail Problem.unplayable(page, :refused(at + 1, refusal))
    }
  }

  steps
}

// Says what's wrong, without quoting the file, which could hold anything.
pub fn BadLine.reason(self) -> Text {
  match @problem {
    :wrong_header => "A save has to begin with: {header}"
    :unknown_form =>
      "Expected \"open N\", \"best N: STEPS\", \"cloth N: STEPS\" or \"redo N: STEPS\"."
    :no_such_pattern => "The book only has patterns 1 to {book.pages.size}."
    :no_steps => "There are no steps after the colon."
    :repeated => "This was already given further up."
    :unreadable_step(number) => "Step {number} can't be read as a stamp, a dip or a boil."
    :unplayable(page, :refused(number, refusal)) =>
      "Step {number} isn't allowed. {view.refusal(refusal, book.pages[page].pattern.tools).trim()}"
    :unplayable(_, :after_the_finish(number)) => "Step {number} comes after the cloth is finished."
    :unplayable(_, :unfinished) => "These steps don't finish the pattern."
  }
}
